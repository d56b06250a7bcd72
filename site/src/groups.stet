// The age groups and the depots, each as a button with a bar of its requests.
import ./clothes { AgeGroup }
import ./drive { District }
import ./filter { Filter }
import ./session
import ./tally { Demand }

pub view AgeGroups(filter: Filter) {
  live demands =
    AgeGroup.all.map(age => tally.demand(session.plan, Filter { ..filter.every_size(), age }))

  <section class="panel ages">
    <h2>"Age groups"</h2>
    for at, age in AgeGroup.all key at {
      <Group
        title={age.title}
        demand={@demands[at]}
        longest={most_requests(@demands)}
        is_chosen={filter.age == age}
        on.choose={session.choose(filter.toggle_age(age))}
      />
    }
  </section>
}

pub view Depots(filter: Filter) {
  live demands = District.all.map(depot => tally.demand(session.plan, Filter { ..filter, depot }))

  <section class="panel depots">
    <h2>"Depots"</h2>
    for at, depot in District.all key at {
      <Group
        title={depot.title}
        demand={@demands[at]}
        longest={most_requests(@demands)}
        is_chosen={filter.depot == depot}
        on.choose={session.choose(filter.toggle_depot(depot))}
      />
    }
    <p class="hint">"A request can be met from any depot."</p>
  </section>
}

fn most_requests(demands: [Demand]) -> Int { demands.map(demand => demand.total()).max() else 0 }

view Group(title: Str, demand: Demand, longest: Int, is_chosen: Bool, on.choose) {
  live description = "{demand.waiting.with_commas()} of {demand.total().with_commas()} waiting"

  <button
    class="plain"
    aria-label={title}
    aria-description={@description}
    aria-pressed={is_chosen}
    style.--longest="{max(longest, 1)}"
    on.click={on.choose()}
  >
    <span class="title">{title}</span>
    <span class="bars">
      <span class="matched" style.--count="{demand.matched()}"></span>
      <span class="waiting" style.--count="{demand.waiting}"></span>
    </span>
    <small>
      <strong class.short={demand.waiting > 0}>"{demand.waiting.with_commas()}"</strong>
      " of {demand.total().with_commas()} waiting"
    </small>
  </button>
}
