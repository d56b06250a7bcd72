// What's chosen, and its totals.
import icons { Icon }
import ./filter { Filter }
import ./session
import ./tally

pub view Summary(filter: Filter) {
  live demand = tally.demand(session.plan, filter)
  live supply = tally.supply(session.plan, filter)

  <div class="chosen" tabindex="-1">
    <h2>"{filter.garment.title}, size by size"</h2>
    if filter.depot is some(depot) {
      <Chip label={depot.title} without={filter.toggle_depot(depot)}/>
    }
    if filter.age is some(age) {
      <Chip label={age.title} without={filter.toggle_age(age)}/>
    }
    if filter.size is some(size) {
      <Chip label={size.title(warmth: filter.warmth)} without={filter.without_size()}/>
    }
    if filter.is_narrowed() {
      <button class="link small" on.click={session.choose(Filter { garment: filter.garment })}>
        "Clear filters"
      </button>
    } else {
      <p class="hint">"Choose a shortage, a depot or an age group."</p>
    }
  </div>
  <dl class="totals">
    <Total title="Requests" count={@demand.total()}>
      "{@supply.total().with_commas()} {stock_words(session.is_loaded, filter.depot is not none)}"
    </Total>
    <Total title="Matched" count={@demand.matched()}>
      "{@demand.size_up.with_commas()} a size up"
      if session.is_loaded { ", {@demand.handed_over.with_commas()} handed over" }
    </Total>
    <Total title="Waiting" count={@demand.waiting} is_short={@demand.waiting > 0}>
      "{@demand.urgent_waiting.with_commas()} urgent"
    </Total>
    <Total title="Spare" count={@supply.spare}>
      if filter.is_narrowed() {
        "{@supply.elsewhere.with_commas()} promised to others"
      } else {
        "on the shelves"
      }
    </Total>
  </dl>
}

// A loaded drive's stock takes in what's been handed over, which has left the shelves.
table stock_words(is_loaded: Bool, is_at_depot: Bool) -> Str {
  false | false => "in stock"
  false | true  => "at this depot"
  true  | false => "donated"
  true  | true  => "donated here"
}

view Chip(label: Str, without: Filter) {
  <button
    class="small filter-chip"
    aria-label="Remove filter: {label}"
    on.click={session.choose(without)}
  >
    {label}<Icon name={icons.x}/>
  </button>
}

view Total(title: Str, count: Int, is_short: Bool = false, children: view()) {
  <div>
    <dt>{title}</dt>
    <dd class="figure" class.short={is_short}>"{count.with_commas()}"</dd>
    <dd class="hint">children()</dd>
  </div>
}
