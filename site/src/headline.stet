// The top of the page: what the totals say, and what they hide.
import ./clothes { Garment }
import ./filter { Filter }
import ./rail { Rail }
import ./session
import ./tally { Demand, Supply }
import ./trial_form { TrialNotice }

pub view Headline(garment: Garment) {
  live demand = tally.demand(session.plan, Filter { garment })
  live supply = tally.supply(session.plan, Filter { garment })
  live adults = tally.demand(session.plan, Filter { garment, age: :adult })
  live children_waiting = @demand.waiting - @adults.waiting
  live has_children = @demand.total() > @adults.total()

  <div class="headline">
    <hgroup>
      <h1>
        {totals(garment, @demand, @supply)}
        if @children_waiting > 0 {
          <em>
            "{@children_waiting.with_noun("child still has", "children still have")} none that fits."
          </em>
        } else if @has_children and @demand.total() > 1 {
          "Every child has one that fits."
        } else if @adults.waiting > 0 {
          <em>
            "{@adults.waiting.with_noun("adult still has", "adults still have")} none that fits."
          </em>
        } else if @demand.total() > 0 {
          "Nobody is waiting."
        }
      </h1>
      <p>
        if @adults.waiting > 0 and @has_children {
          "{@adults.waiting.with_noun("adult is", "adults are")} "
          if @children_waiting > 0 { "waiting too. " } else { "still waiting. " }
        }
        {what_is_left(garment, @demand, @supply)}
      </p>
      <TrialNotice garments={[garment]}/>
    </hgroup>
    <Rail garment={garment}/>
  </div>
}

fn totals(garment: Garment, demand: Demand, supply: Supply) -> Text {
  name = garment.title.lower_ascii()
  if demand.total() == 0 { return "No requests for {name} yet." }
  stock = if supply.total() == 0 { "No {name}" } else { garment.counted(supply.total()) }
  "{stock} for {demand.total().with_noun("request")}. "
}

fn what_is_left(garment: Garment, demand: Demand, supply: Supply) -> Text {
  (name, spare) = (garment.title.lower_ascii(), supply.spare)
  if supply.total() == 0 { return "No {name} have been donated so far." }
  if demand.total() == 0 {
    return "{garment.counted(spare)} {if spare == 1 { "is" } else { "are" }} on the shelves."
  }

  if demand.waiting == 0 {
    which = if demand.total() == 1 { "The" } else { "Every" }
    return "{which} request is met, with {if spare == 0 { "none" } else { spare.with_commas() }} to spare."
  }

  match spare {
    0 => "No {name} are left on the shelves."
    1 => "The one left on the shelves is the wrong size, or not warm enough."
    else => "The {spare.with_commas()} left on the shelves are the wrong size, or not warm enough."
  }
}

pub view AskForFile() {
  <div class="headline">
    <hgroup>
      <h1>"Load this drive's file to see it."</h1>
      <p>"The page doesn't store a file or put it in a link, so it has to be chosen each time."</p>
    </hgroup>
  </div>
}
