// The top of the page: what the totals say, and what they hide.
import ./clothes { Garment }
import ./filter { Filter }
import ./rail { Rail }
import ./session
import ./tally
import ./trial_form { TrialNotice }

pub view Headline(garment: Garment) {
  live demand = tally.demand(session.plan, Filter { garment })
  live supply = tally.supply(session.plan, Filter { garment })
  live adults = tally.demand(session.plan, Filter { garment, age: :adult }).waiting
  live children = @demand.waiting - @adults

  <div class="headline">
    <hgroup>
      <h1>
        "{garment.counted(@supply.total())} for {@demand.total()} requests. "
        if @children > 0 {
          <em>"{@children.with_noun("child still has", "children still have")} none that fits."</em>
        } else {
          "Every child has one that fits."
        }
      </h1>
      <p>
        if @adults > 0 {
          "{@adults.with_noun("adult is", "adults are")} "
          if @children > 0 { "waiting too. " } else { "still waiting. " }
        }
        if @demand.waiting > 0 {
          "The {@supply.spare} left on the shelves are the wrong size, or not warm enough."
        } else {
          "Every request is met, with {@supply.spare} to spare."
        }
      </p>
      <TrialNotice garments={[garment]}/>
    </hgroup>
    <Rail garment={garment}/>
  </div>
}

pub view AskForFile() {
  <div class="headline">
    <hgroup>
      <h1>"Load this drive's file to see it."</h1>
      <p>"The page doesn't store a file or put it in a link, so it has to be chosen each time."</p>
    </hgroup>
  </div>
}
