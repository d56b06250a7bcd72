// Lets the reader try a donation, and see how many it would help.
import icons { Icon }
import widgets/toasts
import ./clothes { ClothingSize, Garment, Kind, Warmth }
import ./filter { Filter }
import ./session
import ./tally
import ./trial { Quantity, Trial }

pub view TrialForm(filter: Filter) {
  var quantity: Quantity? = 50
  var size = ClothingSize.l
  var warmth = Warmth.winter

  fn submit() {
    count = @quantity else return
    kind = Kind { garment: filter.garment, size: @size, warmth: @warmth }
    try_out(trial.of_kind(kind, count, filter.depot))
  }

  <section class="panel trials" tabindex="-1">
    <h2>"Would it help?"</h2>
    <p class="hint">
      "Try a donation of {filter.garment.title.lower_ascii()}, and the whole city is matched again."
    </p>
    <form on.submit={submit()}>
      <label>"How many" <input inputmode="numeric" required value={edit @quantity}/></label>
      <label>
        "In size"
        <select value={edit @size}>
          for choice in ClothingSize.all { <option value={choice.name}>{choice.label}</option> }
        </select>
      </label>
      <label>
        "Made for"
        <select value={edit @warmth}>
          for choice in Warmth.all { <option value={choice.name}>{choice.rating()}</option> }
        </select>
      </label>
      <button><Icon name={icons.package_plus}/>"Try this donation"</button>
    </form>
    if not session.trials.is_empty() {
      <ol>
        for at, tried in session.trials key at {
          <li>
            "{tried.title} "
            <strong class.short={tried.helped == 0}>"Meets {more_requests(tried.helped)}"</strong>
          </li>
        }
      </ol>
      <button class="small" on.click={session.undo_trial()}>
        <Icon name={icons.undo_2}/>"Undo the last"
      </button>
    }
  </section>
}

// Says that the figures nearby, which are for these garments, count donations that were only tried.
pub view TrialNotice(garments: List<Garment>) {
  live count = tally.trial_stock(session.plan, garments)

  if @count > 0 {
    <p class="trial-notice">
      "This counts {@count.with_noun("trial garment", "trial garments")} as donated. "
      <button class="link" on.click={session.clear_trials()}>"Undo all trials"</button>
    </p>
  }
}

// A donation goes to whoever is first in line, who may not be in the filter, so that's said too.
pub fn try_out(tried: Trial) {
  waited_here = waiting_here()
  helped = session.add_trial(tried)
  helped_here = waited_here - waiting_here()
  if helped_here == helped {
    toasts.show("That meets {more_requests(helped)}.")
  } else {
    toasts.show(
      "That meets {more_requests(helped)}: {helped_here.with_commas()} here, and {(helped - helped_here).with_commas()} outside this filter.",
      duration: 8s,
    )
  }
}

fn waiting_here() -> Int {
  Garment.all.sum(
    garment => tally.demand(session.plan, Filter { ..session.filter, garment }).waiting
  )
}

fn more_requests(count: Int) -> Text {
  if count == 0 { "no more requests" } else { count.with_noun("more request", "more requests") }
}
