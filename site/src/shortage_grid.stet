// Every size at every warmth, with how many are waiting for it or how many are spare.
import ./clothes { ClothingSize, Warmth }
import ./filter { Filter }
import ./session
import ./tally { Demand, Shelf }

pub view ShortageGrid(filter: Filter) {
  <p class="legend">
    <strong>"Shortages"</strong>
    <span class="key lacking">"People waiting"</span>
    <span class="key spare">"+ Spare on the shelves"</span>
    <a href="#competition">"Who's competing ↓"</a>
  </p>
  <div class="by-size shortages" role="group" aria-label="Shortages by size and warmth">
    for warmth in reverse Warmth.all {
      <span class="level" tabindex="0" data-tip={warmth.title}>{warmth.rating()}</span>
      for size in ClothingSize.all { <Cell size={size} warmth={warmth} filter={filter}/> }
    }
    <span class="level">"Size"</span>
    for size in ClothingSize.all { <span class="size">{size.label}</span> }
  </div>
}

view Cell(size: ClothingSize, warmth: Warmth, filter: Filter) {
  // The other cells keep their figures when one is chosen, so that the next can be picked.
  live demand = tally.demand(session.plan, Filter { ..filter.every_size(), size, warmth })
  live spare = tally.supply(session.plan, filter.every_size(), shelf: Shelf { size, warmth }).spare

  <button
    class="plain"
    class.has-waiting={@demand.waiting > 0}
    class.has-spare={@spare > 0}
    class.thousands={max(@demand.waiting, @spare) >= 1000}
    class.left-out={not filter.has_size(size) or filter.warmth is some(chosen) and chosen != warmth}
    aria-label={size.title(warmth: warmth)}
    aria-description={describe(@demand, @spare)}
    data-tip={describe(@demand, @spare)}
    aria-pressed={filter.size == size and filter.warmth == warmth}
    on.click={session.choose(filter.toggle_size(size, warmth: warmth))}
  >
    if @demand.waiting > 0 {
      "{@demand.waiting.with_commas()}"
    } else if @spare > 0 {
      "+{@spare.with_commas()}"
    } else {
      "·"
    }
  </button>
}

fn describe(demand: Demand, spare: Int) -> Text {
  "{demand.total().with_noun("request", "requests")}, {demand.waiting.with_commas()} waiting, {spare.with_commas()} spare"
}
