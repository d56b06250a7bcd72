// Two charts back to back on one scale, with each size's requests above and its stock below.
import ./clothes { ClothingSize }
import ./filter { Filter }
import ./plan { Plan }
import ./session
import ./tally { Demand, Shelf, Supply }

// The tallest bar above and the tallest below add up to this many pixels.
const chart_height = 200.0

data SizeCounts { key size: ClothingSize, demand: Demand, supply: Supply }

pub view SizeChart(filter: Filter) {
  live shown = counts_by_size(session.plan, filter)

  // What the filter leaves out stays as an outline, and sets the scale.
  live whole = counts_by_size(session.plan, filter.every_size())
  live most_requests = @whole.map(counts => counts.demand.total()).max() else 0
  live most_stock = @whole.map(counts => counts.supply.total()).max() else 0
  live unit = chart_height / F64(max(@most_requests + @most_stock, 1))

  <p class="legend">
    <strong>"Requests"</strong>
    <span class="key matched">"Matched"</span>
    <span class="key size-up">"Matched a size up"</span>
    <span class="key waiting">"Waiting"</span>
  </p>
  <div
    class="by-size size-chart"
    class.thousands={max(@most_requests, @most_stock) >= 1000}
    style.--unit="{@unit}px"
    style.--above="{@most_requests}"
    style.--below="{@most_stock}"
  >
    <div class="axis" aria-hidden="true">
      <span>"Asked"</span><span>"Size"</span><span>"Given"</span>
    </div>
    for at, counts in @shown {
      <SizeColumn counts={counts} whole={@whole[at]} filter={filter}/>
    }
  </div>
  <p class="legend">
    <strong>
      if filter.depot is some(depot) { "Stock at {depot.title}" } else { "Stock" }
    </strong>
    <span class="key matched">
      if filter.is_narrowed() { "Promised to these requests" } else { "Promised" }
    </span>
    if filter.is_narrowed() { <span class="key elsewhere">"Promised to others"</span> }
    <span class="key spare">"Spare"</span>
  </p>
}

view SizeColumn(counts: SizeCounts, whole: SizeCounts, filter: Filter) {
  (size, demand, supply) = (counts.size, counts.demand, counts.supply)

  <button
    class="plain"
    aria-label="Size {size.label}"
    aria-description={describe(counts)}
    data-tip={describe(counts)}
    aria-pressed={filter.size == size}
    on.click={session.choose(filter.toggle_size(size))}
  >
    <span class="half above">
      <span class="outline" style.--count="{whole.demand.total()}"></span>
      <span class="bar matched" style.--count="{demand.own_size}"></span>
      <span class="bar size-up" style.--count="{demand.size_up}"></span>
      <span class="bar waiting" style.--count="{demand.waiting}"></span>
      <span class="count">
        if filter.has_size(size) { "{demand.total().with_commas()}" }
      </span>
    </span>
    <span class="size">{size.label}</span>
    <span class="half below">
      <span class="outline" style.--count="{whole.supply.total()}"></span>
      <span class="bar matched" style.--count="{supply.here}"></span>
      <span class="bar elsewhere" style.--count="{supply.elsewhere}"></span>
      <span class="bar spare" style.--count="{supply.spare}"></span>
      <span class="count">
        if filter.has_size(size) or supply.total() > 0 { "{supply.total().with_commas()}" }
      </span>
    </span>
  </button>
}

fn counts_by_size(plan: Plan, filter: Filter) -> List<SizeCounts> {
  ClothingSize.all.map(size => SizeCounts {
    size,
    demand: if filter.has_size(size) {
      tally.demand(plan, Filter { ..filter, size })
    } else {
      Demand {}
    },
    supply: tally.supply(plan, filter, shelf: Shelf { size }),
  })
}

fn describe(counts: SizeCounts) -> Text {
  (demand, supply) = (counts.demand, counts.supply)
  others = if supply.elsewhere > 0 { ", {supply.elsewhere.with_commas()} to others" } else { "" }
  "Requests: {demand.own_size.with_commas()} matched, {demand.size_up.with_commas()} a size up, {demand.waiting.with_commas()} waiting. "
    + "Stock: {supply.here.with_commas()} promised{others}, {supply.spare.with_commas()} spare."
}
