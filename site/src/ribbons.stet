// Lays out a contest as a diagram. The stock is on the left and the requests are on the right, and
// a ribbon for each flow is as thick as the number of garments in it.
import ./contest { Bid, Contest, Bracket }

// These are in pixels. A row is never too short for its three lines of label.
const ideal_height = 250.0
const thickest_garment = 9.0
const least_row = 48.0
const gap = 10.0

// A bar's parts are drawn in this order, from its top.
pub data Bar {
  key bracket: Bracket,
  top: F64 = 0.0,
  ours: Int,
  others: Int,
  ours_waiting: Int,
  others_waiting: Int,
}

pub fn Bar.promised(self) -> Int { @ours + @others }
pub fn Bar.waiting(self) -> Int { @ours_waiting + @others_waiting }
pub fn Bar.total(self) -> Int { @promised() + @waiting() }

pub data Flow { stock: Bracket, need: Bracket, is_ours: Bool }

// `left` and `right` are where its top edge meets each bar.
pub data Ribbon { key flow: Flow, count: Int, left: F64, right: F64 }

// `unit` is the thickness of one garment.
pub data Diagram {
  stock: List<Bar>,
  needs: List<Bar>,
  ribbons: List<Ribbon>,
  unit: F64,
  height: F64,
}

spec fn is_in(flow: Flow, bid: Bid) -> Bool {
  bid.won == flow.stock and bid.need == flow.need and bid.is_ours == flow.is_ours
}

pub fn lay_out(contest: Contest) -> Diagram {
  // A ribbon counts just those who won its stock, and everyone who won any is in one ribbon.
  claim every ribbon in result.ribbons {
    ribbon.count > 0 and ribbon.count == contest.bids.count(bid => is_in(ribbon.flow, bid))
  }

  claim result.ribbons.all_distinct(ribbon => ribbon.flow)
  claim every flow: Flow {
    if contest.bids.count(bid => is_in(flow, bid)) > 0 {
      result.ribbons.map(ribbon => ribbon.flow).has(flow)
    }
  }

  bids = contest.bids
  unit = min(ideal_height / F64(max(bids.size, 1)), thickest_garment)
  var stock = in_order(bids.filter_map(bid => bid.won))
    .map(bracket => bar(bracket, bids.filter(bid => bid.won == bracket)))
  var needs = in_order(bids.map(bid => bid.need))
    .map(bracket => bar(bracket, bids.filter(bid => bid.need == bracket)))
  height = max(height_of(stock, unit), height_of(needs, unit))
  spread(edit stock, unit, height)
  spread(edit needs, unit, height)

  counts = count_flows(bids)

  // Ours come first at both ends, as they do in the bars.
  flows = counts.keys().sorted_by(flow => (not flow.is_ours, flow.stock.order(), flow.need.order()))
  var lefts = Map.of(stock, it => (it.bracket, it.top))
  var rights = Map.of(needs, it => (it.bracket, it.top))
  var ribbons = List<Ribbon>()
  for at, flow in flows {
    invariant ribbons.map(ribbon => ribbon.flow) == flows[..at]
    invariant every ribbon in ribbons { counts.get(ribbon.flow) == ribbon.count }

    count = counts[flow]
    ribbons.push(Ribbon { flow, count, left: lefts[flow.stock], right: rights[flow.need] })
    lefts[flow.stock] += F64(count) * unit
    rights[flow.need] += F64(count) * unit
  }

  Diagram { stock, needs, ribbons, unit, height }
}

fn count_flows(bids: [Bid]) -> Map<Flow, Int> {
  claim counts_all(result, bids)

  var counts = Map<Flow, Int>()
  for at, bid in bids {
    invariant counts_all(counts, bids[..at])

    if bid.won is some(won) {
      counts.get_or_insert(Flow { stock: won, need: bid.need, is_ours: bid.is_ours }, 0) += 1
    }
  }

  counts
}

spec fn counts_all(counts: Map<Flow, Int>, bids: [Bid]) -> Bool {
  every flow: Flow {
    (counts.get(flow) else 0) == bids.count(bid => is_in(flow, bid)) and counts.get(flow) != 0
  }
}

fn in_order(brackets: [Bracket]) -> List<Bracket> {
  Set.of(brackets).keys().sorted_by(bracket => bracket.order())
}

fn bar(bracket: Bracket, bids: List<Bid>) -> Bar {
  part = Contest { bids }
  Bar {
    bracket,
    ours: part.promised(true),
    others: part.promised(false),
    ours_waiting: part.waiting(true),
    others_waiting: part.waiting(false),
  }
}

fn row_height(row: Bar, unit: F64) -> F64 { max(F64(row.total()) * unit, least_row) + gap }

fn height_of(bars: [Bar], unit: F64) -> F64 {
  var height = 0.0
  for row in bars { height += row_height(row, unit) }
  height
}

// Shares out the room that's left over, and centers each bar in its row.
fn spread(edit bars: List<Bar>, unit: F64, height: F64) {
  slack = (height - height_of(bars, unit)) / F64(max(bars.size, 1))
  var top = 0.0
  for edit row in bars {
    room = row_height(row, unit) + slack
    row.top = top + (room - F64(row.total()) * unit) / 2.0
    top += room
  }
}
