import ./clothes { ClothingSize }
import ./drive { District }
import ./filter { Filter }
import ./invent
import ./matching

// The ribbons must cover the promised part of a bar from its top, with no gaps or overlaps.
fn expect_tiled(row: Bar, ends: [(F64, Int)], unit: F64) {
  var covered = 0
  for (top, count) in ends {
    expect (top - row.top - F64(covered) * unit).abs() < 0.001
    covered += count
  }

  expect covered == row.promised()
}

fn expect_apart(bars: [Bar], diagram: Diagram) {
  var bottom = 0.0
  for row in bars {
    expect row.top > bottom
    bottom = row.top + F64(row.total()) * diagram.unit
  }

  expect bottom <= diagram.height
}

test "the bars are apart, and the ribbons fill what's promised in each" {
  plan = matching.best_plan(invent.drive(1))
  filters =
    District.all.map(depot => Filter { depot }) + ClothingSize.all.map(size => Filter { size })
  for filter in filters {
    diagram = lay_out(contest.of(plan, filter))
    expect_apart(diagram.stock, diagram)
    expect_apart(diagram.needs, diagram)
    for row in diagram.stock {
      leaving = diagram.ribbons.filter(ribbon => ribbon.flow.stock == row.bracket)
      expect_tiled(row, leaving.map(ribbon => (ribbon.left, ribbon.count)), diagram.unit)
    }

    for row in diagram.needs {
      arriving = diagram.ribbons.filter(ribbon => ribbon.flow.need == row.bracket)
      expect_tiled(row, arriving.map(ribbon => (ribbon.right, ribbon.count)), diagram.unit)
    }
  }
}
