import test_tabs { BrowserTab, css, open_tab, role, wait }
import ./address { DriveNumber }
import ./clothes { ClothingSize }
import ./examples
import ./invent
import ./matching
import ./plain
import ./shown { bar_count, styled }
import ./steps { open_with }

with test_tabs

test "a shortage shows the stock that would fit, and who has it" {
  tab = open_tab("/")
  tab.click("Size 122, −25 °C")
  expect tab.texts(css(".story")) == [
    "The city has 50 coats that would fit one of the 11 people waiting here, and none is spare. "
      + "Requests in this filter got 16 of this stock, and others got 34. Urgent requests were served first, and took 24. "
      + "The same stock would fit 69 other people who are waiting.",
  ]
  expect tab.texts(css(".stock .name")) == [
    "Size 122, −40 °C 14 would fit",
    "Size 134, −40 °C 2 would fit",
    "Size 122, −25 °C 24 would fit",
    "Size 134, −25 °C 10 would fit",
  ]
  expect tab.texts(css(".needs .name")) == [
    "Size 110, −40 °C got 3 of this stock 10 waiting",
    "Size 122, −40 °C got 11 of this stock 12 waiting",
    "Size 134, −40 °C got 2 of this stock 10 waiting",
    "Size 110, −25 °C got 8 of this stock 15 waiting",
    "Size 122, −25 °C got 16 of this stock 11 waiting",
    "Size 134, −25 °C got 10 of this stock 22 waiting",
  ]
  expect tab.has_text(
    css(".districts"),
    "Songinokhairkhan 11, Bayanzürkh 8, Chingeltei 7, Bayangol 5",
  )
}

test "a ribbon is drawn for each flow, in the color of whoever got it" {
  tab = open_tab("/?size=cm122&warmth=winter")
  expect tab.attribute(css("path.matched"), "data-tip")
    == "16 × Size 122, −25 °C → Size 122, −25 °C"
  expect tab.count(css("path.elsewhere")) == 5

  // It runs from the top of the third bar of stock to the top of the fifth bar of requests.
  numbers = (tab.attribute(css("path.matched"), "d") else "")
    .replace("C", " ")
    .replace("v", " ")
    .words()
    .list()
  expect pixel(numbers[1]) == pixel(styled(tab, ".stock li:nth-child(3)") else "")
  expect pixel(numbers[7]) == pixel(styled(tab, ".needs li:nth-child(5)") else "")
}

test "the keyboard can find out how many a ribbon stands for" {
  tab = open_tab("/?size=cm122&warmth=winter")
  tab.press_in("Size XL", "tab")
  wait(1s)
  expect tab.texts(role(:tooltip)) == ["16 × Size 122, −25 °C → Size 122, −25 °C"]
}

test "a bar tells the filter's requests from the others" {
  tab = open_tab("/?size=cm122&warmth=winter")
  parts = [".matched", ".elsewhere", ".waiting", ".also-waiting"]
  expect parts.map(part => bar_count(tab, ".needs li:nth-child(1) {part}")) == [0, 3, 0, 10]
  expect parts.map(part => bar_count(tab, ".needs li:nth-child(5) {part}")) == [16, 0, 11, 0]
  expect parts.map(part => bar_count(tab, ".stock li:nth-child(3) {part}")) == [16, 8, 0, 0]
}

test "a size that was served from other stock isn't said to have got nothing" {
  tab = open_tab("/?age=primary")
  expect tab.texts(css(".needs .name")).last() == "Size 146 got 0 of this stock 17 waiting"
}

test "what anyone is said to have got is of the stock shown, and is called that" {
  filter = plain.filters[each(0..plain.filters.size)]
  tab = open_tab("/{address.write(:invented(1), filter)}")
  holders = plain.contested(matching.best_plan(invent.drive(1)), filter).map(it => it.1)
  for label in tab.texts(css(".needs .name")) {
    name = label.cut_text(" got ").0
    got = holders.count(request => plain.bracket_name(filter, request.kind) == name)
    expect label.starts_with("{name} got {got} of this stock")
  }

  if filter.is_narrowed() {
    ours = holders.count(request => plain.is_chosen(filter, request))
    expect tab.has_text(
      css(".story"),
      "got {ours} of this stock, and others got {holders.size - ours}.",
    )
  }
}

test "a label stays inside its column, and clear of the next one" {
  set_time_limit(2m)
  tab = open_tab("/?garment=deel&size=cm122")
  for width in [360, 1400] {
    tab.resize(width, 800)
    expect not tab.overflows_horizontally(css(".needs"))

    // A bracket's name goes between each pair of these, and is 17 pixels tall.
    figures = tab.bounding_boxes(css(".needs small"))
    for at in 1..figures.size {
      expect figures[at].y - figures[at - 1].y - figures[at - 1].height >= 17.0
    }
  }
}

fn ribbon_attributes(tab: BrowserTab, name: Str) -> List<Text> {
  List.filled_by(tab.count(css(".flows path")), at => {
    tab.attribute(css(".flows path:nth-of-type({at + 1})"), name) else panic("each ribbon has it")
  })
}

test "someone who was promised a warmer coat is drawn as holding that one" {
  tab = open_tab("/?drive=2&size=cm110&warmth=deep")
  expect tab.texts(css(".stock .name"))
    == ["Size 110, −40 °C 9 would fit", "Size 122, −40 °C 7 would fit"]
  expect ribbon_attributes(tab, "data-tip").has("3 × Size 110, −40 °C → Size 110, −25 °C")
}

// Returns the name of the bar of stock that a ribbon's path starts beside.
fn start_of(tab: BrowserTab, path: Str) -> Text? {
  y = try path.replace("C", " ").words().list()[1].to_float()
  for at, label in reverse tab.texts(css(".stock .name")) {
    top = try (try styled(tab, ".stock li:nth-child({at + 1})")).to_float()
    if top < y + 0.01 { return Text(label.replace(" would fit", "").cut_last(' ').0) }
  }

  none
}

test "each bar of stock and each ribbon has the size and warmth that were really promised" {
  set_time_limit(2m)
  number: DriveNumber = each(1, 2, 37)
  plan = matching.best_plan(invent.drive(number))
  tab = open_tab("/")
  for filter in plain.filters + ClothingSize.all.map(size => Filter { size }) {
    tab.visit("/{address.write(:invented(number), filter)}")
    var bars = Map<Text, Int>(), flows = Map<(Text, Text, Bool), Int>()
    for (kind, request) in plain.contested(plan, filter) {
      (stock, need) = (plain.bracket_name(filter, kind), plain.bracket_name(filter, request.kind))
      bars.get_or_insert(stock, 0) += 1
      flows.get_or_insert((stock, need, plain.is_chosen(filter, request)), 0) += 1
    }

    expect tab.texts(css(".stock .name")).sorted()
      == bars.map((stock, count) => "{stock} {count} would fit").sorted()
    tips = ribbon_attributes(tab, "data-tip")
    expect tips.sorted() == flows.map((flow, count) => "{count} × {flow.0} → {flow.1}").sorted()
    expect ribbon_attributes(tab, "aria-label") == tips
    for at, path in ribbon_attributes(tab, "d") {
      expect start_of(tab, path) is some(stock) and tips[at].contains("× {stock} →")
    }
  }
}

test "there's no competition if nobody is waiting" {
  tab = open_tab("/")
  tab.click("Size XL")
  expect tab.is_visible("Nobody here is waiting, so they've lost out to no one.")
  expect tab.count(css(".flows")) == 0
}

test "if nobody has asked, they aren't said to have lost out to no one" {
  expect open_with(examples.header).texts(css(".competition p"))
    == ["Nobody here is waiting, since there are no requests."]
}

test "the link to the competition keeps the filter" {
  tab = open_tab("/")
  tab.click("Bayangol")
  tab.click("Who's competing ↓")
  expect tab.has_text(css(".story"), "the 7 people waiting here")
}

test "the story says so if nothing that was donated would fit" {
  filter = Filter { garment: :deel }
  found = contest.of(matching.best_plan(examples.small_drive()), filter)
  expect story(found, filter) == "Nothing in the whole city would fit anyone waiting here."
}

test "the story reads well when just one garment would fit" {
  expect open_with(examples.small_file()).texts(css(".story")) == [
    "The city has 1 coat that would fit the one person waiting here, and it isn't spare. "
      + "Urgent requests were served first, and took 1.",
  ]
}

test how_it_went {
  1, 0, 0       => "None of this stock went to an urgent request."
  3, 0, 2       => "Urgent requests were served first, and took 2."
  1, 1, 0       => "That one has been handed over already."
  3, 3, 0       => "All of this stock has been handed over already."
  3, 1, 0       => "1 has been handed over already. None of the rest went to an urgent request."
  3000, 2000, 1 => "2,000 have been handed over already. Urgent requests came first for the rest, and took 1."
}

test "an urgent request's handover isn't said to have come first for being urgent" {
  var drive = examples.small_drive()
  drive.requests[2].handed_over = 1
  expect story(contest.of(matching.best_plan(drive), Filter {}), Filter {})
    .ends_with("1 has been handed over already. None of the rest went to an urgent request.")
}

// The browser rounds the numbers in a style, and not those in a path.
fn pixel(text: Str) -> Text { (text.to_float() else panic("it's a number")).to_fixed(1) }
