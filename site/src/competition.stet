// Shows where the stock went that would have fitted those who are waiting.
import icons { Icon }
import ./contest { Contest }
import ./filter { Filter }
import ./ribbons { Bar, Diagram, Ribbon }
import ./session

pub view Competition(filter: Filter) {
  live found = contest.of(session.plan, filter)

  <section class="panel competition" id="competition">
    <h2>"Who's competing for the same stock"</h2>
    if @found.bids.is_empty() {
      <p class="all-met">
        <Icon name={icons.circle_check}/>
        if session.plan.requests.any(request => filter.has_request(request)) {
          "Nobody here is waiting, so they've lost out to no one."
        } else {
          "Nobody here is waiting, since there are no requests."
        }
      </p>
    } else {
      <p class="story">{story(@found, filter)}</p>
      <Flows diagram={ribbons.lay_out(@found)}/>
      <p class="legend">
        <span class="key matched">
          if filter.is_narrowed() { "Promised to these requests" } else { "Promised" }
        </span>
        if @found.promised(false) > 0 { <span class="key elsewhere">"Promised to others"</span> }
        <span class="key waiting">"Waiting"</span>
        if @found.waiting(false) > 0 { <span class="key also-waiting">"Others waiting"</span> }
      </p>
      if not @found.rival_districts().is_empty() {
        <p class="hint districts">
          "Promised to others in: "
          {
            @found.rival_districts()
              .map(((district, count)) => "{district.title} {count.with_commas()}")
              .join(", ")
          }
        </p>
      }
    }
  </section>
}

fn story(found: Contest, filter: Filter) -> Text {
  (ours, others) = (found.promised(true), found.promised(false))
  who = match found.waiting(true) {
    1 => "the one person waiting here"
    count => "one of the {count.with_commas()} people waiting here"
  }

  if ours + others == 0 {
    return "Nothing in the whole city would fit anyone waiting here."
  }

  taken = if ours + others == 1 { "it isn't spare" } else { "none is spare" }
  var text =
    "The city has {filter.garment.counted(ours + others)} that would fit {who}, and {taken}. "
  if filter.is_narrowed() {
    text += "Requests in this filter got {ours.with_commas()} of this stock, and others got {others.with_commas()}. "
  }

  text += how_it_went(ours + others, found.handed_over(), found.urgent_promised())
  if found.waiting(false) > 0 {
    text += " The same stock would fit {found.waiting(false).with_noun("other person who is", "other people who are")} waiting."
  }

  text
}

// Urgent requests only come first for what hasn't been handed over.
fn how_it_went(stock: Int, handed_over: Int, urgent: Int) -> Text {
  if handed_over == stock {
    return "{if stock == 1 { "That one" } else { "All of this stock" }} has been handed over already."
  }

  gone = "{handed_over.with_noun("has", "have")} been handed over already."
  match (handed_over, urgent) {
    (0, 0) => "None of this stock went to an urgent request."
    (0, _) => "Urgent requests were served first, and took {urgent.with_commas()}."
    (_, 0) => "{gone} None of the rest went to an urgent request."
    else => "{gone} Urgent requests came first for the rest, and took {urgent.with_commas()}."
  }
}

view Flows(diagram: Diagram) {
  <div class="sides" aria-hidden="true">
    <strong>"Stock that would fit"</strong><strong>"Who needs it"</strong>
  </div>
  <div class="flows" style.height="{diagram.height}px" style.--unit="{diagram.unit}px">
    <ul class="stock" aria-label="Stock that would fit">
      for bar in diagram.stock {
        <li style.top="{bar.top}px">
          <span class="name">
            "{bar.bracket.title()} "<small>"{bar.total().with_commas()} would fit"</small>
          </span>
          <Parts bar={bar}/>
        </li>
      }
    </ul>
    <svg
      viewBox="0 0 100 {diagram.height}"
      preserveAspectRatio="none"
      role="group"
      aria-label="Where the stock went"
    >
      for ribbon in diagram.ribbons { <Band ribbon={ribbon} unit={diagram.unit}/> }
    </svg>
    <ul class="needs" aria-label="Who needs it">
      for bar in diagram.needs {
        <li style.top="{bar.top}px">
          <Parts bar={bar}/>
          <span class="name">
            "{bar.bracket.title()} "
            <small>
              "got {bar.promised().with_commas()} of this stock"
              if bar.waiting() > 0 {
                " " <span class="short">"{bar.waiting().with_commas()} waiting"</span>
              }
            </small>
          </span>
        </li>
      }
    </ul>
  </div>
}

view Parts(bar: Bar) {
  <span class="parts">
    <span class="matched" style.--count="{bar.ours}"></span>
    <span class="elsewhere" style.--count="{bar.others}"></span>
    <span class="waiting" style.--count="{bar.ours_waiting}"></span>
    <span class="also-waiting" style.--count="{bar.others_waiting}"></span>
  </span>
}

view Band(ribbon: Ribbon, unit: F64) {
  (left, right, flow) = (ribbon.left, ribbon.right, ribbon.flow)
  thickness = F64(ribbon.count) * unit
  description = "{ribbon.count.with_commas()} × {flow.stock.title()} → {flow.need.title()}"

  <path
    class={if flow.is_ours { "matched" } else { "elsewhere" }}
    d="M0 {left}C50 {left} 50 {right} 100 {right}v{thickness}C50 {right + thickness} 50 {left + thickness} 0 {left + thickness}Z"
    tabindex="0"
    role="img"
    aria-label={description}
    data-tip={description}
  />
}
