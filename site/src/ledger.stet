// Every request in the filter beside what it was promised, so that any total can be checked.
import icons { Icon }
import text_search
import unicode
import extra/data_table { Query }
import widgets/toasts
import ./entries { Entry, Status }
import ./file_bar { ChangesNotice }
import ./filter { Filter }
import ./loaded { Handover }
import ./presses
import ./session

pub view Ledger(filter: Filter) {
  var query = Query { page_size: 10 }
  var is_narrow = false

  // The request whose row is about to be shown.
  var sought: Size? = none
  live in_filter = entries.of(session.sheet, session.plan, filter, session.is_loaded)
  live table = data_table.table(
    @in_filter,
    entry => entry.request,
    columns(session.is_loaded),
    @query,
    // A file's ids needn't sort into the order of arrival, which the rows are in already.
    default_sort: if session.is_loaded { "" } else { "request" },
    on.query: @query = value,
  )

  live hidden = requests_named(@query.search).filter(at => place_of(at) is none)

  // Where a request is among all the rows that the table has found, on any of its pages.
  fn place_of(request: Size) -> Size? {
    @table.matching_rows().find_where(entry => entry.position == request)
  }

  fn show_row(request: Size) {
    session.choose(Filter { garment: session.plan.requests[request].kind.garment })
    (@query.filter, @sought) = ("", request)
  }

  // Another filter has other rows, so it starts from their first page, unless it's to show one.
  task first_page {
    restart on filter

    if @sought is none { @query.page = 1 }
  }

  task turn_to_sought {
    restart on @sought

    request = @sought else return
    if place_of(request) is some(place) { @query.page = place / @query.page_size + 1 }
    Window.scroll_into_view("request-{request}")
    await next_draw()
    @sought = none
  }

  // Besides the rows themselves, these can move the buttons by changing the height of the page.
  task follow_buttons {
    run while session.is_loaded
    restart on @table.page, @query, filter, session.trials
    restart on session.sheet, session.file_name, session.changes, session.undone

    presses.note_change()
  }

  task follow_width {
    loop {
      @is_narrow = Window.matches_media("(max-width: 63.99rem)")
      await Window.wait_for(["resize"])
    }
  }

  fn press(entry: Entry) {
    if entry.status == :handed_over {
      session.undo_handover(entry.position)
    } else if not session.hand_over(entry.position) {
      toasts.show(
        "{entry.request} wasn't marked. Only a trial frees that garment, and someone else needs it. Undo the trials to see the real plan.",
        kind: :error,
      )
    }

    keep_page()
  }

  // If the last page has gone, the table mustn't jump back to it when there are more rows again.
  fn keep_page() { @query.page = @table.page_number }

  <section class="panel ledger" tabindex="-1">
    <h2>"Request by request"</h2>
    <data_table.Toolbar table={@table}/>
    <HiddenRequests hidden={@hidden} on.show={show_row(value)}/>
    <data_table.Table
      table={@table}
      label="Requests"
      empty="There are no requests here."
      class.has-buttons={session.is_loaded}
      class.in-pane={session.is_loaded and @is_narrow}
    >
      view row(index, row) {
        <data_table.TableRow
          table={@table}
          index={index}
          row={row}
          class="request"
          id="request-{row.record.position}"
        >
          view cell(entry, field) {
            match field {
              "size" => "{entry.size.label}"
              "status" => <StatusMark status={entry.status}/>
              "actions" => if entry.has_real_garment {
                <HandoverButton entry={entry} on.press={press(entry)}/>
              }
              else => "{@table.cell_text(entry, field)}"
            }
          }
        </data_table.TableRow>
      }
    </data_table.Table>
    <data_table.Footer table={@table}/>
    if session.is_loaded {
      <div class="notices">
        <PutBackOffer
          undone={session.undone}
          on.press={
            session.put_back_handover()
            keep_page()
          }
        />
        <ChangesNotice/>
      </div>
    }
  </section>
}

// There may be several, since ids can differ just in their capitals.
fn requests_named(search: Str) -> List<Size> {
  id = unicode.trim(search)
  if id.is_empty() { return [] }
  var named = List<Size>()
  for at, other in session.sheet.request_ids {
    if text_search.equals_no_case(other, id) { named.push(at) }
  }

  named
}

// It stays on the page while it's empty, so that a screen reader hears when it's filled.
view HiddenRequests(hidden: List<Size>, on.show: Size) {
  <div class="hidden-requests" role="status">
    for at in hidden {
      (id, garment) = (session.sheet.request_ids[at], session.plan.requests[at].kind.garment)
      <div>
        <p>
          <strong>"{id} has asked for a {garment.singular},"</strong>" but its row is hidden here."
        </p>
        <button class="small" on.click={on.show(at)}>"Show {id}"</button>
      </div>
    }
  </div>
}

// A handover has a tick in place of the dot, so it doesn't rely on color.
view StatusMark(status: Status) {
  <span class="status {status.tone}">
    if status == :handed_over { <Icon name={icons.check}/> }
    {status.label}
  </span>
}

// One button does both jobs, so that it keeps the focus.
view HandoverButton(entry: Entry, on.press) {
  live label = if entry.status == :handed_over { "Undo" } else { "Hand over" }

  <presses.Button
    class="small handover"
    aria-label="{@label} {entry.request}"
    on.press={on.press()}
  >
    {@label}
  </presses.Button>
}

// It stays on the page while it's empty, so that a screen reader hears when it's filled.
view PutBackOffer(undone: Handover?, on.press) {
  <div class="put-back" role="status">
    if undone is some(mark) {
      kind = session.sheet.drive.donations[mark.garment].kind
      <p>
        <strong>
          "You undid {session.sheet.request_ids[mark.request]}'s handover of {session.sheet.donation_ids[mark.garment]},"
        </strong>
        " a {kind.garment.singular} in size {kind.size.label} for {kind.warmth.rating()}."
      </p>
      <presses.Button class="small" on.press={on.press()}>
        <Icon name={icons.redo_2}/>"Put the mark back"
      </presses.Button>
    }
  </div>
}

fn columns(is_loaded: Bool) -> List<data_table.Column> {
  statuses =
    Status.all.map(status => data_table.FilterOption { value: status.name, label: status.label })
  var shown: List<data_table.Column> = [
    data_table.column("request", "Request"),
    data_table.column("size", "Size"),
    data_table.column("warmth", "Warmth"),
    data_table.column("district", "District"),
    data_table.column("priority", "Priority", filter: true),
    data_table.column("status", "Status", filter: true, options: statuses),
    data_table.column("garment", "Garment promised"),
    data_table.column("depot", "From depot"),
  ]
  if is_loaded {
    shown.push(data_table.actions_column("Handover", width: 120))
  }

  shown
}
