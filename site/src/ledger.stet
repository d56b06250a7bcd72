// Every request in the filter beside what it was promised, so that any total can be checked.
import icons { Icon }
import text_search
import unicode
import extra/data_table
import widgets/toasts
import ./entries { Entry, Status }
import ./file_bar { ChangesNotice }
import ./listing { listing }
import ./loaded { Handover }
import ./presses
import ./session

pub view Ledger() {
  var is_narrow = false
  live list = listing()
  live hidden = requests_named(@list.query.search).filter(at => @list.place_of(at) is none)

  fn show_row(request: Size) {
    @list.turn_to_row(request)
    Window.scroll_into_view("request-{request}")
  }

  // Besides the rows themselves, these can move the buttons by changing the height of the page.
  task follow_buttons {
    run while session.is_loaded
    restart on @list.table.page, @list.query, session.filter, session.trials
    restart on session.sheet, session.file_name, session.changes, session.undone

    presses.note_change()
  }

  task follow_width {
    loop {
      @is_narrow = Window.matches_media("(max-width: 63.99rem)")
      await Window.wait_for(["resize"])
    }
  }

  fn press(entry: Entry) {
    if entry.status == :handed_over {
      session.undo_handover(entry.position)
    } else if not session.hand_over(entry.position) {
      toasts.show(
        "{entry.request} wasn't marked. Only a trial frees that garment, and someone else needs it. Undo the trials to see the real plan.",
        kind: :error,
      )
    }

    @list.keep_page()
  }

  <section class="panel ledger" tabindex="-1">
    <h2>"Request by request"</h2>
    <data_table.Toolbar table={@list.table}/>
    <HiddenRequests hidden={@hidden} on.show={show_row(value)}/>
    <data_table.Table
      table={@list.table}
      label="Requests"
      empty="There are no requests here."
      class.has-buttons={session.is_loaded}
      class.in-pane={session.is_loaded and @is_narrow}
    >
      view row(index, row) {
        <data_table.TableRow
          table={@list.table}
          index={index}
          row={row}
          class="request"
          id="request-{row.record.position}"
        >
          view cell(entry, field) {
            match field {
              "size" => "{entry.size.label}"
              "status" => <StatusMark status={entry.status}/>
              "actions" => if entry.has_real_garment {
                <HandoverButton entry={entry} on.press={press(entry)}/>
              }
              else => "{@list.table.cell_text(entry, field)}"
            }
          }
        </data_table.TableRow>
      }
    </data_table.Table>
    <data_table.Footer table={@list.table}/>
    if session.is_loaded {
      <div class="notices">
        <PutBackOffer
          undone={session.undone}
          on.press={
            session.put_back_handover()
            @list.keep_page()
          }
        />
        <ChangesNotice/>
      </div>
    }
  </section>
}

// There may be several, since ids can differ just in their capitals.
fn requests_named(search: Str) -> List<Size> {
  id = unicode.trim(search)
  if id.is_empty() { return [] }
  var named = List<Size>()
  for at, other in session.sheet.request_ids {
    if text_search.equals_no_case(other, id) { named.push(at) }
  }

  named
}

// It stays on the page while it's empty, so that a screen reader hears when it's filled.
view HiddenRequests(hidden: List<Size>, on.show: Size) {
  <div class="hidden-requests" role="status">
    for at in hidden {
      (id, garment) = (session.sheet.request_ids[at], session.plan.requests[at].kind.garment)
      <div>
        <p>
          <strong>"{id} has asked for a {garment.singular},"</strong>" but its row is hidden here."
        </p>
        <button class="small" on.click={on.show(at)}>"Show {id}"</button>
      </div>
    }
  </div>
}

// A handover has a tick in place of the dot, so it doesn't rely on color.
view StatusMark(status: Status) {
  <span class="status {status.tone}">
    if status == :handed_over { <Icon name={icons.check}/> }
    {status.label}
  </span>
}

// One button does both jobs, so that it keeps the focus.
view HandoverButton(entry: Entry, on.press) {
  live label = if entry.status == :handed_over { "Undo" } else { "Hand over" }

  <presses.Button
    class="small handover"
    aria-label="{@label} {entry.request}"
    on.press={on.press()}
  >
    {@label}
  </presses.Button>
}

// It stays on the page while it's empty, so that a screen reader hears when it's filled.
view PutBackOffer(undone: Handover?, on.press) {
  <div class="put-back" role="status">
    if undone is some(mark) {
      kind = session.sheet.drive.donations[mark.garment].kind
      <p>
        <strong>
          "You undid {session.sheet.request_ids[mark.request]}'s handover of {session.sheet.donation_ids[mark.garment]},"
        </strong>
        " a {kind.garment.singular} in size {kind.size.label} for {kind.warmth.rating()}."
      </p>
      <presses.Button class="small" on.press={on.press()}>
        <Icon name={icons.redo_2}/>"Put the mark back"
      </presses.Button>
    }
  </div>
}
