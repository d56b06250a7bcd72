// Every request in the filter beside what it was promised, so that any total can be checked.
import icons { Icon }
import extra/data_table
import ./entries { Status }
import ./file_bar { ChangesNotice }
import ./handing_over { HandoverButton }
import ./listing { listing }
import ./lookup { HiddenRequests }
import ./presses
import ./putting_back { PutBackOffer }
import ./session

pub view Ledger() {
  live list = listing()

  <presses.TablePanel list={@list} class="panel ledger" tabindex="-1">
    <h2>"Request by request"</h2>
    <data_table.Toolbar table={@list.table}/>
    <HiddenRequests list={@list} on.show={show_row(@list, value)}/>
    <Requests list={@list}/>
    <data_table.Footer table={@list.table}/>
    if session.is_loaded {
      <div class="notices">
        <PutBackOffer on.press={@list.keep_page()}/>
        <ChangesNotice/>
      </div>
    }
  </presses.TablePanel>
}

fn show_row(list: listing, request: Size) {
  list.turn_to_row(request)
  Window.scroll_into_view("request-{request}")
}

view Requests(list: listing) {
  live width = window_width()

  <data_table.Table
    table={list.table}
    label="Requests"
    empty="There are no requests here."
    class.has-buttons={session.is_loaded}
    class.in-pane={session.is_loaded and @width.is_narrow}
  >
    view row(index, row) {
      <data_table.TableRow
        table={list.table}
        index={index}
        row={row}
        class="request"
        id="request-{row.record.position}"
      >
        view cell(entry, field) {
          match field {
            "size" => "{entry.size.label}"
            "status" => <StatusMark status={entry.status}/>
            "actions" => if entry.has_real_garment {
              <HandoverButton entry={entry} on.press={list.keep_page()}/>
            }
            else => "{list.table.cell_text(entry, field)}"
          }
        }
      </data_table.TableRow>
    }
  </data_table.Table>
}

helper window_width() {
  pub var is_narrow = false

  task follow {
    loop {
      @is_narrow = Window.matches_media("(max-width: 63.99rem)")
      await Window.wait_for(["resize"])
    }
  }
}

// A handover has a tick in place of the dot, so it doesn't rely on color.
view StatusMark(status: Status) {
  <span class="status {status.tone}">
    if status == :handed_over { <Icon name={icons.check}/> }
    {status.label}
  </span>
}
