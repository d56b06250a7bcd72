// Brings a drive in from a file, and takes one out.
import icons { Icon }
import uploads
import widgets/toasts
import ./download
import ./layout { Column, most_faults, most_rows, read_columns, remark }
import ./loading { Reading }
import ./prose
import ./rows { Fault, Refusal }
import ./session
import ./sheet { Sheet }

data Refused { name: Text, refusal: Refusal }

pub view FileBar() {
  var refused: Refused? = none
  var warnings: List<Text> = []

  action load(file: File) {
    restart if running

    name = Files.name(file)
    @refused = none
    bytes = await Files.read_bytes(file) else {
      toasts.show("{name} couldn't be opened. Choose it again.", kind: :error)
      return
    }

    Reading { sheet, missing } = loading.read(bytes) catch refusal {
      @refused = Refused { name, refusal }
      return
    }

    requests = sheet.request_ids.size.with_noun("request")
    toasts.show(
      "Loaded {requests} and {sheet.donation_ids.size.with_noun("donation")}.",
      kind: :success,
    )
    session.load(name, sheet)
    @warnings = missing.filter_map(column => warning(name, column))
  }

  <section class="panel file-bar" aria-label="The drive's file" tabindex="-1">
    <div class="row">
      <uploads.FileButton
        class="small"
        class.primary={session.needs_file}
        accept=".csv,text/csv"
        multiple={false}
        on.files={for file in value { load(file) }}
      >
        <Icon name={icons.upload}/>"Load a drive"
      </uploads.FileButton>
      if not session.needs_file {
        <button class="small" on.click={download_shown()}>
          <Icon name={icons.download}/>"Download the drive"
        </button>
      }
      <p class="hint">"Your file never leaves this browser, and isn't stored."</p>
    </div>
    if session.is_invented and session.file_name is some(name) { <WayBack name={name}/> }
    if @refused is some(found) { <Faults refused={found} on.dismiss={@refused = none}/> }
    <Warnings warnings={@warnings} on.dismiss={@warnings = []}/>
    <Guide/>
  </section>
}

// The browser's history can drop the loaded drive, so the invented ones have to lead to it.
view WayBack(name: Text) {
  <div class="row way-back">
    <p>"This drive is invented. Yours is still loaded."</p>
    <button class="small" on.click={session.show_file()}>
      <Icon name={icons.arrow_left}/>"Back to {name}"
    </button>
  </div>
  <ChangesNotice subject=" to {name}"/>
}

// It stays on the page while it's empty, so that a screen reader hears when it's filled.
pub view ChangesNotice(subject: Text = "") {
  <div class="changes" role="status">
    if session.changes > 0 {
      <p>
        <strong>
          "{session.changes.with_noun("change{subject} hasn't", "changes{subject} haven't")} been downloaded."
        </strong>
        " A reload or another file would lose {if session.changes == 1 { "it" } else { "them" }}."
      </p>
      <button class="small primary" on.click={download_loaded()}>
        <Icon name={icons.download}/>"Download now"
      </button>
    }
  </div>
}

fn download_shown() {
  match session.source {
    :invented(number) => save(session.sheet, "invented-drive-{number}.csv")
    :file => download_loaded()
  }
}

fn download_loaded() { save(session.sheet_to_download(), "drive-plan.csv") }

fn save(sheet: Sheet, name: Str) {
  Files.download(Files.from_bytes(name, "text/csv;charset=utf-8", download.text(sheet)))
}

view Faults(refused: Refused, on.dismiss) {
  <div class="faults" role="alert">
    <p><strong>"{refused.name} wasn't loaded."</strong>" Please correct it, and load it again."</p>
    <ul>
      for at, fault in refused.refusal.faults key at {
        <li>"Line {fault.line.with_commas()}: {fault.reason}"</li>
      }
    </ul>
    if refused.refusal.has_more {
      <p>"These are only its first {prose.number(most_faults)} faults."</p>
    }
    <button class="small" on.click={on.dismiss()}>"Dismiss"</button>
  </div>
}

// It names the file, since it stays through a refused one and a visit to the invented drives.
fn warning(name: Str, missing: Column) -> Text? {
  outcome = match missing {
    :urgent => "nobody in it counts as urgent, and its requests are served in order of arrival"
    :handed_over => "none of its rows counts as handed over unless you mark it here. A garment that has gone home may be promised again"
    else => return none
  }

  "{name} has no {missing.heading} column, so {outcome}."
}

view Warnings(warnings: List<Text>, on.dismiss) {
  if not warnings.is_empty() {
    <div class="warnings" role="alert">
      for text in warnings { <p>{text}</p> }
      <button class="small" aria-label="Dismiss the warning" on.click={on.dismiss()}>
        "Dismiss"
      </button>
    </div>
  }
}

view Guide() {
  <details class="guide">
    <summary>"How to lay out the file"</summary>
    <p>
      "Save your sheet as CSV UTF-8, with a header and up to {most_rows.with_commas()} rows, and its requests in order of arrival. These columns can be in any order, and the last three may be missing. Capitals, spaces and punctuation in a heading don't matter."
    </p>
    <dl>
      for column in read_columns {
        <dt>{column.heading}</dt>
        <dd>"{column.holds()}{remark(column)}"</dd>
      }
    </dl>
    <p>
      "A donation's last three cells are ignored. So is any other column, which is never shown or downloaded."
    </p>
    <p>
      "Download the drive to get its plan, with the depot that each garment comes from. As garments go out, press Hand over in the table of requests and download the drive again, or put yes under handed_over. Add new rows at the end, and load it again. What's been handed over stays with its request, and everyone else is matched again."
    </p>
  </details>
}
