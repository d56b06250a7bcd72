// The rule for a late press. A browser keeps a press that's made on a busy page, and then gives it
// to whatever has come to be in its place. So a press only counts if it began after the latest
// change reached the screen. Each `Button` is inside the `TablePanel`, which is inside the `Area`.
import browser
import widgets/toasts
import ./listing { listing }
import ./session

// A browser doesn't say when what it has painted reaches the screen, so this leaves time to spare.
const ms_to_show = 200.0

// `may_be_for_a_button` says that it was late, and not on a control that's plainly another. So a
// `Button` may have been showing there, even if none is now.
data PointerDown { at: F64, may_be_for_a_button: Bool }

// This is none while a change is on its way to the screen.
var shown_at: F64? = 0.0

// How the press that's under way began. A screen reader's click may have neither.
// Whoever answers a click takes these, so that it's only answered once. That relies on a `Button`
// hearing its click before it bubbles up to the `Area`, which then finds nothing to take.
var pointer_down: PointerDown? = none
var key_down_at: F64? = none

fn is_late(began_at: F64) -> Bool {
  if @shown_at is some(at) { began_at < at } else { true }
}

// It names no request, since the page can't tell which one was meant.
fn say_late() {
  toasts.show(
    "The table was still changing, so your last press marked nothing. Check the row, and press again if you need to.",
    kind: :warning,
    duration: 10s,
  )
}

// Two things count as a change: whatever `TablePanel` follows, and a click on another control.
action note_change() {
  restart if running

  // The first frame begins before the change is painted, and the second after.
  @shown_at = none
  _ = await Window.next_frame()
  @shown_at = await Window.next_frame() + ms_to_show
}

pub view TablePanel(list: listing, children: view(), ...section) {
  // Besides the rows themselves, these can move the buttons by changing the height of the page.
  task follow_changes {
    run while session.is_loaded
    restart on list.table.page, list.query, session.filter, session.trials
    restart on session.sheet, session.file_name, session.changes, session.undone

    note_change()
  }

  <section ... data-table-panel="">children()</section>
}

// The panel's buttons don't count, since a row that goes leaves those for paging in its place.
fn is_on_other_control(event: EventHandle) -> Bool {
  target = browser.event_of(event)?.target?.as<Element>()
  target?.closest("a, input, label, select, summary, button:not([data-table-panel] *)") is not none
}

pub view Button(on.press, children: view(), ...button) {
  // A double click or a held key would undo its own press, or mark the row that moved up.
  <button
    ...
    on.keydown={
      if event.key == "Enter" and event.repeat { event.prevent_default() }
      if event.key is "Enter" | " " and not event.repeat { @key_down_at = event.time_stamp }
    }
    on.click={
      // A click that comes from a key has a count of 0.
      down_at = if event.click_count == 0 { @key_down_at.take() } else { @pointer_down.take()?.at }
      if event.click_count > 1 { return }
      if is_late(down_at else event.time_stamp) { say_late() } else { on.press() }
    }
  >
    children()
  </button>
}

// Goes around all that a button could leave in its place, since a late click that no button takes
// may have been meant for one.
pub view Area(children: view()) {
  <div
    role="presentation"
    on.pointerdown={@pointer_down = PointerDown {
      at: event.time_stamp,
      may_be_for_a_button: is_late(event.time_stamp) and not is_on_other_control(event.handle),
    }}
    on.click={
      unanswered = @pointer_down.take()
      if unanswered?.may_be_for_a_button == true and event.click_count == 1 { say_late() }

      // Any control may move the buttons, by changing the height of what's above them.
      if session.is_loaded and is_on_other_control(event.handle) { note_change() }
    }
  >
    children()
  </div>
}
