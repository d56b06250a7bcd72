// The button in a row of a loaded drive's table.
import widgets/toasts
import ./entries { Entry }
import ./presses
import ./session

// One button does both jobs, so that it keeps the focus. `on.press` comes after the job is done.
pub view HandoverButton(entry: Entry, on.press) {
  live label = if entry.status == :handed_over { "Undo" } else { "Hand over" }

  <presses.Button
    class="small handover"
    aria-label="{@label} {entry.request}"
    on.press={
      hand_over_or_undo(entry)
      on.press()
    }
  >
    {@label}
  </presses.Button>
}

fn hand_over_or_undo(entry: Entry) {
  if entry.status == :handed_over {
    session.undo_handover(entry.position)
  } else if not session.hand_over(entry.position) {
    toasts.show(
      "{entry.request} wasn't marked. Only a trial frees that garment, and someone else needs it. Undo the trials to see the real plan.",
      kind: :error,
    )
  }
}
