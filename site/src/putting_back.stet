// The offer to put a mark back after an Undo.
import icons { Icon }
import ./presses
import ./session

// It stays on the page while it's empty, so that a screen reader hears when it's filled.
// `on.press` comes after the mark is back.
pub view PutBackOffer(on.press) {
  <div class="put-back" class.offer={session.undone is not none} role="status">
    if session.undone is some(mark) {
      request = session.sheet.request_ids[mark.request]
      garment = session.sheet.donation_ids[mark.garment]
      kind = session.sheet.drive.donations[mark.garment].kind
      <p>
        <strong>"You undid {request}'s handover of {garment},"</strong>
        " a {kind.garment.singular} in size {kind.size.label} for {kind.warmth.rating()}."
      </p>
      <presses.Button
        class="small"
        on.press={
          session.put_back_handover()
          on.press()
        }
      >
        <Icon name={icons.redo_2}/>"Put the mark back"
      </presses.Button>
    }
  </div>
}
