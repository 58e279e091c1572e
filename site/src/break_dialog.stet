// Asks before a long wait is marked as a break.
import widgets/dialog
import widgets/toasts
import ../../src/shooting
import ./pressing { double_press_time }
import ./words

// The frame that ended a wait, as it was when the question was opened.
pub data LongWait { shot_id: Text, position: Size, number: Size, took: Duration }

// Draw this outside the board, so that it's still there to be answered after someone else's mark or
// a change of shot. `dialog.confirm` would go with the button that was pressed.
pub view BreakDialog(wait: LongWait, on.close) {
  // The second half of a double press would otherwise land on the big button, and log a frame.
  action agree() {
    skip if running

    send_mark(wait)
    await sleep(double_press_time)
    on.close()
  }

  <dialog.AlertDialog aria-label="Mark a break" on.close={on.close()}>
    <h2>"Was that a break?"</h2>
    <p>
      "Frame {wait.number} took {words.frame_time(wait.took)}. "
      "That time will be left out of the pace. This can't be undone."
    </p>
    <footer>
      <button disabled={agree.running} on.click={on.close()}>"Cancel"</button>
      <button class="primary" disabled={agree.running} on.click={agree()}>"It was a break"</button>
    </footer>
  </dialog.AlertDialog>
}

// The dialog doesn't wait for this, since it covers the big button.
action send_mark(wait: LongWait) {
  overlap if running

  await Server.shooting.mark_break(wait.shot_id, wait.position) catch error {
    // The page's own "Please try again" comes half a minute later, and would pass for a tap's.
    unsent = "Frame {wait.number} wasn't marked as after a break, because that needs a signal."
    match error.kind {
      :invalid => toasts.show(error.message, kind: :warning, duration: 8s)
      :unreachable => toasts.show(unsent, kind: :warning, duration: 0s)
      else => fail error
    }
  }
}
