// The notices that say what became of kept presses. report.stet has their words.
import tab
import widgets/toasts
import ./outbox
import ./report

// Draw this beside the toasts.
pub view Reports() {
  // There's one notice for all that was waiting, however many calls it took.
  task report_answers {
    run while tab.visible and outbox.waiting.is_empty() and not outbox.answered.is_empty()

    if outbox.answered.any(it => it.fate is not :logged) { return outbox.mark_reported() }
    toasts.show(report.of(outbox.answered), kind: :success)
    outbox.forget(outbox.answered.map(it => it.press.id))
  }

  task show_until_dismissed {
    restart on outbox.reported

    shown = outbox.reported
    if shown.is_empty() { return }
    _ = await toasts.show_with_button(report.of(shown), "OK", kind: :warning, duration: 0s)
    outbox.forget(shown.map(it => it.press.id))
  }
}
