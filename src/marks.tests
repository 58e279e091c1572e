import ./frame_log { Step, log_of }
import ./pace

fn marked(steps: [Step], positions: [Int]) -> List<Entry> {
  as_if_called(log_of(steps), Map.of(positions, position => (position, Author.member("bo"))))
}

test "a marked wait is left out of the pace, and the next frame keeps its time" {
  steps: List<Step> = [:frame(0), :frame(60), :frame(900), :frame(30)]
  expect pace.recent(marked(steps, [])) == 330s
  expect pace.recent(marked(steps, [2])) == 45s
}

test "an older frame takes a marked one's place among the last 20" {
  steps = [Step.frame(0), Step.frame(80)] + List.filled(19, Step.frame(60)) + [Step.frame(600)]
  expect pace.recent(marked(steps, [])) == 87s
  expect pace.recent(marked(steps, [21])) == 61s
}

test "there's no pace once every wait is marked" {
  expect pace.recent(marked([:frame(0), :frame(600), :frame(600)], [1, 2])) is none
}

// On one day the crew call these breaks, and on the other they forget, and mark the next frame.
data Turn { step: Step, is_after_a_break: Bool }

test "marked breaks give the pace that called ones do, wherever in the wait they were" (
  turns: List<Turn>,
) {
  var called = List<Step>(), forgotten = List<Step>(), positions = List<Int>(), is_away = false
  for turn in turns {
    if turn.is_after_a_break {
      called.push(:pause(0))
      is_away = true
    }

    if is_away and turn.step is :frame(_) {
      positions.push(log_of(forgotten).size)
      is_away = false
    }

    called.push(turn.step)
    forgotten.push(turn.step)
  }

  (log, with_marks) = (log_of(forgotten), marked(forgotten, positions))
  expect pace.timings_of(with_marks) == pace.timings_of(log_of(called))
  expect frame_log.next_tap(with_marks) == frame_log.next_tap(log)
  expect frame_log.is_rolling(with_marks) == frame_log.is_rolling(log)
}
