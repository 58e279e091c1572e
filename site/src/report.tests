fn outcome(button: Button, number: Int, fate: Fate) -> Outcome {
  Outcome { press: Press { id: "a", shot_id: "heron", button, number, rewinds_seen: 0 }, fate }
}

test "if all were logged, the report only says how many" {
  (six, seven) = (outcome(:frame, 6, :logged), outcome(:frame, 7, :logged))
  expect of([six]) == "1 tap was logged."
  expect of([six, outcome(:pause, 7, :logged), seven]) == "2 taps and 1 break were logged."
}

test "each reason has a sentence, and so does each person who got there first" {
  outcomes = [
    outcome(:frame, 6, :taken("Bo")),
    outcome(:pause, 7, :overtaken),
    outcome(:frame, 7, :taken("Cy")),
    outcome(:frame, 8, :taken("Bo")),
    outcome(:frame, 9, :logged),
  ]
  expect of(outcomes)
    == "1 tap was logged. 2 taps (frames 6 and 8) weren't logged, because Bo got there first. "
      + "1 break (before frame 7) wasn't logged, because the log has a later frame. "
      + "1 tap (frame 7) wasn't logged, because Cy got there first."
}

test "a run of numbers is given by its ends" {
  expect frames([6, 6]) == "frame 6" and frames([6, 7, 8]) == "frames 6 to 8"
  expect frames([9, 2, 3, 6, 7, 8, 12]) == "frames 2, 3, 6 to 9 and 12"
}
