import ./frame_log { Step, dawn, log_of }

// Three frames a minute apart, so the last is two minutes after dawn.
const steady: List<Step> = [:frame(0), :frame(60), :frame(60)]

// Both times are counted from dawn.
fn outlook_of(
  steps: [Step],
  target: Int = 10,
  light: Duration = 1h,
  now: Duration = 2m,
) -> Outlook {
  of(Plan { title: "Heron", target, cutoff: dawn + light }, log_of(steps), true, dawn + now).outlook
}

test "the finishing time holds still until a frame is overdue, and then slips" {
  expect outlook_of(steady, now: each(2m, 150s, 3m)) == :in_time(dawn + 9m)
  expect outlook_of(steady, now: 5m) == :in_time(dawn + 11m)
}

test "a last frame that falls right on the cutoff is in time" {
  expect outlook_of(steady, light: 9m) == :in_time(dawn + 9m)
  expect outlook_of(steady, light: 9m - 1ms) == :behind(dawn + 9m, 1)
}

test "the cut is the frames that don't fit, which may be all that are left" {
  expect outlook_of(steady, light: 330s) == :behind(dawn + 9m, 4)
  expect outlook_of(steady, light: 150s) == :behind(dawn + 9m, 7)
}

test "abandoned frames have to be shot again" {
  expect outlook_of(steady + [Step.rewind(0, 1)]) == :in_time(dawn + 11m)
}

test "on a break, the forecast is for starting again now" {
  expect outlook_of(steady + [Step.pause(0)], now: 30m) == :in_time(dawn + 37m)
}

test "without a pace there's no forecast, though the light can still go" {
  expect outlook_of([]) == :no_pace_yet and outlook_of([:frame(0)]) == :no_pace_yet
  expect outlook_of([], now: 1h) == :out_of_light and outlook_of(steady, now: 2h) == :out_of_light
}

test "a shot was finished when its last frame was taken, until that's abandoned" {
  expect outlook_of(steady, target: 2, now: each(2m, 2h)) == :finished(dawn + 1m)
  kicked = steady + [Step.rewind(0, 1)]
  expect outlook_of(kicked, target: 2) == :in_time(dawn + 3m)
  expect outlook_of(kicked + [Step.frame(120)], target: 2, now: 5m) == :finished(dawn + 4m)
}

test "making the cut puts the crew back in time" (
  steps: List<Step>,
  light: u16,
  idle: u8,
  is_on_set: Bool,
) {
  log = log_of(steady + steps)
  now = log[log.size - 1].at + 1s * Int(idle)
  plan = Plan { title: "Heron", target: 500, cutoff: now + 1s * Int(light) }
  if of(plan, log, is_on_set, now).outlook is :behind(_, cut) and cut < plan.target {
    shorter = Plan { ..plan, target: plan.target - cut }
    expect of(shorter, log, is_on_set, now).outlook is :in_time(_) | :finished(_)
  }
}
