import test_tabs { becomes_true, css, wait }
import time
import server/scenarios { move_clock }
import /src/helpers { beach }
import /src/main { play }
import ./page_helpers {
  Day, Trouble, WrongClock, anns_three, button_text, five_frames, log_texts, signal_lost,
  tap_button, told,
}

with scenarios, test_tabs

// ## Double taps

test "a double tap logs one frame, but someone who's catching up can log several" {
  play(() => {
    tab = beach().ann.open_tab("/")
    tab.double_click(css(".shutter"))
    expect log_texts(tab) == ["Frame 1 Ann"]
    wait(1s)
    tap_button(tab)
    expect log_texts(tab) == ["Frame 2 Ann", "Frame 1 Ann"]
  })
}

test "with a good signal a double tap is one tap, and taps a second apart catch up" {
  set_time_limit(3m)
  play(() => {
    day = five_frames()
    (gap, is_by_finger) = (each(120ms, 250ms, 400ms), each(false, true))
    for time in [5m, 5m + gap] {
      day.at(time)
      if is_by_finger { day.ann.tap(css(".shutter")) } else { tap_button(day.ann) }
    }

    wait(1s)
    expect day.news() == ["kept 6 Ann 9:05:00 60s"] and told(day.ann).is_empty()
    expect button_text(day.ann) == "Log frame 7 Tap once it's taken"
    for time in [6m, 6m + 1s, 6m + 2s] { day.tap_at(time) }
    expect day.news()[1..]
      == ["kept 7 Ann 9:06:00 60s", "kept 8 Ann 9:06:01 1s", "kept 9 Ann 9:06:02 1s"]
  })
}

test "with no signal a double press is one tap, but taps a second apart are two" {
  set_time_limit(3m)
  play(() => {
    day = signal_lost()
    wait(each(0s, 1m))
    day.ann.double_click(css(".shutter"))
    wait(2s)
    expect button_text(day.ann) == "Log frame 7 1 tap is waiting"
    tap_button(day.ann)
    wait(400ms)
    tap_button(day.ann)
    wait(600ms)
    tap_button(day.ann)
    expect button_text(day.ann) == "Log frame 9 3 taps are waiting"
  })
}

test "the half second runs from the last press that counted, and not from one that was dropped" {
  set_time_limit(3m)
  play(() => {
    day = five_frames()
    for time in [5m, 5m + 300ms, 5m + 600ms] { day.tap_at(time) }
    wait(1s)
    expect day.shoot.log()[5..] == ["kept 6 Ann", "kept 7 Ann"] and told(day.ann).is_empty()
    expect button_text(day.ann) == "Log frame 8 Tap once it's taken"
  })
}

test "a break that's called just after a tap isn't the second half of a double tap" {
  set_time_limit(3m)
  has_signal = each(true, false)
  play(() => {
    day = if has_signal { five_frames() } else { signal_lost() }
    day.tap_at(5m)
    day.at(5m + 300ms)
    day.ann.click("Call a break")
    day.signal_returns(5m + 30s)
    late = if has_signal { "" } else { " late" }
    expect day.news() == ["kept 6 Ann 9:05:00 60s{late}", "pause 6 Ann 9:05:00{late}"]
    expect button_text(day.ann) == "Log frame 7 On a break until this frame"
    expect told(day.ann).join(" ") == if has_signal { "" } else { "1 tap and 1 break were logged." }
  })
}

type Signal = Trouble where it is :nothing | :late_request | :late_reply | :offline
type Beats = Int where 1 <= it <= 12

// `after` is the time since the press before, in beats of 60 ms.
data Touch { after: Beats, signal: Signal, leaves_first: Bool }

type Touches = List<Touch> where 6 <= it.size <= 12

test "whatever the signal, a press makes a frame just when it's half a second since one that did" (
  touches: Touches,
) {
  set_time_limit(3m)
  play(() => {
    shoot = beach()
    ann = shoot.ann.open_tab("/")
    var due = Clock.now(), counted = List<Moment>(), was_cut = false
    for touch in touches {
      due += 60ms * touch.after
      if touch.leaves_first {
        ann.click("Your account")
        ann.click("On set")
      }

      wait(max(due - Clock.now(), 0s))
      ann.set_network(touch.signal.network(delay: 300ms), optional: true)
      is_new = counted.all(earlier => Clock.now() - earlier >= 500ms)

      // A tap that has lost its signal has the button until it's answered or kept.
      if is_new and was_cut {
        expect becomes_true(2s, () => ann.attribute(css(".shutter"), "aria-busy") is none)
        due = Clock.now()
      }

      was_cut = touch.signal is :offline or (was_cut and not is_new)
      if is_new { counted.push(Clock.now()) }
      tap_button(ann)
    }

    ann.set_network(:ok)
    wait(4s)
    expect shoot.log() == List.filled_by(counted.size, done => Text("kept {done + 1} Ann"))
    expect ann.count(css(".toast[data-kind=warning]")) == 0
  })
}

// ## A first try

test "a frame is logged once, whatever the network does" {
  play(() => {
    tab = beach().ann.open_tab("/")
    tab.set_network(each(:lost_request(1), :lost_reply(1), :repeat(5s)))
    tap_button(tab)
    wait(7s)
    expect log_texts(tab) == ["Frame 1 Ann"] and tab.count(css(".toast")) == 0
  })
}

test "a prompt tap has the server's time and the five seconds, whatever the phone's clock says"
    with PhoneClock = WrongClock { by: each(-10m, 10m) } {
  set_time_limit(3m)
  play(() => {
    day = five_frames()
    is_second = each(false, true)
    day.at(4m + 59s)
    if is_second { day.shoot.tap(:bo, 6) }
    day.tap_at(5m)
    wait(3s)
    if is_second {
      expect day.news() == ["kept 6 Bo 9:04:59 59s"]
      expect told(day.ann) == ["Bo got there first, so frame 6 is logged once."]
    } else {
      expect day.news() == ["kept 6 Ann 9:05:00 60s"] and told(day.ann).is_empty()
    }
  })
}

test "a tap that has no answer is kept after two seconds" {
  set_time_limit(3m)
  play(() => {
    day = five_frames()
    day.ann.set_network(:late_request(1m))
    day.tap_at(5m)
    day.at(5m + 1900ms)
    expect button_text(day.ann) == "Log frame 6 Tap once it's taken" and day.news().is_empty()
    wait(200ms)
    expect day.news() == anns_three[..1]
    day.tap_at(5m + 30s)
    wait(1m)
    expect day.news() == [copy anns_three[0], "kept 7 Ann 9:05:30 30s"]
  })
}

test "a phone that slept while its tap was held up is told if that made no frame" {
  set_time_limit(3m)
  play(() => {
    day = five_frames()
    day.ann.set_network(:late_request(1s))
    day.tap_at(5m)
    move_clock(1m)  // Its timers stand still, so it hasn't kept the tap.
    day.shoot.tap(:bo, 6)
    wait(3s)
    expect told(day.ann) == ["1 tap (frame 6) wasn't logged, because Bo got there first."]
  })
}

// ## A first try that stalls

// Ann's connection stalls as she presses at `time`, and that request alone arrives at `arrival`.
fn Day.stall(self, target: Str, time: Duration, arrival: Duration) {
  @at(time)
  @ann.set_network(:late_request(arrival - time), only: "/_calls/presses/send")
  @ann.click(target)
  @ann.set_network(:offline)
}

test "a stalled tap is dated when it was tapped, and so are the presses behind it"
    with PhoneClock = WrongClock { by: each(0s, -10m, 10m) } {
  set_time_limit(5m)
  play(() => {
    day = five_frames()
    day.stall(css(".shutter"), 5m, arrival: 25m)
    for time in [6m, 7m] { day.tap_at(time) }
    day.at(7m + 30s)
    day.ann.click("Call a break")
    day.at(25m + 1s)
    expect day.news() == anns_three[..1]
    day.signal_returns(25m + 1s)
    expect day.news() == anns_three + [Text("pause 8 Ann 9:07:30 late")]
    expect told(day.ann) == ["3 taps and 1 break were logged."]
    expect day.ann.has_text(css(".verdict"), "at 60 s a frame")
  })
}

test "a stalled break starts when it was called, and the frames behind it end it" {
  set_time_limit(5m)
  play(() => {
    day = five_frames()
    day.stall("Call a break", 4m + 30s, arrival: 17m + 30s)
    for time in [15m, 16m] { day.tap_at(time) }
    day.signal_returns(17m + 31s)
    expect day.news()
      == ["pause 5 Ann 9:04:30 late", "kept 6 Ann 9:15:00 late", "kept 7 Ann 9:16:00 60s late"]
    expect day.ann.has_text(css(".verdict"), "At 60 s a frame")
    expect button_text(day.ann) == "Log frame 8 Tap once it's taken"
  })
}

test "a stalled tap isn't logged after a rewind or a change of shot, and has one notice" {
  set_time_limit(3m)
  is_rewound = each(true, false)
  play(() => {
    day = five_frames()
    day.stall(css(".shutter"), 5m, arrival: 6m)
    day.at(5m + 30s)
    if is_rewound {
      day.shoot.director.send(day.shoot.rewind_to(3))
    } else {
      _ = day.shoot.next_shot()
    }

    day.signal_returns(6m + 10s)
    if is_rewound {
      expect day.news() == ["rewind 3 Director 9:05:30"]
      expect button_text(day.ann).starts_with("Log frame 4 ")
    } else {
      expect day.news().is_empty() and day.shoot.frames_in_all_shots() == 5
    }

    why = if is_rewound { "the director rewound the shot" } else { "the shot is no longer on set" }
    expect told(day.ann) == ["1 tap (frame 6) wasn't logged, because {why}."]
  })
}

// A clock that's wrong from `since`, and perhaps was right until then.
data ChangedClock { by: Duration, since: Moment }

ChangedClock is PhoneClock {
  fn now(self) -> Moment {
    Clock.now() + (if Clock.now() < @since { 0s } else { @by })
  }
}

table Skew   | by: Duration {
  right      | 0s
  a_bit_slow | -8s
  a_bit_fast | 8s
  a_lot_slow | -10m
  a_lot_fast | 10m
}

// What has happened to the phone just before the press.
type Lately = nothing | clock_changed | opened | opened_with_no_time
type HalfSeconds = Int where 0 <= it <= 24

fn skewed(skew: Skew, lately: Lately) -> ChangedClock {
  nine = time.parse("2027-03-01T09:00:00Z") else never
  ChangedClock { by: skew.by, since: nine + (if lately is :clock_changed { 18s } else { 0s }) }
}

test "whatever the phone's clock says, a stalled press has its own time, and a prompt one isn't late" (
  button: Button,
  stall: HalfSeconds,
  is_first_to_arrive: Bool,
  skew: Skew,
  lately: Lately,
) with PhoneClock = skewed(skew, lately) {
  set_time_limit(5m)
  play(() => {
    shoot = beach()
    shoot.take_frames(1)
    ann = shoot.ann.open_tab("/")
    wait(18s)
    if lately is :opened_with_no_time {
      ann.set_network(:lost_request(1), only: "/_calls/presses/server_time")
    }

    if lately is :opened | :opened_with_no_time { ann.reload() }
    (pressed, held_for) = (Clock.now(), 500ms * stall)
    ann.set_network(:late_request(held_for), only: "/_calls/presses/send")
    if button is :frame { tap_button(ann) } else { ann.click("Call a break") }
    if is_first_to_arrive and held_for > 2s { ann.set_network(:offline) }
    wait(held_for + 1s)
    ann.set_network(:ok)
    wait(5s)

    expect shoot.log()[1..] == [if button is :frame { "kept 2 Ann" } else { "pause 1 Ann" }]
    line = shoot.lines()[1]
    expect line.at - pressed <= 5s
    expect (line.at - (if line.is_late { pressed } else { pressed + held_for })).abs() < 500ms
    if held_for < 2s or (is_first_to_arrive and held_for < 5s) { expect not line.is_late }
  })
}
