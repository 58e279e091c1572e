import test_tabs { becomes_true, css, wait }
import server/scenarios { move_clock }
import /src/helpers { beach }
import /src/main { play }
import ./page_helpers {
  WrongClock, button_text, five_frames, log_texts, pocketed_phone, tap_button, told, wait_for_log,
  warning_for_tap,
}
import ./server_clock { PhoneClock }

with scenarios, test_tabs

test "for five seconds after someone else's frame, a tap is for that frame" {
  play(() => {
    day = five_frames()
    day.at(5m)
    bo = day.shoot.bo.open_tab("/")
    day.shoot.tap(:ann, 6)
    for pause in [3s, 1500ms] {
      wait(pause)
      expect button_text(bo) == "Frame 6 Ann has logged frame 6"
      expect warning_for_tap(bo) == "Ann got there first, so frame 6 is logged once."
      expect day.shoot.log()[5..] == ["kept 6 Ann"]
    }

    wait(1500ms)
    expect warning_for_tap(bo) is none
    expect day.shoot.log()[5..] == ["kept 6 Ann", "kept 7 Bo"]
  })
}

test "a tap just after someone else's is for the same frame, even if theirs has arrived" {
  play(() => {
    shoot = beach()
    (ann, bo) = (shoot.ann.open_tab("/"), shoot.bo.open_tab("/"))
    tap_button(ann)
    expect becomes_true(300ms, () => button_text(bo) == "Frame 1 Ann has logged frame 1")
    wait(1s)
    tap_button(bo)
    expect bo.is_visible("Ann got there first, so frame 1 is logged once.")
    wait(4s)
    tap_button(bo)
    expect shoot.log() == ["kept 1 Ann", "kept 2 Bo"]
  })
}

test "a break doesn't end the five seconds, and a tap in them doesn't end the break" {
  play(() => {
    day = five_frames()
    day.at(5m)
    day.shoot.tap(:ann, 6)
    bo = day.shoot.bo.open_tab("/")
    wait(1s)
    day.shoot.call_break(:director)
    wait(1s)
    expect warning_for_tap(bo) == "Ann got there first, so frame 6 is logged once."
    expect day.shoot.log()[5..] == ["kept 6 Ann", "pause 6 Director"]
    wait(4s)
    expect button_text(bo) == "Log frame 7 On a break until this frame"
  })
}

test "the five seconds come before a rewind's hold, and the button says both" {
  play(() => {
    shoot = beach()
    bo = shoot.bo.open_tab("/")
    shoot.take_frames(1)
    shoot.director.send(shoot.rewind_to(0))
    wait(1s)
    expect button_text(bo) == "Frame 1 Ann has logged frame 1, and it's been rewound"
    wait(4200ms)
    expect button_text(bo) == "Log frame 1 Rewound to the start"
  })
}

test "a kept press while the button shows someone else's frame is for that frame" {
  set_time_limit(3m)
  play(() => {
    day = five_frames()
    day.at(5m)
    day.shoot.tap(:bo, 6)
    wait(1s)
    day.ann.set_network(:offline)
    tap_button(day.ann)
    wait(10s)
    expect button_text(day.ann) == "Log frame 7 1 tap is waiting"
    day.tap_at(6m)
    expect button_text(day.ann) == "Log frame 8 2 taps are waiting"
    day.signal_returns(7m)
    expect day.news() == ["kept 6 Bo 9:05:00 60s", "kept 7 Ann 9:06:00 60s late"]
  })
}

test "on a small phone, who got there first can be read even if their name is one long word" {
  set_time_limit(2m)
  play(() => {
    shoot = beach()
    shoot.rename_ann("annemarie.lindqvist@driftwoodanimation.example")
    bo = shoot.bo.open_tab("/")
    bo.resize(360, 660)
    shoot.tap(:ann, 1)
    wait(1s)
    tap_button(bo)
    expect bo.has_text(css(".toast"), "got there first")
    expect not bo.overflows_horizontally(css(".toast, .shutter"))
  })
}

// ## A screen that's opened or woken

test "a screen that has just been opened has the same five seconds" {
  play(() => {
    day = five_frames()
    day.at(5m)
    day.shoot.tap(:ann, 6)
    wait(1s)
    bo = day.shoot.bo.open_tab("/")
    expect button_text(bo) == "Frame 6 Ann has logged frame 6"
    expect warning_for_tap(bo) == "Ann got there first, so frame 6 is logged once."
    wait(4200ms)
    expect button_text(bo) == "Log frame 7 Tap once it's taken"
    expect day.shoot.log()[5..] == ["kept 6 Ann"]
  })
}

test "a phone that wakes just after a frame has the same five seconds" {
  play(() => {
    day = five_frames()
    day.at(5m)
    bo = pocketed_phone(day.shoot)
    wait(1s)
    bo.show()
    wait(1s)
    expect warning_for_tap(bo) == "Ann got there first, so frame 8 is logged once."
    expect day.shoot.log()[7..] == ["kept 8 Ann"]
  })
}

test "a phone that slept through a frame's five seconds doesn't finish them when it wakes" {
  play(() => {
    day = five_frames()
    day.at(5m)
    bo = day.shoot.bo.open_tab("/")
    day.shoot.tap(:ann, 6)
    wait(1s)
    bo.hide()
    move_clock(1m)  // A sleeping phone's timers may stand still.
    bo.set_network(:offline)
    bo.show()
    expect button_text(bo) == "Log frame 7 Tap once it's taken"
    tap_button(bo)
    bo.set_network(:ok)
    expect becomes_true(5s, () => day.shoot.log()[5..] == ["kept 6 Ann", "kept 7 Bo"])
  })
}

test "a phone that's put away and woken within the five seconds has the rest of them" {
  play(() => {
    day = five_frames()
    day.at(5m)
    bo = day.shoot.bo.open_tab("/")
    day.shoot.tap(:ann, 6)
    wait(1s)
    bo.hide()
    wait(each(0s, 2s))
    bo.show()
    expect button_text(bo) == "Frame 6 Ann has logged frame 6"
  })
}

type Screen = in_view | opened | reloaded | woken
type Meanwhile = nothing | break_called | rewound
type HalfSeconds = Int where 0 <= it <= 9

test "on any screen, the five seconds after a frame are that frame's, and then they end" (
  screen: Screen,
  meanwhile: Meanwhile,
  delay: HalfSeconds,
) {
  set_time_limit(2m)
  play(() => {
    shoot = beach()
    var bo = shoot.bo.open_tab("/")
    if screen is :woken { bo.hide() }
    shoot.tap(:ann, 1)
    logged_at = Clock.now()
    match meanwhile {
      :nothing => {}
      :break_called => shoot.call_break(:director)
      :rewound => shoot.director.send(shoot.rewind_to(0))
    }

    lines = shoot.log().size

    // The simulated browser spends 0.7 s on loading a page that has a timer about to go off.
    wait(min(500ms * delay, 4s))
    match screen {
      :in_view => {}
      :opened => bo = shoot.bo.open_tab("/", browser: "phone")
      :reloaded => bo.reload()
      :woken => bo.show()
    }

    wait(max(logged_at + 500ms * delay - Clock.now(), 0s))
    expect becomes_true(300ms, () => button_text(bo).starts_with("Frame 1 Ann has logged frame 1"))
    expect warning_for_tap(bo)?.contains("Ann got there first") == true
    expect shoot.log().size == lines

    // A phone that wakes to a rewind holds for that too.
    if screen is :woken and meanwhile is :rewound { wait(2100ms) }
    wait(max(logged_at + 5200ms - Clock.now(), 0s))
    expect warning_for_tap(bo) is none
    expect shoot.log().size == lines + 1
  })
}

// ## Leaving the screen with no signal

test "with no signal, coming back to the screen doesn't start a frame's five seconds again" {
  set_time_limit(3m)
  play(() => {
    day = five_frames()
    day.at(5m)
    day.shoot.tap(:bo, 6)
    day.at(5m + 1s)
    day.ann.set_network(:offline)
    day.ann.click("Your account")
    day.at(5m + 3s)
    day.ann.click("On set")
    day.at(5m + 4900ms)
    expect button_text(day.ann) == "Frame 6 Bo has logged frame 6"
    day.at(5m + 5100ms)
    expect button_text(day.ann) == "Log frame 7 Tap once it's taken"

    day.tap_at(6m)
    day.at(6m + 55s)
    day.ann.click(each("Your account", "Whole log"))
    day.at(6m + 59s)
    if each(false, true) { day.ann.back() } else { day.ann.click("On set") }
    expect button_text(day.ann) == "Log frame 8 1 tap is waiting"
    day.tap_at(7m)
    day.signal_returns(7m + 10s)
    expect day.news()[1..] == ["kept 7 Ann 9:06:00 60s late", "kept 8 Ann 9:07:00 60s late"]
    expect told(day.ann) == ["2 taps were logged."]
  })
}

// Where the phone is when it hears of the frame.
type Hearing = on_set | elsewhere | just_opened | slowly

type Way = by_link | by_back | pocketed | asleep_elsewhere
data Absence { way: Way, length: HalfSeconds }
type Absences = List<Absence> where 1 <= it.size <= 4
type Minutes = Int where -10 <= it <= 10

test "with no signal, the button holds until the frame is five seconds old, however it's left" (
  hearing: Hearing,
  absences: Absences,
  skew: Minutes,
) with PhoneClock = WrongClock { by: 1m * skew } {
  set_time_limit(3m)
  play(() => {
    shoot = beach()
    ann = shoot.ann.open_tab("/")
    if hearing is :elsewhere { ann.click("Your account") }
    if hearing is :slowly {
      wait(1s)
      ann.set_network(:late_reply(1500ms), only: "/_calls/live")
      shoot.rename_ann("Annie")  // This answers the request that's already open.
      wait(400ms)
    }

    shoot.tap(:bo, 1)
    logged_at = Clock.now()
    if hearing is :just_opened {
      ann.set_network(:lost_request(1), only: "/_calls/presses/server_time")
      ann.reload()
    }

    if hearing is :slowly {
      wait(1s)
      expect log_texts(ann).is_empty()
      wait_for_log(ann, 1)
    }

    wait(500ms)
    ann.set_network(:offline)
    if hearing is :elsewhere {
      wait(3s)
      ann.click("On set")
    }

    for absence in absences {
      if absence.way is not :pocketed { ann.click("Your account") }
      if absence.way is :pocketed | :asleep_elsewhere { ann.hide() }
      if absence.way is :asleep_elsewhere {
        move_clock(500ms * absence.length)  // Its timers stand still.
      } else {
        wait(500ms * absence.length)
      }

      if absence.way is :pocketed | :asleep_elsewhere { ann.show() }
      if absence.way is :by_back { ann.back() }
      if absence.way is :by_link | :asleep_elsewhere { ann.click("On set") }

      // A link waits for any queries that are still failing, which they do for three seconds.
      expect becomes_true(3s, () => ann.count(css(".shutter")) == 1)
      age = Clock.now() - logged_at
      if age < 4800ms { expect button_text(ann) == "Frame 1 Bo has logged frame 1" }
      if age > 5200ms { expect button_text(ann) == "Log frame 2 Tap once it's taken" }
    }

    wait(max(logged_at + 5200ms - Clock.now(), 0s))
    tap_button(ann)
    ann.set_network(:ok)
    wait(4s)
    expect shoot.lines().map(line => line.number) == [1, 2]
  })
}
