import test_tabs { BrowserTab, becomes_true, css, wait }
import server/scenarios { kill, move_clock, start }
import /src/helpers { Beach, beach }
import /src/main { play }
import ./page_helpers { WrongClock, button_text, five_frames, log_texts, tap_button, told }
import ./server_clock { PhoneClock }

with scenarios, test_tabs

test "two people take turns, and each sees who took what, when, and in how long" {
  play(() => {
    shoot = beach()
    (ann, bo) = (shoot.ann.open_tab("/"), shoot.bo.open_tab("/"))
    expect button_text(ann) == "Log frame 1 Tap once it's taken"
    tap_button(ann)
    wait(70s)
    tap_button(bo)
    wait(6s)
    for tab in [ann, bo] {
      expect log_texts(tab) == ["Frame 2 Bo", "Frame 1 Ann"]
      expect tab.texts(css(".log .took, .log time")) == ["70 s", "9:01 AM", "9:00 AM"]
      expect button_text(tab) == "Log frame 3 Tap once it's taken"
    }
  })
}

test "a tap that's overtaken on its way is told who got there first" {
  play(() => {
    shoot = beach()
    (ann, bo) = (shoot.ann.open_tab("/"), shoot.bo.open_tab("/"))
    bo.set_network(:late_request(1s))
    tap_button(bo)
    tap_button(ann)
    expect becomes_true(3s, () => bo.is_visible("Ann got there first, so frame 1 is logged once."))
    expect log_texts(bo) == ["Frame 1 Ann"]
  })
}

test "a tap just after someone else's is for the same frame, even if theirs has arrived" {
  play(() => {
    shoot = beach()
    (ann, bo) = (shoot.ann.open_tab("/"), shoot.bo.open_tab("/"))
    tap_button(ann)
    expect becomes_true(300ms, () => button_text(bo) == "Frame 1 Ann has logged frame 1")
    wait(1s)
    tap_button(bo)
    expect bo.is_visible("Ann got there first, so frame 1 is logged once.")
    wait(4s)
    tap_button(bo)
    expect shoot.log() == ["kept 1 Ann", "kept 2 Bo"]
  })
}

test "a screen that hears late of a frame keeps its old number for two seconds from then" {
  play(() => {
    shoot = beach()
    bo = shoot.bo.open_tab("/")
    bo.set_network(:offline)
    shoot.ann.send(shoot.tap(1))
    wait(each(4s, 1m))
    bo.set_network(:ok)
    wait(1900ms)
    expect button_text(bo) == "Frame 1 Ann has logged frame 1"
    wait(400ms)
    expect button_text(bo) == "Log frame 2 Tap once it's taken"
  })
}

test "a tap just after a rewind isn't taken for the first frame to be shot again" {
  play(() => {
    shoot = beach()
    for number in 1..=3 { shoot.ann.send(shoot.tap(number)) }
    wait(5s)
    bo = shoot.bo.open_tab("/")
    shoot.director.send(shoot.rewind_to(1))
    wait(1s)
    tap_button(bo)
    expect bo.has_text(css(".toast"), "the director rewound the shot")
    wait(2s)
    expect button_text(bo) == "Log frame 2 Rewound. Match the set to frame 1."
    expect bo.texts(css(".log del")) == ["Frame 3 Ann", "Frame 2 Ann"]
  })
}

test "a tap just after the director changes shots isn't taken for the new shot's first frame" {
  play(() => {
    shoot = beach()
    shoot.take_frames(2)
    bo = shoot.bo.open_tab("/")
    next = shoot.next_shot()
    wait(1s)
    tap_button(bo)
    expect next.log().is_empty()
    expect bo.is_visible("Nothing was logged, because “Heron” is no longer on set.")
    expect button_text(bo) == "Frame 3 The director has changed shots"
  })
}

// Everything that someone else can do to change which frame is next.
type Deed = frame | rewind | new_shot | sample | earlier_shot

type Tenths = Int where 0 <= it <= 18

test "whatever someone else does, a tap that was on its way logs nothing, and a later one works" (
  deed: Deed,
  delay: Tenths,
) {
  set_time_limit(2m)
  play(() => {
    earlier = beach()
    earlier.take_frames(2)  // Both shots are at frame 3, so the number can't tell them apart.
    shoot = earlier.next_shot()
    shoot.take_frames(2)
    wait(5s)
    bo = shoot.bo.open_tab("/")
    match deed {
      :frame => shoot.ann.send(shoot.tap(3))
      :rewind => shoot.director.send(shoot.rewind_to(1))
      :new_shot => _ = shoot.next_shot()
      :sample => shoot.load_sample()
      :earlier_shot => earlier.put_back_on_set()
    }

    frames_made = shoot.frames_in_all_shots()
    wait(100ms * delay)
    tap_button(bo)
    expect shoot.frames_in_all_shots() == frames_made
    expect bo.count(css(".toast")) == 1

    wait(if deed is :frame { 5200ms } else { 3s })
    tap_button(bo)
    expect shoot.frames_in_all_shots() == frames_made + 1
  })
}

test "an open phone carries on after a restart, and follows the director to the next shot" {
  play(() => {
    shoot = beach()
    tab = shoot.bo.open_tab("/")
    kill()
    start([])
    shoot.ann.send(shoot.tap(1))
    expect becomes_true(30s, () => log_texts(tab) == ["Frame 1 Ann"])
    _ = shoot.next_shot()
    expect becomes_true(3s, () => button_text(tab) == "Log frame 1 Tap once it's taken")
  })
}

test "a break ends with the next frame, which has no time" {
  play(() => {
    tab = beach().ann.open_tab("/")
    tap_button(tab)
    wait(5s)
    tab.click("Call a break")
    expect button_text(tab) == "Log frame 2 On a break until this frame"
    wait(5m)
    tap_button(tab)
    expect log_texts(tab) == ["Frame 2 Ann", "Ann called a break", "Frame 1 Ann"]
    expect tab.count(css(".took")) == 0
  })
}

test "on a small phone, who got there first can be read even if their name is one long word" {
  set_time_limit(2m)
  play(() => {
    shoot = beach()
    shoot.rename_ann("annemarie.lindqvist@driftwoodanimation.example")
    bo = shoot.bo.open_tab("/")
    bo.resize(360, 660)
    shoot.ann.send(shoot.tap(1))
    wait(1s)
    tap_button(bo)
    expect bo.has_text(css(".toast"), "got there first")
    expect not bo.overflows_horizontally(css(".toast, .shutter"))
  })
}

// ## One photo, one frame

// Taps, and returns the warning that the tap is given, if any.
fn warning_for_tap(tab: BrowserTab) -> Text? {
  for _ in 0..tab.count(css(".toast")) { tab.click(css(".toast:last-child button")) }
  tap_button(tab)
  Text(try tab.texts(css(".toast")).first()?.strip_suffix(" ×"))
}

test "for five seconds after someone else's frame, a tap is for that frame" {
  play(() => {
    day = five_frames()
    day.at(5m)
    bo = day.shoot.bo.open_tab("/")
    day.shoot.ann.send(day.shoot.tap(6))
    for pause in [3s, 1500ms] {
      wait(pause)
      expect button_text(bo) == "Frame 6 Ann has logged frame 6"
      expect warning_for_tap(bo) == "Ann got there first, so frame 6 is logged once."
      expect day.shoot.log()[5..] == ["kept 6 Ann"]
    }

    wait(1500ms)
    expect warning_for_tap(bo) is none
    expect day.shoot.log()[5..] == ["kept 6 Ann", "kept 7 Bo"]
  })
}

test "a screen that has just been opened has the same five seconds" {
  play(() => {
    day = five_frames()
    day.at(5m)
    day.shoot.ann.send(day.shoot.tap(6))
    wait(1s)
    bo = day.shoot.bo.open_tab("/")
    expect button_text(bo) == "Frame 6 Ann has logged frame 6"
    expect warning_for_tap(bo) == "Ann got there first, so frame 6 is logged once."
    wait(4200ms)
    expect button_text(bo) == "Log frame 7 Tap once it's taken"
    expect day.shoot.log()[5..] == ["kept 6 Ann"]
  })
}

test "a break doesn't end the five seconds, and a tap in them doesn't end the break" {
  play(() => {
    day = five_frames()
    day.at(5m)
    day.shoot.ann.send(day.shoot.tap(6))
    bo = day.shoot.bo.open_tab("/")
    wait(1s)
    day.shoot.call_break()
    wait(1s)
    expect warning_for_tap(bo) == "Ann got there first, so frame 6 is logged once."
    expect day.shoot.log()[5..] == ["kept 6 Ann", "pause 6 Director"]
    wait(4s)
    expect button_text(bo) == "Log frame 7 On a break until this frame"
  })
}

test "someone's own frames don't hold their button" {
  play(() => {
    day = five_frames()
    day.at(5m)
    for _ in 6..=8 {
      expect warning_for_tap(day.ann) is none
      wait(1s)
    }

    expect day.shoot.log()[5..] == ["kept 6 Ann", "kept 7 Ann", "kept 8 Ann"]
  })
}

// Ann logs frames 6, 7 and 8, a minute apart, while Bo's phone is in his pocket.
fn pocketed_phone(shoot: Beach) -> BrowserTab {
  bo = shoot.bo.open_tab("/")
  bo.hide()
  for number in 6..=8 {
    wait(1m)
    shoot.ann.send(shoot.tap(number))
  }

  bo
}

test "a phone that wakes offers the next frame at once" {
  play(() => {
    day = five_frames()
    day.at(5m)
    bo = pocketed_phone(day.shoot)
    wait(1m)
    bo.show()
    wait(1s)
    expect button_text(bo) == "Log frame 9 Tap once it's taken"
    expect warning_for_tap(bo) is none
    expect day.shoot.log()[8..] == ["kept 9 Bo"]
  })
}

test "a phone that wakes just after a frame has the same five seconds" {
  play(() => {
    day = five_frames()
    day.at(5m)
    bo = pocketed_phone(day.shoot)
    wait(1s)
    bo.show()
    wait(1s)
    expect warning_for_tap(bo) == "Ann got there first, so frame 8 is logged once."
    expect day.shoot.log()[7..] == ["kept 8 Ann"]
  })
}

test "a phone that slept through a frame's five seconds doesn't finish them when it wakes" {
  play(() => {
    day = five_frames()
    day.at(5m)
    bo = day.shoot.bo.open_tab("/")
    day.shoot.ann.send(day.shoot.tap(6))
    wait(1s)
    bo.hide()
    move_clock(1m)  // A sleeping phone's timers may stand still.
    bo.set_network(:offline)
    bo.show()
    expect button_text(bo) == "Log frame 7 Tap once it's taken"
    tap_button(bo)
    bo.set_network(:ok)
    expect becomes_true(5s, () => day.shoot.log()[5..] == ["kept 6 Ann", "kept 7 Bo"])
  })
}

test "a phone that's put away and woken within the five seconds has the rest of them" {
  play(() => {
    day = five_frames()
    day.at(5m)
    bo = day.shoot.bo.open_tab("/")
    day.shoot.ann.send(day.shoot.tap(6))
    wait(1s)
    bo.hide()
    wait(each(0s, 2s))
    bo.show()
    expect button_text(bo) == "Frame 6 Ann has logged frame 6"
  })
}

type Screen = in_view | opened | reloaded | woken
type Meanwhile = nothing | break_called | rewound
type HalfSeconds = Int where 0 <= it <= 9

test "on any screen, the five seconds after a frame are that frame's, and then they end" (
  screen: Screen,
  meanwhile: Meanwhile,
  delay: HalfSeconds,
) {
  set_time_limit(2m)
  play(() => {
    shoot = beach()
    var bo = shoot.bo.open_tab("/")
    if screen is :woken { bo.hide() }
    shoot.ann.send(shoot.tap(1))
    logged_at = Clock.now()
    match meanwhile {
      :nothing => {}
      :break_called => shoot.call_break()
      :rewound => shoot.director.send(shoot.rewind_to(0))
    }

    lines = shoot.log().size

    // The simulated browser spends 0.7 s on loading a page that has a timer about to go off.
    wait(min(500ms * delay, 4s))
    match screen {
      :in_view => {}
      :opened => bo = shoot.bo.open_tab("/", browser: "phone")
      :reloaded => bo.reload()
      :woken => bo.show()
    }

    wait(max(logged_at + 500ms * delay - Clock.now(), 0s))
    expect becomes_true(300ms, () => button_text(bo).starts_with("Frame 1 Ann has logged frame 1"))
    expect warning_for_tap(bo)?.contains("Ann got there first") == true
    expect shoot.log().size == lines

    // A phone that wakes to a rewind holds for that too.
    if screen is :woken and meanwhile is :rewound { wait(2100ms) }
    wait(max(logged_at + 5200ms - Clock.now(), 0s))
    expect warning_for_tap(bo) is none
    expect shoot.log().size == lines + 1
  })
}

// Every way that a phone can come back to the shot.
type Comeback = woken | woken_before_the_signal | woken_twice | reloaded | by_link | by_back
type FramesMissed = Int where 0 <= it <= 2

test "however a phone comes back, no frame that's five seconds old holds its button" (
  comeback: Comeback,
  missed: FramesMissed,
  is_long_ago: Bool,
) {
  set_time_limit(2m)
  play(() => {
    shoot = beach()
    bo = shoot.bo.open_tab("/")
    if comeback is :by_link | :by_back { bo.click("Your account") } else { bo.hide() }
    for number in 1..=missed { shoot.ann.send(shoot.tap(number)) }
    wait(if is_long_ago { 1m } else { 5s })
    match comeback {
      :woken => bo.show()
      :woken_before_the_signal => {
        bo.set_network(:offline)
        bo.show()
        wait(10s)
        bo.set_network(:ok)
      }
      :woken_twice => {
        bo.show()
        bo.hide()
        bo.show()
      }
      :reloaded => {
        bo.show()
        bo.reload()
      }
      :by_link => bo.click("On set")
      :by_back => bo.back()
    }

    wait_for_log(bo, missed)
    expect button_text(bo) == "Log frame {missed + 1} Tap once it's taken"
    wait(1s)
    expect warning_for_tap(bo) is none
    expect shoot.log()[missed..] == ["kept {missed + 1} Bo"]
  })
}

fn wait_for_log(tab: BrowserTab, lines: Int) {
  expect becomes_true(1s, () => log_texts(tab).size == lines)
}

test "once it has the log, a woken phone holds for a frame that it hears of late" {
  play(() => {
    shoot = beach()
    bo = shoot.bo.open_tab("/")
    bo.hide()
    wait(each(0s, 1m))  // After no time at all, waking brings nothing new.
    bo.show()
    wait(1s)
    bo.set_network(:offline)
    shoot.ann.send(shoot.tap(1))
    wait(20s)
    bo.set_network(:ok)
    wait_for_log(bo, 1)
    expect button_text(bo) == "Frame 1 Ann has logged frame 1"
    wait(2100ms)
    expect button_text(bo) == "Log frame 2 Tap once it's taken"
  })
}

type Missed = rewind | rewind_and_retake | new_shot

test "a phone that wakes to a rewind or a change of shot holds for two seconds, and says so" (
  missed: Missed,
) {
  play(() => {
    day = five_frames()
    day.at(5m)
    bo = day.shoot.bo.open_tab("/")
    bo.hide()
    if missed is :new_shot {
      _ = day.shoot.next_shot()
    } else {
      day.shoot.director.send(day.shoot.rewind_to(3))
    }

    if missed is :rewind_and_retake { day.shoot.ann.send(day.shoot.tap(4, rewinds_seen: 1)) }
    frames_made = day.shoot.frames_in_all_shots()
    wait(1m)
    bo.show()
    wait(1500ms)
    expect button_text(bo) == match missed {
      :rewind => "Frame 6 Rewound. Match the set to frame 3."
      :rewind_and_retake => "Frame 6 The director has rewound the shot"
      :new_shot => "Frame 6 The director has changed shots"
    }

    expect warning_for_tap(bo) is not none and day.shoot.frames_in_all_shots() == frames_made
    wait(1s)
    expect warning_for_tap(bo) is none and day.shoot.frames_in_all_shots() == frames_made + 1
  })
}

test "a kept press while the button shows someone else's frame is for that frame" {
  set_time_limit(3m)
  play(() => {
    day = five_frames()
    day.at(5m)
    day.shoot.bo.send(day.shoot.tap(6))
    wait(1s)
    day.ann.set_network(:offline)
    tap_button(day.ann)
    wait(10s)
    expect button_text(day.ann) == "Log frame 7 1 tap is waiting"
    day.tap_at(6m)
    expect button_text(day.ann) == "Log frame 8 2 taps are waiting"
    day.signal_returns(7m)
    expect day.news() == ["kept 6 Bo 9:05:00 60s", "kept 7 Ann 9:06:00 60s late"]
  })
}

// ## Leaving the screen

test "with no signal, coming back to the screen doesn't start a frame's five seconds again" {
  set_time_limit(3m)
  play(() => {
    day = five_frames()
    day.at(5m)
    day.shoot.bo.send(day.shoot.tap(6))
    day.at(5m + 1s)
    day.ann.set_network(:offline)
    day.ann.click("Your account")
    day.at(5m + 3s)
    day.ann.click("On set")
    day.at(5m + 4900ms)
    expect button_text(day.ann) == "Frame 6 Bo has logged frame 6"
    day.at(5m + 5100ms)
    expect button_text(day.ann) == "Log frame 7 Tap once it's taken"

    day.tap_at(6m)
    day.at(6m + 55s)
    day.ann.click(each("Your account", "Whole log"))
    day.at(6m + 59s)
    if each(false, true) { day.ann.back() } else { day.ann.click("On set") }
    expect button_text(day.ann) == "Log frame 8 1 tap is waiting"
    day.tap_at(7m)
    day.signal_returns(7m + 10s)
    expect day.news()[1..] == ["kept 7 Ann 9:06:00 60s late", "kept 8 Ann 9:07:00 60s late"]
    expect told(day.ann) == ["2 taps were logged."]
  })
}

// Where the phone is when it hears of the frame.
type Hearing = on_set | elsewhere | just_opened | slowly

type Way = by_link | by_back | pocketed | asleep_elsewhere
data Absence { way: Way, length: HalfSeconds }
type Absences = List<Absence> where 1 <= it.size <= 4
type Minutes = Int where -10 <= it <= 10

test "with no signal, the button holds until the frame is five seconds old, however it's left" (
  hearing: Hearing,
  absences: Absences,
  skew: Minutes,
) with PhoneClock = WrongClock { by: 1m * skew } {
  set_time_limit(3m)
  play(() => {
    shoot = beach()
    ann = shoot.ann.open_tab("/")
    if hearing is :elsewhere { ann.click("Your account") }
    if hearing is :slowly {
      wait(1s)
      ann.set_network(:late_reply(1500ms), only: "/_calls/live")
      shoot.rename_ann("Annie")  // This answers the request that's already open.
      wait(400ms)
    }

    shoot.bo.send(shoot.tap(1))
    logged_at = Clock.now()
    if hearing is :just_opened {
      ann.set_network(:lost_request(1), only: "/_calls/presses/server_time")
      ann.reload()
    }

    if hearing is :slowly {
      wait(1s)
      expect log_texts(ann).is_empty()
      wait_for_log(ann, 1)
    }

    wait(500ms)
    ann.set_network(:offline)
    if hearing is :elsewhere {
      wait(3s)
      ann.click("On set")
    }

    for absence in absences {
      if absence.way is not :pocketed { ann.click("Your account") }
      if absence.way is :pocketed | :asleep_elsewhere { ann.hide() }
      if absence.way is :asleep_elsewhere {
        move_clock(500ms * absence.length)  // Its timers stand still.
      } else {
        wait(500ms * absence.length)
      }

      if absence.way is :pocketed | :asleep_elsewhere { ann.show() }
      if absence.way is :by_back { ann.back() }
      if absence.way is :by_link | :asleep_elsewhere { ann.click("On set") }

      // A link waits for any queries that are still failing, which they do for three seconds.
      expect becomes_true(3s, () => ann.count(css(".shutter")) == 1)
      age = Clock.now() - logged_at
      if age < 4800ms { expect button_text(ann) == "Frame 1 Bo has logged frame 1" }
      if age > 5200ms { expect button_text(ann) == "Log frame 2 Tap once it's taken" }
    }

    wait(max(logged_at + 5200ms - Clock.now(), 0s))
    tap_button(ann)
    ann.set_network(:ok)
    wait(4s)
    expect shoot.lines().map(line => line.number) == [1, 2]
  })
}
