import test_tabs { css, wait }
import server/scenarios
import /src/helpers { beach }
import /src/main { play }
import ./page_helpers {
  button_text, five_frames, pocketed_phone, tap_button, wait_for_log, warning_for_tap,
}

with scenarios, test_tabs

test "a screen that hears late of a frame keeps its old number for two seconds from then" {
  play(() => {
    shoot = beach()
    bo = shoot.bo.open_tab("/")
    bo.set_network(:offline)
    shoot.tap(:ann, 1)
    wait(each(4s, 1m))
    bo.set_network(:ok)
    wait(1900ms)
    expect button_text(bo) == "Frame 1 Ann has logged frame 1"
    wait(400ms)
    expect button_text(bo) == "Log frame 2 Tap once it's taken"
  })
}

test "a tap just after a rewind isn't taken for the first frame to be shot again" {
  play(() => {
    shoot = beach()
    for number in 1..=3 { shoot.tap(:ann, number) }
    wait(5s)
    bo = shoot.bo.open_tab("/")
    shoot.director.send(shoot.rewind_to(1))
    wait(1s)
    tap_button(bo)
    expect bo.has_text(css(".toast"), "the director rewound the shot")
    wait(2s)
    expect button_text(bo) == "Log frame 2 Rewound. Match the set to frame 1."
    expect bo.texts(css(".log del")) == ["Frame 3 Ann", "Frame 2 Ann"]
  })
}

test "a tap just after the director changes shots isn't taken for the new shot's first frame" {
  play(() => {
    shoot = beach()
    shoot.take_frames(2)
    bo = shoot.bo.open_tab("/")
    next = shoot.next_shot()
    wait(1s)
    tap_button(bo)
    expect next.log().is_empty()
    expect bo.is_visible("Nothing was logged, because “Heron” is no longer on set.")
    expect button_text(bo) == "Frame 3 The director has changed shots"
  })
}

// Everything that someone else can do to change which frame is next.
type Deed = frame | rewind | new_shot | sample | earlier_shot

type Tenths = Int where 0 <= it <= 18

test "whatever someone else does, a tap that was on its way logs nothing, and a later one works" (
  deed: Deed,
  delay: Tenths,
) {
  set_time_limit(2m)
  play(() => {
    earlier = beach()
    earlier.take_frames(2)  // Both shots are at frame 3, so the number can't tell them apart.
    shoot = earlier.next_shot()
    shoot.take_frames(2)
    wait(5s)
    bo = shoot.bo.open_tab("/")
    match deed {
      :frame => shoot.tap(:ann, 3)
      :rewind => shoot.director.send(shoot.rewind_to(1))
      :new_shot => _ = shoot.next_shot()
      :sample => shoot.load_sample()
      :earlier_shot => earlier.put_back_on_set()
    }

    frames_made = shoot.frames_in_all_shots()
    wait(100ms * delay)
    tap_button(bo)
    expect shoot.frames_in_all_shots() == frames_made
    expect bo.count(css(".toast")) == 1

    wait(if deed is :frame { 5200ms } else { 3s })
    tap_button(bo)
    expect shoot.frames_in_all_shots() == frames_made + 1
  })
}

// ## Waking

test "a phone that wakes offers the next frame at once" {
  play(() => {
    day = five_frames()
    day.at(5m)
    bo = pocketed_phone(day.shoot)
    wait(1m)
    bo.show()
    wait(1s)
    expect button_text(bo) == "Log frame 9 Tap once it's taken"
    expect warning_for_tap(bo) is none
    expect day.shoot.log()[8..] == ["kept 9 Bo"]
  })
}

test "once it has the log, a woken phone holds for a frame that it hears of late" {
  play(() => {
    shoot = beach()
    bo = shoot.bo.open_tab("/")
    bo.hide()
    wait(each(0s, 1m))  // After no time at all, waking brings nothing new.
    bo.show()
    wait(1s)
    bo.set_network(:offline)
    shoot.tap(:ann, 1)
    wait(20s)
    bo.set_network(:ok)
    wait_for_log(bo, 1)
    expect button_text(bo) == "Frame 1 Ann has logged frame 1"
    wait(2100ms)
    expect button_text(bo) == "Log frame 2 Tap once it's taken"
  })
}

type Missed = rewind | rewind_and_retake | new_shot

test "a phone that wakes to a rewind or a change of shot holds for two seconds, and says so" (
  missed: Missed,
) {
  play(() => {
    day = five_frames()
    day.at(5m)
    bo = day.shoot.bo.open_tab("/")
    bo.hide()
    if missed is :new_shot {
      _ = day.shoot.next_shot()
    } else {
      day.shoot.director.send(day.shoot.rewind_to(3))
    }

    if missed is :rewind_and_retake { day.shoot.tap(:ann, 4, rewinds_seen: 1) }
    frames_made = day.shoot.frames_in_all_shots()
    wait(1m)
    bo.show()
    wait(1500ms)
    expect button_text(bo) == match missed {
      :rewind => "Frame 6 Rewound. Match the set to frame 3."
      :rewind_and_retake => "Frame 6 The director has rewound the shot"
      :new_shot => "Frame 6 The director has changed shots"
    }

    expect warning_for_tap(bo) is not none and day.shoot.frames_in_all_shots() == frames_made
    wait(1s)
    expect warning_for_tap(bo) is none and day.shoot.frames_in_all_shots() == frames_made + 1
  })
}

// Every way that a phone can come back to the shot.
type Comeback = woken | woken_before_the_signal | woken_twice | reloaded | by_link | by_back
type FramesMissed = Int where 0 <= it <= 2

test "however a phone comes back, no frame that's five seconds old holds its button" (
  comeback: Comeback,
  missed: FramesMissed,
  is_long_ago: Bool,
) {
  set_time_limit(2m)
  play(() => {
    shoot = beach()
    bo = shoot.bo.open_tab("/")
    if comeback is :by_link | :by_back { bo.click("Your account") } else { bo.hide() }
    for number in 1..=missed { shoot.tap(:ann, number) }
    wait(if is_long_ago { 1m } else { 5s })
    match comeback {
      :woken => bo.show()
      :woken_before_the_signal => {
        bo.set_network(:offline)
        bo.show()
        wait(10s)
        bo.set_network(:ok)
      }
      :woken_twice => {
        bo.show()
        bo.hide()
        bo.show()
      }
      :reloaded => {
        bo.show()
        bo.reload()
      }
      :by_link => bo.click("On set")
      :by_back => bo.back()
    }

    wait_for_log(bo, missed)
    expect button_text(bo) == "Log frame {missed + 1} Tap once it's taken"
    wait(1s)
    expect warning_for_tap(bo) is none
    expect shoot.log()[missed..] == ["kept {missed + 1} Bo"]
  })
}
