import test_tabs { css, wait }
import server/scenarios { move_clock }
import /src/account { sign_in_by_form }
import /src/helpers { beach }
import /src/main { play }
import ./page_helpers { ann_keeps_three, button_text, signal_lost, tap_button, told }

with scenarios, test_tabs

test "whoever got there first is named, in a notice that stays until it's dismissed" {
  set_time_limit(3m)
  play(() => {
    day = signal_lost()
    for minute in 5..=7 {
      day.tap_at(1m * minute)
      wait(2s)
      if minute < 7 { day.shoot.tap(:bo, minute + 1) }
    }

    day.signal_returns(8m)
    expect day.news()
      == ["kept 6 Bo 9:05:02 62s", "kept 7 Bo 9:06:02 60s", "kept 8 Ann 9:07:00 58s late"]
    notice = "1 tap was logged. 2 taps (frames 6 and 7) weren't logged, because Bo got there first."
    wait(1m)
    expect told(day.ann) == [notice]

    day.ann.reload()
    second_tab = day.shoot.ann.open_tab("/account")
    expect told(day.ann) == [notice] and told(second_tab) == [notice]
    day.ann.click("OK")
    day.ann.reload()
    expect told(day.ann).is_empty() and told(second_tab).is_empty()
  })
}

test "taps that missed a rewind aren't logged, and the button goes on from the rewind" {
  set_time_limit(3m)
  play(() => {
    day = ann_keeps_three()
    day.at(7m + 30s)
    day.shoot.director.send(day.shoot.rewind_to(3))
    day.signal_returns(8m)
    expect day.news() == ["rewind 3 Director 9:07:30"]
    expect told(day.ann)
      == ["3 taps (frames 6 to 8) weren't logged, because the director rewound the shot."]
    expect button_text(day.ann) == "Log frame 4 Rewound. Match the set to frame 3."
  })
}

test "taps for a shot that has left the set are logged in neither shot" {
  set_time_limit(3m)
  play(() => {
    day = ann_keeps_three()
    day.at(7m + 30s)
    next = day.shoot.next_shot()
    day.signal_returns(8m)
    expect day.news().is_empty() and next.log().is_empty()
    expect told(day.ann)
      == ["3 taps (frames 6 to 8) weren't logged, because the shot is no longer on set."]
    expect button_text(day.ann) == "Log frame 1 Tap once it's taken"
  })
}

test "a kept tap isn't logged once the server's clock has been set back" {
  set_time_limit(3m)
  play(() => {
    day = signal_lost()
    day.tap_at(5m)
    day.at(5m + 10s)
    move_clock(-10m)
    day.ann.set_network(:ok)
    wait(3s)
    expect day.news().is_empty() and button_text(day.ann) == "Log frame 6 Tap once it's taken"
    expect told(day.ann)
      == ["1 tap (frame 6) wasn't logged, because the server's clock has been set back."]
  })
}

test "a tap that's over 24 hours old isn't logged" {
  set_time_limit(3m)
  play(() => {
    day = signal_lost()
    day.tap_at(4m + 20s)
    day.ann.visit("/")  // With no signal, there's no page.
    wait(24h + 1m)
    day.ann.set_network(:ok)
    day.ann.visit("/")
    wait(3s)
    expect day.news().is_empty()
    expect told(day.ann) == ["1 tap (frame 6) wasn't logged, because over 24 hours had passed."]
  })
}

test "a notice that hasn't been dismissed waits through a sign-out, and later taps don't change it" {
  set_time_limit(3m)
  play(() => {
    day = signal_lost()
    day.tap_at(4m + 20s)
    day.shoot.tap(:bo, 6)
    day.signal_returns(4m + 30s)
    notice = "1 tap (frame 6) wasn't logged, because Bo got there first."
    day.ann.set_network(:offline)
    day.tap_at(4m + 40s)
    day.signal_returns(4m + 50s)
    expect told(day.ann) == ["1 tap was logged.", notice]

    day.ann.click("Your account")
    day.ann.click("Sign out")
    sign_in_by_form(day.ann, "ann", "a-password")
    expect told(day.ann) == [notice]
  })
}

test "on a small phone, a long notice doesn't cover the button" {
  set_time_limit(3m)
  play(() => {
    shoot = beach()
    shoot.rename_ann("W".repeat(100))
    bo = shoot.bo.open_tab("/")
    bo.resize(360, 660)
    bo.set_network(:offline)
    tap_button(bo)
    wait(3s)
    bo.click("Call a break")
    shoot.tap(:ann, 1)
    bo.set_network(:ok)
    wait(3s)
    expect not bo.bounding_box(css(".toast")).overlaps(bo.bounding_box(css(".shutter")))
    expect not bo.overflows_horizontally(css("html, .toast"))
    bo.click("OK")
    expect told(bo).is_empty()
  })
}
