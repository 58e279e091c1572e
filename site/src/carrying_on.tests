import test_server
import test_tabs { BrowserTab, css, wait }
import server/scenarios
import /src/helpers { beach, heron }
import /src/main { play }
import ./page_helpers {
  WrongClock, ann_keeps_three, button_text, figures, five_frames, signal_lost, tap_button, told,
  verdict,
}
import ./server_clock { PhoneClock }

with scenarios, test_tabs

fn out_of_touch(tab: BrowserTab) -> List<Text> { tab.texts(css(".out-of-touch")) }

const since_9_04 = "Out of touch since 9:04 AM. This has only this phone's taps since then."

test "the summary counts kept taps, on their phone alone, as it does once they've arrived" {
  set_time_limit(3m)
  play(() => {
    day = ann_keeps_three()
    bo = day.shoot.bo.open_tab("/")
    expected: List<Text> = [
      "Film made 0.67 s of 2 s",
      "Frames to go 16 of 24",
      "Likely finish 9:23 AM light until 9:30 AM",
    ]
    expect figures(day.ann) == expected and out_of_touch(day.ann) == [since_9_04]
    expect figures(bo)[1] == "Frames to go 19 of 24" and out_of_touch(bo).is_empty()
    day.signal_returns(7m + 30s)
    expect figures(day.ann) == expected and figures(bo) == expected
    expect out_of_touch(day.ann).is_empty()
  })
}

test "with no signal the summary keeps up with the time, whatever the phone's clock says"
    with PhoneClock = WrongClock { by: each(0s, -10m, 10m) } {
  set_time_limit(3m)
  play(() => {
    day = signal_lost()
    day.at(20m + 30s)
    expect verdict(day.ann) == [
      "Make the action 0.75 s shorter",
      "That's 9 frames. At 60 s a frame, you'd finish 8 min after the light goes.",
    ]
    expect out_of_touch(day.ann) == [since_9_04]
    day.at(30m + 2s)
    expect verdict(day.ann)[0] == "The light has gone"
  })
}

test "with no signal the summary follows breaks, a change of pace and the last frame" {
  set_time_limit(3m)
  play(() => {
    shoot = beach(heron(target: 5))
    (ann, bo) = (shoot.ann.open_tab("/"), shoot.bo.open_tab("/"))
    ann.set_network(:offline)
    for pause in [10s, 20s, 40s] {
      wait(pause)
      tap_button(ann)
    }

    expect verdict(ann)[1] == "At 30 s a frame, you'll have 57 min to spare."
    wait(1s)
    ann.click("Call a break")
    expect verdict(ann)[1].starts_with("Starting now, at 30 s a frame")
    expect button_text(ann) == "Log frame 4 On a break until this frame 3 taps are waiting"
    for pause in [1m, 1m, 1m] {
      wait(pause)
      tap_button(ann)
    }

    foreseen = figures(ann)
    expect foreseen[1..] == ["Frames to go 0 of 5", "Finished 9:03 AM light until 10:00 AM"]
    ann.set_network(:ok)
    wait(3s)
    expect figures(bo) == foreseen and told(ann) == ["6 taps and 1 break were logged."]
  })
}

test "a phone that hears nothing for 15 seconds is out of touch, though nothing has failed" {
  set_time_limit(3m)
  play(() => {
    day = five_frames()
    day.at(4m + 15s)
    day.ann.set_network(:late_reply(1m), only: "/_calls/live")
    day.at(4m + 38s)
    expect out_of_touch(day.ann).size == 1
    day.at(6m)
    expect out_of_touch(day.ann).is_empty()
  })
}

test "a phone with a good signal is never out of touch, even as it wakes" {
  set_time_limit(3m)
  play(() => {
    tab = five_frames().ann
    always(
      () => out_of_touch(tab).is_empty(),
      () => {
        wait(40s)
        tap_button(tab)
        tab.hide()
        wait(40s)
        tab.show()
        wait(20s)
      },
    )
  })
}

test "the shot's screen has no connection errors, though the other screens do" {
  set_time_limit(3m)
  play(() => {
    day = five_frames()
    day.ann.set_network(each(:offline, :lost_request(test_server.every_time)))
    day.tap_at(4m + 10s)
    always(() => told(day.ann).all(text => text == "No signal."), () => wait(1m))
    expect out_of_touch(day.ann).size == 1

    day.ann.set_network(:offline)
    day.ann.click("Your account")
    wait(10s)
    expect day.ann.has_text(css("body"), "couldn't be brought up to date")
  })
}

test "a phone that can't store its taps says so, and still sends them" {
  set_time_limit(3m)
  play(() => {
    day = signal_lost()
    day.ann.set_storage_full(true)
    day.tap_at(5m)
    expect out_of_touch(day.ann) == ["{since_9_04} It can't store them, so keep this page open."]
    day.signal_returns(5m + 10s)
    expect day.news() == ["kept 6 Ann 9:05:00 60s late"]
  })
}

test "on a small phone that's out of touch, the summary and the whole button are in view" {
  set_time_limit(3m)
  play(() => {
    day = signal_lost()
    day.ann.resize(360, 660)
    day.tap_at(4m + 20s)
    button = day.ann.bounding_box(css(".shutter"))
    expect out_of_touch(day.ann).size == 1
    expect button.height > 170.0 and button.y + button.height <= day.ann.bounding_box(css("nav")).y
    expect not day.ann.overflows_horizontally(css("html, .summary, .shutter, .log"))
  })
}

test "with no signal, someone who leaves the shot's screen can come back and carry on" {
  set_time_limit(3m)
  play(() => {
    day = signal_lost()
    day.tap_at(4m + 20s)
    day.ann.click(each("Your account", "Whole log"))
    wait(10s)
    if each(false, true) { day.ann.back() } else { day.ann.click("On set") }
    day.tap_at(5m)
    expect button_text(day.ann) == "Log frame 8 2 taps are waiting"
    expect out_of_touch(day.ann) == [since_9_04]

    // They're sent from any screen.
    day.ann.click("Your account")
    day.signal_returns(5m + 10s)
    expect day.news() == ["kept 6 Ann 9:04:20 20s late", "kept 7 Ann 9:05:00 40s late"]
    expect told(day.ann) == ["2 taps were logged."]
  })
}
