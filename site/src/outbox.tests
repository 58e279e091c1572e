import test_server
import test_tabs { BrowserTab, becomes_true, css, open_blank_tab, wait }
import time
import server/scenarios { kill, move_clock, start }
import /share/press { Button }
import /src/account { sign_in_by_form }
import /src/helpers { Beach, beach, heron }
import /src/main { play }
import ./page_helpers {
  Day, Trouble, WrongClock, ann_keeps_three, anns_three, button_text, five_frames, log_texts,
  signal_lost, tap_button, told,
}
import ./server_clock { PhoneClock }

with scenarios, test_tabs

test "kept taps are sent by themselves, and become frames at the times that they were tapped" {
  set_time_limit(3m)
  play(() => {
    day = ann_keeps_three()
    expect button_text(day.ann) == "Log frame 9 3 taps are waiting" and day.news().is_empty()
    day.signal_returns(8m)
    expect day.news() == anns_three and told(day.ann) == ["3 taps were logged."]
    wait(5s)
    expect told(day.ann).is_empty()
    expect button_text(day.ann) == "Log frame 9 Tap once it's taken"
    day.tap_at(9m)
    expect day.news()[3..] == ["kept 9 Ann 9:09:00 120s"]
  })
}

test "a tap that has no answer is kept after two seconds" {
  set_time_limit(3m)
  play(() => {
    day = five_frames()
    day.ann.set_network(:late_request(1m))
    day.tap_at(5m)
    day.at(5m + 1900ms)
    expect button_text(day.ann) == "Log frame 6 Tap once it's taken" and day.news().is_empty()
    wait(200ms)
    expect day.news() == anns_three[..1]
    day.tap_at(5m + 30s)
    wait(1m)
    expect day.news() == [copy anns_three[0], "kept 7 Ann 9:05:30 30s"]
  })
}

test "with no signal a double press is one tap, but taps a second apart are two" {
  set_time_limit(3m)
  play(() => {
    day = signal_lost()
    wait(each(0s, 1m))
    day.ann.double_click(css(".shutter"))
    wait(2s)
    expect button_text(day.ann) == "Log frame 7 1 tap is waiting"
    tap_button(day.ann)
    wait(400ms)
    tap_button(day.ann)
    wait(600ms)
    tap_button(day.ann)
    expect button_text(day.ann) == "Log frame 9 3 taps are waiting"
  })
}

test "a kept press while the button shows someone else's frame is for that frame" {
  set_time_limit(3m)
  play(() => {
    day = five_frames()
    day.at(5m)
    day.shoot.bo.send(day.shoot.tap(6))
    wait(1s)
    day.ann.set_network(:offline)
    tap_button(day.ann)
    wait(10s)
    expect button_text(day.ann) == "Log frame 7 1 tap is waiting"
    day.tap_at(6m)
    expect button_text(day.ann) == "Log frame 8 2 taps are waiting"
    day.signal_returns(7m)
    expect day.news() == ["kept 6 Bo 9:05:00 60s", "kept 7 Ann 9:06:00 60s late"]
  })
}

test "a kept tap is never earlier than the frame before it" {
  set_time_limit(3m)
  play(() => {
    day = ann_keeps_three()
    day.at(7m + 30s)
    day.shoot.bo.send(day.shoot.tap(6))
    day.signal_returns(8m)
    expect day.news()
      == ["kept 6 Bo 9:07:30 210s", "kept 7 Ann 9:07:30 0s late", "kept 8 Ann 9:07:30 0s late"]
  })
}

test "a break goes on through taps from before it, whoever called it" {
  set_time_limit(3m)
  play(() => {
    day = ann_keeps_three()
    day.at(7m + 30s)
    is_anns = each(false, true)
    if is_anns { day.ann.click("Call a break") } else { day.shoot.call_break() }
    expect day.ann.is_disabled("Call a break") == is_anns
    day.signal_returns(15m)
    pause = if is_anns { "pause 8 Ann 9:07:30 late" } else { "pause 8 Director 9:07:30" }
    expect day.news() == anns_three + [Text(pause)]
    expect button_text(day.ann) == "Log frame 9 On a break until this frame"
    expect day.ann.has_text(css(".verdict"), "Starting now, at 60 s a frame")
    day.tap_at(17m)
    expect day.news()[4..] == ["kept 9 Ann 9:17:00"]
  })
}

test "a phone whose clock is wrong gives the same times"
    with PhoneClock = WrongClock { by: each(-10m, 10m) } {
  set_time_limit(3m)
  play(() => {
    day = ann_keeps_three()
    key = day.ann.stored_keys(:unsent).first_where(it => it.starts_with("press/")) else never
    expect day.ann.stored(:unsent, key)?.contains("T09:0") == false
    day.signal_returns(8m)
    expect day.news() == anns_three
  })
}

// ## A stalled first try

// Ann's connection stalls as she presses at `time`, and that request alone arrives at `arrival`.
fn Day.stall(self, target: Str, time: Duration, arrival: Duration) {
  @at(time)
  @ann.set_network(:late_request(arrival - time), only: "/_calls/presses/send")
  @ann.click(target)
  @ann.set_network(:offline)
}

test "a stalled tap is dated when it was tapped, and so are the presses behind it"
    with PhoneClock = WrongClock { by: each(0s, -10m, 10m) } {
  set_time_limit(5m)
  play(() => {
    day = five_frames()
    day.stall(css(".shutter"), 5m, arrival: 25m)
    for time in [6m, 7m] { day.tap_at(time) }
    day.at(7m + 30s)
    day.ann.click("Call a break")
    day.at(25m + 1s)
    expect day.news() == anns_three[..1]
    day.signal_returns(25m + 1s)
    expect day.news() == anns_three + [Text("pause 8 Ann 9:07:30 late")]
    expect told(day.ann) == ["3 taps and 1 break were logged."]
    expect day.ann.has_text(css(".verdict"), "at 60 s a frame")
  })
}

test "a stalled break starts when it was called, and the frames behind it end it" {
  set_time_limit(5m)
  play(() => {
    day = five_frames()
    day.stall("Call a break", 4m + 30s, arrival: 17m + 30s)
    for time in [15m, 16m] { day.tap_at(time) }
    day.signal_returns(17m + 31s)
    expect day.news()
      == ["pause 5 Ann 9:04:30 late", "kept 6 Ann 9:15:00 late", "kept 7 Ann 9:16:00 60s late"]
    expect day.ann.has_text(css(".verdict"), "At 60 s a frame")
    expect button_text(day.ann) == "Log frame 8 Tap once it's taken"
  })
}

test "a stalled tap isn't logged after a rewind or a change of shot, and has one notice" {
  set_time_limit(3m)
  is_rewound = each(true, false)
  play(() => {
    day = five_frames()
    day.stall(css(".shutter"), 5m, arrival: 6m)
    day.at(5m + 30s)
    if is_rewound {
      day.shoot.director.send(day.shoot.rewind_to(3))
    } else {
      _ = day.shoot.next_shot()
    }

    day.signal_returns(6m + 10s)
    if is_rewound {
      expect day.news() == ["rewind 3 Director 9:05:30"]
      expect button_text(day.ann).starts_with("Log frame 4 ")
    } else {
      expect day.news().is_empty() and day.shoot.frames_in_all_shots() == 5
    }

    why = if is_rewound { "the director rewound the shot" } else { "the shot is no longer on set" }
    expect told(day.ann) == ["1 tap (frame 6) wasn't logged, because {why}."]
  })
}

test "a prompt tap has the server's time and the five seconds, whatever the phone's clock says"
    with PhoneClock = WrongClock { by: each(-10m, 10m) } {
  set_time_limit(3m)
  play(() => {
    day = five_frames()
    is_second = each(false, true)
    day.at(4m + 59s)
    if is_second { day.shoot.bo.send(day.shoot.tap(6)) }
    day.tap_at(5m)
    wait(3s)
    if is_second {
      expect day.news() == ["kept 6 Bo 9:04:59 59s"]
      expect told(day.ann) == ["Bo got there first, so frame 6 is logged once."]
    } else {
      expect day.news() == ["kept 6 Ann 9:05:00 60s"] and told(day.ann).is_empty()
    }
  })
}

test "a phone that slept while its tap was held up is told if that made no frame" {
  set_time_limit(3m)
  play(() => {
    day = five_frames()
    day.ann.set_network(:late_request(1s))
    day.tap_at(5m)
    move_clock(1m)  // Its timers stand still, so it hasn't kept the tap.
    day.shoot.bo.send(day.shoot.tap(6))
    wait(3s)
    expect told(day.ann) == ["1 tap (frame 6) wasn't logged, because Bo got there first."]
  })
}

// A clock that's wrong from `since`, and perhaps was right until then.
data ChangedClock { by: Duration, since: Moment }

ChangedClock is PhoneClock {
  fn now(self) -> Moment {
    Clock.now() + (if Clock.now() < @since { 0s } else { @by })
  }
}

table Skew   | by: Duration {
  right      | 0s
  a_bit_slow | -8s
  a_bit_fast | 8s
  a_lot_slow | -10m
  a_lot_fast | 10m
}

// What has happened to the phone just before the press.
type Lately = nothing | clock_changed | opened | opened_with_no_time
type HalfSeconds = Int where 0 <= it <= 24

fn skewed(skew: Skew, lately: Lately) -> ChangedClock {
  nine = time.parse("2027-03-01T09:00:00Z") else never
  ChangedClock { by: skew.by, since: nine + (if lately is :clock_changed { 18s } else { 0s }) }
}

test "whatever the phone's clock says, a stalled press has its own time, and a prompt one isn't late" (
  button: Button,
  stall: HalfSeconds,
  is_first_to_arrive: Bool,
  skew: Skew,
  lately: Lately,
) with PhoneClock = skewed(skew, lately) {
  set_time_limit(5m)
  play(() => {
    shoot = beach()
    shoot.take_frames(1)
    ann = shoot.ann.open_tab("/")
    wait(18s)
    if lately is :opened_with_no_time {
      ann.set_network(:lost_request(1), only: "/_calls/presses/server_time")
    }

    if lately is :opened | :opened_with_no_time { ann.reload() }
    (pressed, held_for) = (Clock.now(), 500ms * stall)
    ann.set_network(:late_request(held_for), only: "/_calls/presses/send")
    if button is :frame { tap_button(ann) } else { ann.click("Call a break") }
    if is_first_to_arrive and held_for > 2s { ann.set_network(:offline) }
    wait(held_for + 1s)
    ann.set_network(:ok)
    wait(5s)

    expect shoot.log()[1..] == [if button is :frame { "kept 2 Ann" } else { "pause 1 Ann" }]
    line = shoot.lines()[1]
    expect line.at - pressed <= 5s
    expect (line.at - (if line.is_late { pressed } else { pressed + held_for })).abs() < 500ms
    if held_for < 2s or (is_first_to_arrive and held_for < 5s) { expect not line.is_late }
  })
}

// ## Being told

test "whoever got there first is named, in a notice that stays until it's dismissed" {
  set_time_limit(3m)
  play(() => {
    day = signal_lost()
    for minute in 5..=7 {
      day.tap_at(1m * minute)
      wait(2s)
      if minute < 7 { day.shoot.bo.send(day.shoot.tap(minute + 1)) }
    }

    day.signal_returns(8m)
    expect day.news()
      == ["kept 6 Bo 9:05:02 62s", "kept 7 Bo 9:06:02 60s", "kept 8 Ann 9:07:00 58s late"]
    notice = "1 tap was logged. 2 taps (frames 6 and 7) weren't logged, because Bo got there first."
    wait(1m)
    expect told(day.ann) == [notice]

    day.ann.reload()
    second_tab = day.shoot.ann.open_tab("/account")
    expect told(day.ann) == [notice] and told(second_tab) == [notice]
    day.ann.click("OK")
    day.ann.reload()
    expect told(day.ann).is_empty() and told(second_tab).is_empty()
  })
}

test "taps that missed a rewind aren't logged, and the button goes on from the rewind" {
  set_time_limit(3m)
  play(() => {
    day = ann_keeps_three()
    day.at(7m + 30s)
    day.shoot.director.send(day.shoot.rewind_to(3))
    day.signal_returns(8m)
    expect day.news() == ["rewind 3 Director 9:07:30"]
    expect told(day.ann)
      == ["3 taps (frames 6 to 8) weren't logged, because the director rewound the shot."]
    expect button_text(day.ann) == "Log frame 4 Rewound. Match the set to frame 3."
  })
}

test "taps for a shot that has left the set are logged in neither shot" {
  set_time_limit(3m)
  play(() => {
    day = ann_keeps_three()
    day.at(7m + 30s)
    next = day.shoot.next_shot()
    day.signal_returns(8m)
    expect day.news().is_empty() and next.log().is_empty()
    expect told(day.ann)
      == ["3 taps (frames 6 to 8) weren't logged, because the shot is no longer on set."]
    expect button_text(day.ann) == "Log frame 1 Tap once it's taken"
  })
}

test "a kept tap isn't logged once the server's clock has been set back" {
  set_time_limit(3m)
  play(() => {
    day = signal_lost()
    day.tap_at(5m)
    day.at(5m + 10s)
    move_clock(-10m)
    day.ann.set_network(:ok)
    wait(3s)
    expect day.news().is_empty() and button_text(day.ann) == "Log frame 6 Tap once it's taken"
    expect told(day.ann)
      == ["1 tap (frame 6) wasn't logged, because the server's clock has been set back."]
  })
}

test "a tap that's over 24 hours old isn't logged" {
  set_time_limit(3m)
  play(() => {
    day = signal_lost()
    day.tap_at(4m + 20s)
    day.ann.visit("/")  // With no signal, there's no page.
    wait(24h + 1m)
    day.ann.set_network(:ok)
    day.ann.visit("/")
    wait(3s)
    expect day.news().is_empty()
    expect told(day.ann) == ["1 tap (frame 6) wasn't logged, because over 24 hours had passed."]
  })
}

test "a tap whose reply was lost counts as logged, and two tabs log each kept one once" {
  set_time_limit(3m)
  play(() => {
    day = five_frames()
    day.at(5m)
    day.ann.set_network(:lost_reply(1))
    tap_button(day.ann)
    day.ann.set_network(:offline)
    for time in [6m, 7m] { day.tap_at(time) }
    expect button_text(day.ann) == "Log frame 9 3 taps are waiting"
    elsewhere = open_blank_tab(browser: "Ann")
    day.ann.close()
    day.at(10m)
    elsewhere.set_network(:ok)
    tabs = [day.shoot.ann.open_tab("/"), day.shoot.ann.open_tab("/")]
    wait(1s)
    expect day.news() == [Text("kept 6 Ann 9:05:00 60s")] + anns_three[1..]
    expect told(tabs[0]) + told(tabs[1]) == ["3 taps were logged."]
  })
}

test "a tap isn't lost or doubted if the page is reloaded before its answer" {
  set_time_limit(3m)
  play(() => {
    day = five_frames()
    day.ann.set_network(each(:late_request(1m), :late_reply(1m)))
    day.tap_at(5m)
    day.ann.reload()
    wait(3s)
    expect told(day.ann) == ["1 tap was logged."]
    wait(1m)
    expect day.news().size == 1 and day.news()[0].starts_with("kept 6 Ann 9:05:00")
  })
}

test "kept taps wait for the account that tapped them" {
  set_time_limit(3m)
  play(() => {
    day = ann_keeps_three()
    phone = day.ann
    phone.click("Your account")
    phone.click("Sign out")
    day.signal_returns(8m)
    phone.visit("/")
    sign_in_by_form(phone, "bo", "a-password")
    wait(5s)
    expect button_text(phone) == "Log frame 6 Tap once it's taken"
    expect day.news().is_empty() and told(phone).is_empty()

    phone.click("Your account")
    phone.click("Sign out")
    sign_in_by_form(phone, "ann", "a-password")
    wait(1s)
    expect day.news() == anns_three and told(phone) == ["3 taps were logged."]
  })
}

test "a notice that hasn't been dismissed waits through a sign-out, and later taps don't change it" {
  set_time_limit(3m)
  play(() => {
    day = signal_lost()
    day.tap_at(4m + 20s)
    day.shoot.bo.send(day.shoot.tap(6))
    day.signal_returns(4m + 30s)
    notice = "1 tap (frame 6) wasn't logged, because Bo got there first."
    day.ann.set_network(:offline)
    day.tap_at(4m + 40s)
    day.signal_returns(4m + 50s)
    expect told(day.ann) == ["1 tap was logged.", notice]

    day.ann.click("Your account")
    day.ann.click("Sign out")
    sign_in_by_form(day.ann, "ann", "a-password")
    expect told(day.ann) == [notice]
  })
}

test "more taps than one call takes are all logged, with one notice" {
  set_time_limit(3m)
  play(() => {
    day = signal_lost()
    for second in 1..=55 { day.tap_at(4m + 20s + 1s * second) }
    day.signal_returns(5m + 20s)
    expect day.news().size == 55 and day.news()[54] == "kept 60 Ann 9:05:15 1s late"
    expect told(day.ann) == ["55 taps were logged."]
  })
}

test "on a small phone, a long notice doesn't cover the button" {
  set_time_limit(3m)
  play(() => {
    shoot = beach()
    shoot.rename_ann("W".repeat(100))
    bo = shoot.bo.open_tab("/")
    bo.resize(360, 660)
    bo.set_network(:offline)
    tap_button(bo)
    wait(3s)
    bo.click("Call a break")
    shoot.ann.send(shoot.tap(1))
    bo.set_network(:ok)
    wait(3s)
    expect not bo.bounding_box(css(".toast")).overlaps(bo.bounding_box(css(".shutter")))
    expect not bo.overflows_horizontally(css("html, .toast"))
    bo.click("OK")
    expect told(bo).is_empty()
  })
}

test "a page that's opened with taps waiting is drawn, even if they get no answer" {
  set_time_limit(3m)
  play(() => {
    day = signal_lost()
    day.tap_at(4m + 20s)
    day.ann.set_network(:lost_reply(test_server.every_time))
    day.ann.reload()
    wait(5s)
    expect button_text(day.ann) == "Log frame 7 1 tap is waiting"
  })
}

test "the button doesn't go back when another tab is the first to get its taps through" {
  set_time_limit(3m)
  play(() => {
    day = five_frames()
    _ = day.shoot.ann.open_tab("/account")
    day.ann.set_network(:offline)
    day.tap_at(4m + 10s)
    day.at(4m + 20s)
    always(
      () => button_text(day.ann).starts_with("Log frame 7 "),
      () => {
        day.ann.set_network(:late_reply(6s))
        wait(10s)
      },
    )

    expect day.news() == ["kept 6 Ann 9:04:10 10s late"]
  })
}

// ## A generated signal

// Each turn is ten seconds long, and begins with a tap.
data Turn { trouble: Trouble, calls_break: Bool, reloads: Bool }

type Turns = List<Turn> where it.size <= 4

test "whatever the signal does, each tap makes one frame, and the pace is the one that they shot at" (
  turns: Turns,
  has_second_tab: Bool,
) {
  set_time_limit(5m)
  play(() => {
    shoot = beach()
    if has_second_tab { _ = shoot.ann.open_tab("/account") }
    (ann, began) = (shoot.ann.open_tab("/"), Clock.now())
    var expected = List<Text>()
    for done, turn in turns {
      wait(max(began + 10s * done - Clock.now(), 0s))
      ann.set_network(turn.trouble.network(), optional: true)
      if turn.trouble is :crash { kill() }
      expect button_text(ann).starts_with("Log frame {done + 1} ")
      tap_button(ann)
      expected.push("kept {done + 1} Ann")
      if turn.reloads and turn.trouble is not :offline | :crash { ann.reload() }
      wait(3s)
      if turn.calls_break {
        ann.click("Call a break")
        expected.push("pause {done + 1} Ann")
      }

      if turn.trouble is :crash { start([]) }
    }

    ann.set_network(:ok)
    expect becomes_true(45s, () => not button_text(ann).contains("waiting"))
    wait(8s)
    expect shoot.log() == expected and told(ann).is_empty()
    expect button_text(ann).starts_with("Log frame {turns.size + 1} ")

    for line in shoot.lines().filter(it => it.status is :kept) {
      delay = line.at - (began + 10s * (line.number - 1))
      expect -1s < delay < 2s
      expect (line.took is none) == (line.number == 1 or turns[line.number - 2].calls_break)
    }
  })
}

// ## The log

test "the log shows kept presses as waiting, and then every screen shows them as sent late" {
  set_time_limit(3m)
  play(() => {
    day = ann_keeps_three()
    day.at(7m + 30s)
    day.ann.click("Call a break")
    bo = day.shoot.bo.open_tab("/")
    expect log_texts(day.ann)[..5] == [
      "Your break waiting", "Frame 8 waiting", "Frame 7 waiting", "Frame 6 waiting", "Frame 5 Ann",
    ]
    times: List<Text> = ["9:07 AM", "9:07 AM", "9:06 AM", "9:05 AM", "9:04 AM"]
    expect day.ann.texts(css(".log time"))[..5] == times and log_texts(bo).size == 5

    day.signal_returns(8m)
    for tab in [day.ann, bo] {
      expect log_texts(tab)[..5] == [
        "Ann called a break sent late",
        "Frame 8 Ann sent late",
        "Frame 7 Ann sent late",
        "Frame 6 Ann sent late",
        "Frame 5 Ann",
      ]
      expect tab.texts(css(".log time"))[..5] == times
      expect tab.texts(css(".log .took")) == List.filled(7, Text("60 s"))
    }
  })
}
