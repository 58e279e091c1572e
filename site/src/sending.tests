import test_server
import test_tabs { becomes_true, css, wait }
import server/scenarios { kill, start }
import /src/helpers { beach }
import /src/main { play }
import ./page_helpers {
  Trouble, WrongClock, ann_keeps_three, anns_three, button_text, log_texts, signal_lost, tap_button,
  told,
}
import ./server_clock { PhoneClock }

with scenarios, test_tabs

test "with no signal a tap is kept, and it's logged when the signal is back" {
  play(() => {
    shoot = beach()
    tab = shoot.ann.open_tab("/")
    tab.set_network(:offline)
    tap_button(tab)
    wait(1m)
    expect button_text(tab) == "Log frame 2 1 tap is waiting" and shoot.log().is_empty()
    tab.set_network(:ok)
    wait(5s)
    tap_button(tab)
    expect shoot.log() == ["kept 1 Ann", "kept 2 Ann"]
  })
}

test "kept taps are sent by themselves, and become frames at the times that they were tapped" {
  set_time_limit(3m)
  play(() => {
    day = ann_keeps_three()
    expect button_text(day.ann) == "Log frame 9 3 taps are waiting" and day.news().is_empty()
    day.signal_returns(8m)
    expect day.news() == anns_three and told(day.ann) == ["3 taps were logged."]
    wait(5s)
    expect told(day.ann).is_empty()
    expect button_text(day.ann) == "Log frame 9 Tap once it's taken"
    day.tap_at(9m)
    expect day.news()[3..] == ["kept 9 Ann 9:09:00 120s"]
  })
}

test "the log shows kept presses as waiting, and then every screen shows them as sent late" {
  set_time_limit(3m)
  play(() => {
    day = ann_keeps_three()
    day.at(7m + 30s)
    day.ann.click("Call a break")
    bo = day.shoot.bo.open_tab("/")
    expect log_texts(day.ann)[..5] == [
      "Your break waiting", "Frame 8 waiting", "Frame 7 waiting", "Frame 6 waiting", "Frame 5 Ann",
    ]
    times: List<Text> = ["9:07 AM", "9:07 AM", "9:06 AM", "9:05 AM", "9:04 AM"]
    expect day.ann.texts(css(".log time"))[..5] == times and log_texts(bo).size == 5

    day.signal_returns(8m)
    for tab in [day.ann, bo] {
      expect log_texts(tab)[..5] == [
        "Ann called a break sent late",
        "Frame 8 Ann sent late",
        "Frame 7 Ann sent late",
        "Frame 6 Ann sent late",
        "Frame 5 Ann",
      ]
      expect tab.texts(css(".log time"))[..5] == times
      expect tab.texts(css(".log .took")) == List.filled(7, Text("60 s"))
    }
  })
}

test "a kept tap is never earlier than the frame before it" {
  set_time_limit(3m)
  play(() => {
    day = ann_keeps_three()
    day.at(7m + 30s)
    day.shoot.tap(:bo, 6)
    day.signal_returns(8m)
    expect day.news()
      == ["kept 6 Bo 9:07:30 210s", "kept 7 Ann 9:07:30 0s late", "kept 8 Ann 9:07:30 0s late"]
  })
}

test "a break goes on through taps from before it, whoever called it" {
  set_time_limit(3m)
  play(() => {
    day = ann_keeps_three()
    day.at(7m + 30s)
    is_anns = each(false, true)
    if is_anns { day.ann.click("Call a break") } else { day.shoot.call_break(:director) }
    expect day.ann.is_disabled("Call a break") == is_anns
    day.signal_returns(15m)
    pause = if is_anns { "pause 8 Ann 9:07:30 late" } else { "pause 8 Director 9:07:30" }
    expect day.news() == anns_three + [Text(pause)]
    expect button_text(day.ann) == "Log frame 9 On a break until this frame"
    expect day.ann.has_text(css(".verdict"), "Starting now, at 60 s a frame")
    day.tap_at(17m)
    expect day.news()[4..] == ["kept 9 Ann 9:17:00"]
  })
}

test "a phone whose clock is wrong gives the same times"
    with PhoneClock = WrongClock { by: each(-10m, 10m) } {
  set_time_limit(3m)
  play(() => {
    day = ann_keeps_three()
    key = day.ann.stored_keys(:unsent).first_where(it => it.starts_with("press/")) else never
    expect day.ann.stored(:unsent, key)?.contains("T09:0") == false
    day.signal_returns(8m)
    expect day.news() == anns_three
  })
}

test "more taps than one call takes are all logged, with one notice" {
  set_time_limit(3m)
  play(() => {
    day = signal_lost()
    for second in 1..=55 { day.tap_at(4m + 20s + 1s * second) }
    day.signal_returns(5m + 20s)
    expect day.news().size == 55 and day.news()[54] == "kept 60 Ann 9:05:15 1s late"
    expect told(day.ann) == ["55 taps were logged."]
  })
}

test "a page that's opened with taps waiting is drawn, even if they get no answer" {
  set_time_limit(3m)
  play(() => {
    day = signal_lost()
    day.tap_at(4m + 20s)
    day.ann.set_network(:lost_reply(test_server.every_time))
    day.ann.reload()
    wait(5s)
    expect button_text(day.ann) == "Log frame 7 1 tap is waiting"
  })
}

// ## A generated signal

// Each turn is ten seconds long, and begins with a tap.
data Turn { trouble: Trouble, calls_break: Bool, reloads: Bool }

type Turns = List<Turn> where it.size <= 4

test "whatever the signal does, each tap makes one frame, and the pace is the one that they shot at" (
  turns: Turns,
  has_second_tab: Bool,
) {
  set_time_limit(5m)
  play(() => {
    shoot = beach()
    if has_second_tab { _ = shoot.ann.open_tab("/account") }
    (ann, began) = (shoot.ann.open_tab("/"), Clock.now())
    var expected = List<Text>()
    for done, turn in turns {
      wait(max(began + 10s * done - Clock.now(), 0s))
      ann.set_network(turn.trouble.network(), optional: true)
      if turn.trouble is :crash { kill() }
      expect button_text(ann).starts_with("Log frame {done + 1} ")
      tap_button(ann)
      expected.push("kept {done + 1} Ann")
      if turn.reloads and turn.trouble is not :offline | :crash { ann.reload() }
      wait(3s)
      if turn.calls_break {
        ann.click("Call a break")
        expected.push("pause {done + 1} Ann")
      }

      if turn.trouble is :crash { start([]) }
    }

    ann.set_network(:ok)
    expect becomes_true(45s, () => not button_text(ann).contains("waiting"))
    wait(8s)
    expect shoot.log() == expected and told(ann).is_empty()
    expect button_text(ann).starts_with("Log frame {turns.size + 1} ")

    for line in shoot.lines().filter(it => it.status is :kept) {
      delay = line.at - (began + 10s * (line.number - 1))
      expect -1s < delay < 2s
      expect (line.took is none) == (line.number == 1 or turns[line.number - 2].calls_break)
    }
  })
}
