import test_tabs { BrowserTab, css, wait }
import server/scenarios { move_clock }
import /share/press { Button }
import /src/helpers { beach, heron }
import /src/main { play }
import /src/plan { Plan }
import ./page_helpers {
  Day, Trouble, button_text, figures, five_frames, log_texts, tap_button, told, verdict,
}

with scenarios, test_tabs

test "the director picks the last good frame in the log, and every phone's count returns there" {
  play(() => {
    shoot = beach()
    shoot.take_frames(6)
    wait(5s)
    (director, bo) = (shoot.director.open_tab("/"), shoot.bo.open_tab("/"))
    expect not bo.is_visible("Rewind") and not bo.is_visible("Rewind to frame 3")
    director.click("Rewind to frame 3")
    expect director.has_text(css("output"), "Frames 4 to 6 will be struck through, which is 0.25 s")
    director.click("Rewind to here")
    wait(3s)
    expect figures(bo)[..2] == ["Film made 0.25 s of 2 s", "Frames to go 21 of 24"]
    expect button_text(bo).starts_with("Log frame 4")
    expect log_texts(bo)[0] == "Director rewound to frame 3"
    expect bo.texts(css(".log del")) == ["Frame 6 Ann", "Frame 5 Ann", "Frame 4 Ann"]
    expect director.count(css(".log button")) == 2
  })
}

test "the director is corrected on a frame that isn't there, and can start over" {
  play(() => {
    shoot = beach()
    shoot.take_frames(2)
    wait(5s)
    tab = shoot.director.open_tab("/")
    tab.click("Rewind")
    expect tab.has_text(css("output"), "Frame 2 will be struck through, which is 0.08 s")
    tab.type("Last good frame", "7")
    tab.click("Rewind to here")
    expect tab.is_visible("Choose a frame from 0 to 1.")
    wait(1s)
    for _ in 0..3 { tab.click("One frame earlier") }
    tab.click("Rewind to here")
    expect button_text(tab) == "Log frame 1 Rewound to the start" and tab.is_disabled("Rewind")
  })
}

test "the steppers bring any number that's typed back to a frame that's there" {
  play(() => {
    shoot = beach()
    shoot.take_frames(3)
    tab = shoot.director.open_tab("/")
    tab.click("Rewind")
    tab.type("Last good frame", "{Int.max_value()}")
    tab.click("One frame later")
    expect tab.value("Last good frame") == "2"
    tab.type("Last good frame", "{Int.min_value()}")
    tab.click("One frame earlier")
    expect tab.value("Last good frame") == "0"
  })
}

test "an open dialog takes in new frames, but is refused after another rewind" {
  play(() => {
    shoot = beach()
    shoot.take_frames(2)
    tab = shoot.director.open_tab("/")
    tab.click("Rewind")
    wait(5s)
    shoot.tap(:bo, 3)
    wait(1s)
    expect tab.has_text(css("output"), "Frames 2 to 3")
    shoot.director.send(shoot.rewind_to(2))
    wait(1s)
    tab.click("Rewind to here")
    expect tab.has_text(css("dialog"), "The shot has been rewound since you chose that frame.")
    expect shoot.log()[1] == "kept 2 Ann"
  })
}

test "the film that a rewind would cost is at the shot's own frame rate" {
  play(() => {
    shoot = beach(Plan { ..heron(), frame_rate: 25 })
    shoot.take_frames(2)
    tab = shoot.director.open_tab("/")
    tab.click("Rewind")
    expect tab.has_text(css("output"), "Frame 2 will be struck through, which is 0.04 s")
  })
}

// ## Behind the director's own presses

fn confirm_rewind(tab: BrowserTab, last_good: Int) {
  tab.click("Rewind")
  tab.type("Last good frame", "{last_good}")
  tab.click("Rewind to here")
}

// The director's signal goes at 9:04:10. They tap once a minute, and confirm a rewind at 9:15.
fn rewind_after_ten_taps(last_good: Int) -> (Day, BrowserTab) {
  day = five_frames(target: 40, light: 1h)
  day.ann.close()
  director = day.shoot.director.open_tab("/")
  day.at(4m + 10s)
  director.set_network(:offline)
  for minute in 5..=14 {
    day.at(1m * minute)
    tap_button(director)
  }

  day.at(15m)
  confirm_rewind(director, last_good)
  (day, director)
}

// How the log has those taps, if those up to `last_good` are in the film.
fn ten_taps(last_good: Int) -> List<Text> {
  List.filled_by(10, done => {
    status = if done + 6 <= last_good { "kept" } else { "abandoned" }
    "{status} {done + 6} Director 9:{(done + 5).zero_pad(2)}:00 60s late"
  })
}

const not_made = "The rewind wasn't made"

test "a rewind follows the director's kept taps, which are struck through and keep their times" {
  set_time_limit(5m)
  play(() => {
    last_good = each(4, 12)
    (day, director) = rewind_after_ten_taps(last_good)
    day.at(15m + 5s)
    director.set_network(:ok)
    wait(3s)
    expect day.news()[..day.news().size - 1] == ten_taps(last_good)
    expect day.shoot.log().last() == "rewind {last_good} Director"
    expect director.count(css("dialog")) == 0 and told(director) == ["10 taps were logged."]
    expect button_text(director).starts_with("Log frame {last_good + 1} Rewound.")
    if last_good == 4 {
      expect day.shoot.log()[4] == "abandoned 5 Ann"
      day.at(16m)
      tap_button(director)
      expect verdict(director)[1] == "At 64 s a frame, you'll have 6 min to spare."
    }
  })
}

test "a rewind whose taps aren't answered in 30 seconds is never made, and the director is told" {
  set_time_limit(5m)
  play(() => {
    (day, director) = rewind_after_ten_taps(4)
    day.at(15m + 29s)
    expect not director.has_text(css("body"), not_made)
    day.at(15m + 31s)
    expect director.has_text(css("dialog"), not_made)
    day.at(17m)
    director.set_network(:ok)
    wait(1m)
    expect day.news() == ten_taps(15)
  })
}

test "Cancel works at once while a rewind waits, and the taps are still logged" {
  set_time_limit(5m)
  play(() => {
    (day, director) = rewind_after_ten_taps(4)
    day.at(15m + 3s)
    director.click("Cancel")
    expect director.count(css("dialog")) == 0
    expect button_text(director) == "Log frame 16 10 taps are waiting"
    day.at(15m + 5s)
    director.set_network(:ok)
    wait(3s)
    expect told(director) == ["10 taps were logged."]
    wait(1m)
    expect day.news() == ten_taps(15) and told(director).is_empty()
  })
}

test "a reload drops a rewind that's waiting, and the taps are still logged" {
  set_time_limit(3m)
  play(() => {
    day = five_frames()
    director = day.shoot.director.open_tab("/")
    day.at(4m + 10s)
    director.set_network(:offline)
    for time in [5m, 6m] {
      day.at(time)
      tap_button(director)
    }

    day.at(6m + 30s)
    confirm_rewind(director, 3)
    day.at(6m + 35s)
    director.reload()  // With no signal, there's no page.
    day.at(6m + 40s)
    director.set_network(:ok)
    director.visit("/")
    wait(1m)
    expect day.news() == ["kept 6 Director 9:05:00 60s late", "kept 7 Director 9:06:00 60s late"]
    expect button_text(director) == "Log frame 8 Tap once it's taken"
  })
}

test "a rewind that has waited has the usual rules, and one that was given up can be tried again" {
  set_time_limit(3m)
  play(() => {
    shoot = beach()
    shoot.take_frames(3)
    wait(5s)
    tab = shoot.director.open_tab("/")
    tab.set_network(:offline)
    tap_button(tab)
    wait(3s)
    confirm_rewind(tab, 1)
    wait(31s)
    tab.click("Rewind to here")
    expect tab.has_text(css("dialog"), "Waiting for this phone's taps")
    expect tab.is_disabled("One frame earlier") and not tab.has_text(css("dialog"), not_made)
    is_overtaken = each(false, true)
    if is_overtaken { shoot.director.send(shoot.rewind_to(2)) }
    tab.set_network(:ok)
    wait(3s)
    expect tab.has_text(css("body"), "The shot has been rewound since you chose") == is_overtaken
    expect shoot.log().last() == "rewind {if is_overtaken { 2 } else { 1 }} Director"
  })
}

type NoAnswer = Trouble where it is :offline | :lost_requests | :lost_replies
type Pressed = List<Button> where 1 <= it.size <= 3
type Seconds = Int where 0 <= it <= 15

// What happens between confirming and the signal's return.
type Meanwhile = nothing | long_outage | phone_sleeps | cancel | escape | new_shot

test "a rewind comes after all that its phone pressed before, or is given up and never made" (
  pressed: Pressed,
  trouble: NoAnswer,
  is_another_tab: Bool,
  is_hurried: Bool,
  meanwhile: Meanwhile,
  outage: Seconds,
) {
  set_time_limit(5m)
  play(() => {
    shoot = beach()
    shoot.take_frames(1)
    wait(5s)
    tab = shoot.director.open_tab("/")
    pressing = if is_another_tab { shoot.director.open_tab("/") } else { tab }
    tab.set_network(trouble.network())

    var expected: List<Text> = ["abandoned 1 Ann"], count = 1
    for button in pressed {
      wait(3s)
      if button is :frame {
        tap_button(pressing)
        count += 1
        expected.push("abandoned {count} Director")
      } else if not pressing.is_disabled("Call a break") {
        pressing.click("Call a break")
        expected.push("pause {count} Director")
      }
    }

    if not is_hurried { wait(3s) }
    confirm_rewind(tab, 0)
    match meanwhile {
      :nothing => {}
      :long_outage => wait(31s)
      :phone_sleeps => move_clock(1m)  // Its timers stand still.
      :cancel => tab.click("Cancel")
      :escape => tab.press("escape")
      :new_shot => _ = shoot.next_shot()
    }

    wait(1s * outage)
    tab.set_network(:ok)
    wait(45s)
    if meanwhile is :nothing {
      expect shoot.log() == expected + [Text("rewind 0 Director")]
    } else if meanwhile is :new_shot {
      expect not shoot.log().any(line => line.starts_with("rewind"))
    } else {
      expect shoot.log() == expected.map(line => line.replace("abandoned", "kept"))
    }

    is_told = tab.has_text(css("body"), not_made)
    expect is_told == (meanwhile is :long_outage | :phone_sleeps | :new_shot)
  })
}
