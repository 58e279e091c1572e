import test_tabs { BrowserTab, css, wait }
import server/scenarios { kill, start }
import /src/helpers { beach, forgotten_break, heron }
import /src/main { play }
import ./page_helpers { Day, button_text, figures, tap_button, told, verdict }

with scenarios, test_tabs

// Frame 6 was logged at 9:20, and Ann has her screen open.
fn after_the_wait() -> Day {
  shoot = forgotten_break()
  Day(shoot, Clock.now() - 20m)
}

fn choose(tab: BrowserTab, number: Int) { tab.click("That was a break before frame {number}") }

fn agree(tab: BrowserTab) {
  tab.click("It was a break")
  wait(1s)
}

fn mark(tab: BrowserTab, number: Int) {
  choose(tab, number)
  agree(tab)
}

// The numbers of the frames that offer the choice.
fn offered(tab: BrowserTab) -> List<Int> {
  tab.texts(css(".log li"))
    .filter(line => line.ends_with("That was a break"))
    .filter_map(line => (try line.cut_text("Frame ").1).cut(' ').0.to_int())
}

fn marks(tab: BrowserTab) -> List<Text> { tab.texts(css(".wait small")) }

fn has_pace(tab: BrowserTab, pace: Str) -> Bool { verdict(tab)[1].contains(" {pace} a frame") }

const by_bo: List<Text> = ["after a break, marked by Bo"]

test "Bo cancels and then agrees, and every screen's forecast follows, even after a restart" {
  set_time_limit(3m)
  play(() => {
    day = after_the_wait()
    (bo, director) = (day.shoot.bo.open_tab("/"), day.shoot.director.open_tab("/"))
    day.at(20m + 20s)
    choose(bo, 6)
    expect bo.has_text(css("dialog"), "Frame 6 took 16 min 0 s")
    expect bo.has_text(css("dialog"), "This can't be undone.")
    bo.click("Cancel")
    wait(1s)
    for tab in [day.ann, bo, director] {
      expect verdict(tab)[0] == "Make the action 1 s shorter"
      expect verdict(tab)[1].starts_with("That's 12 frames. At 4 min 0 s a frame")
      expect offered(tab) == [6] and marks(tab).is_empty()
    }

    mark(bo, 6)
    for is_restarted in [false, true] {
      if is_restarted {
        kill()
        start([])
      }

      for tab in [day.ann, bo, director] {
        if is_restarted { tab.reload() }
        expect verdict(tab)[0] == "You'll finish in daylight" and has_pace(tab, "60 s")
        expect figures(tab)[1..]
          == ["Frames to go 18 of 24", "Likely finish 9:38 AM light until 9:45 AM"]
        expect tab.texts(css(".log li"))[0].ends_with("Frame 6 Ann 9:20 AM {by_bo[0]}")
        expect offered(tab).is_empty() and told(tab).is_empty()
      }
    }
  })
}

test "marking an older frame leaves the later ones their times, and holds nobody's button" {
  set_time_limit(3m)
  play(() => {
    day = after_the_wait()
    bo = day.shoot.bo.open_tab("/")
    day.tap_at(21m)
    day.tap_at(22m + 30s)
    day.at(23m)
    always(
      () => [day.ann, bo].all(tab => button_text(tab) == "Log frame 9 Tap once it's taken"),
      () => mark(bo, 6),
    )
    expect has_pace(day.ann, "65 s")
    day.tap_at(23m + 2s)
    expect day.news() == [
      "kept 6 Ann 9:20:00",
      "kept 7 Ann 9:21:00 60s",
      "kept 8 Ann 9:22:30 90s",
      "kept 9 Ann 9:23:02 32s",
    ]
  })
}

test "only a frame that took two minutes or more is offered, and only while its shot is on set" {
  set_time_limit(3m)
  play(() => {
    day = after_the_wait()
    day.tap_at(21m + 58s)
    day.tap_at(24m)
    expect offered(day.ann) == [8, 6]
    day.shoot.director.send(day.shoot.rewind_to(7))
    wait(1s)
    expect offered(day.ann) == [8, 6]

    _ = day.shoot.next_shot()
    day.ann.visit("/shots/{day.shoot.id}")
    expect day.ann.count(css(".log li")) == 9 and offered(day.ann).is_empty()
  })
}

test "two people have the question open, and the second to agree sees no error" {
  set_time_limit(3m)
  play(() => {
    day = after_the_wait()
    bo = day.shoot.bo.open_tab("/")
    for tab in [day.ann, bo] { choose(tab, 6) }
    for tab in [day.ann, bo] { agree(tab) }
    for tab in [day.ann, bo] {
      expect marks(tab) == ["after a break, marked by Ann"]
      expect told(tab).is_empty() and tab.count(css("dialog")) == 0
    }
  })
}

test "if the director changes shots while the question is open, whoever agrees is told why not" {
  set_time_limit(3m)
  play(() => {
    day = after_the_wait()
    bo = day.shoot.bo.open_tab("/shots/{day.shoot.id}")
    for tab in [day.ann, bo] { choose(tab, 6) }
    _ = day.shoot.next_shot()
    wait(3s)
    for tab in [day.ann, bo] {
      agree(tab)
      expect told(tab) == ["Nothing was marked, because “Heron” is no longer on set."]
    }

    expect day.news() == ["kept 6 Ann 9:20:00 960s"]
  })
}

test "a frame that's abandoned while the question is open is still marked" {
  set_time_limit(3m)
  play(() => {
    day = after_the_wait()
    bo = day.shoot.bo.open_tab("/")
    day.at(20m + 10s)
    choose(bo, 6)
    day.at(20m + 20s)
    day.shoot.director.send(day.shoot.rewind_to(5))
    day.at(20m + 30s)
    agree(bo)
    expect told(bo).is_empty() and marks(bo) == by_bo and has_pace(bo, "60 s")
    expect bo.texts(css(".log del")) == ["Frame 6 Ann"]
    expect figures(bo)[1..]
      == ["Frames to go 19 of 24", "Likely finish 9:39 AM light until 9:45 AM"]
  })
}

test "a break that has been called goes on through a mark" {
  set_time_limit(3m)
  play(() => {
    day = after_the_wait()
    day.at(20m + 20s)
    day.shoot.call_break(:director)
    day.at(21m)
    mark(day.shoot.bo.open_tab("/"), 6)
    expect verdict(day.ann)[1].contains("Starting now, at 60 s a frame")
    expect button_text(day.ann) == "Log frame 7 On a break until this frame"
    day.tap_at(30m)
    expect day.news() == ["kept 6 Ann 9:20:00", "pause 6 Director 9:20:20", "kept 7 Ann 9:30:00"]
    expect offered(day.ann).is_empty() and marks(day.ann) == by_bo
  })
}

test "a phone with no signal carries on from a mark, and its taps are logged if it missed one" {
  set_time_limit(3m)
  has_heard = each(true, false)
  play(() => {
    day = after_the_wait()
    bo = day.shoot.bo.open_tab("/")
    day.at(20m + 10s)
    if not has_heard { day.ann.set_network(:offline) }
    day.at(20m + 20s)
    mark(bo, 6)
    day.at(20m + 40s)
    day.ann.set_network(:offline)
    for time in [21m, 22m] { day.tap_at(time) }
    expected: List<Text> = ["Frames to go 16 of 24", "Likely finish 9:38 AM light until 9:45 AM"]
    if has_heard {
      expect has_pace(day.ann, "60 s") and figures(day.ann)[1..] == expected
    }

    day.signal_returns(22m + 30s)
    for tab in [day.ann, bo] {
      expect has_pace(tab, "60 s") and figures(tab)[1..] == expected
    }

    expect day.news()[1..] == ["kept 7 Ann 9:21:00 60s late", "kept 8 Ann 9:22:00 60s late"]
  })
}

test "an older frame takes the place of a marked one among the last 20" {
  set_time_limit(3m)
  play(() => {
    shoot = beach(heron(target: 100))
    for index, pause in [0s, 80s] + List.filled(19, 60s) + [10m] {
      wait(pause)
      shoot.tap(:ann, index + 1)
    }

    bo = shoot.bo.open_tab("/")
    expect has_pace(bo, "87 s")
    mark(bo, 22)
    expect has_pace(bo, "61 s")
  })
}

test "if the only time is marked, there's no forecast until the next frame" {
  set_time_limit(3m)
  play(() => {
    shoot = beach()
    day = Day(shoot, Clock.now())
    for time in [0s, 10m] { day.tap_at(time) }
    mark(day.ann, 2)
    expect figures(day.ann)[2] == "Likely finish – light until 10:00 AM"
    expect verdict(day.ann)[1].starts_with("Log two frames in a row")
    day.tap_at(10m + 45s)
    expect has_pace(day.ann, "45 s")
  })
}

test "a mark that's slow to arrive doesn't hold up its own phone's tap" {
  set_time_limit(3m)
  play(() => {
    day = after_the_wait()
    day.at(20m + 59s)
    day.ann.set_network(:late_request(10s), only: "/_calls/shooting/mark_break")
    mark(day.ann, 6)
    tap_button(day.ann)
    expect button_text(day.ann) == "Log frame 8 Tap once it's taken"
    expect day.news() == ["kept 6 Ann 9:20:00 960s", "kept 7 Ann 9:21:00 60s"]
    wait(10s)
    expect has_pace(day.ann, "60 s")
  })
}

test "with no signal nothing is marked, the person is told so, and their taps are kept as ever" {
  set_time_limit(3m)
  play(() => {
    day = after_the_wait()
    day.at(20m + 50s)
    day.ann.set_network(:offline)
    mark(day.ann, 6)
    expect marks(day.ann) == ["waiting"]
    day.tap_at(21m)
    day.signal_returns(21m + 40s)
    expect told(day.ann) == [
      "1 tap was logged.",
      "Frame 6 wasn't marked as after a break, because that needs a signal.",
    ]
    expect day.news() == ["kept 6 Ann 9:20:00 960s", "kept 7 Ann 9:21:00 60s late"]
    expect offered(day.ann) == [6]
  })
}

test "a mark whose reply is lost is made once, with no error" {
  set_time_limit(3m)
  play(() => {
    day = after_the_wait()
    day.ann.set_network(:lost_reply(1), only: "/_calls/shooting/mark_break")
    mark(day.ann, 6)
    wait(10s)
    expect marks(day.ann) == ["after a break, marked by Ann"] and told(day.ann).is_empty()
  })
}

test "a double press on agreeing doesn't reach the big button behind it" {
  set_time_limit(3m)
  gap = each(0s, 250ms)
  play(() => {
    day = after_the_wait()
    day.ann.resize(390, 940)
    choose(day.ann, 6)
    (over, under) = (day.ann.bounding_box("It was a break"), day.ann.bounding_box(css(".shutter")))
    expect under.y < over.y and over.y + over.height < under.y + under.height
    day.ann.click("It was a break")
    wait(gap)
    day.ann.pointer_down()
    day.ann.pointer_up()
    wait(1s)
    expect day.news() == ["kept 6 Ann 9:20:00"]
    tap_button(day.ann)
    expect day.news().size == 2
  })
}
