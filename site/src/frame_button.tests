import test_tabs { becomes_true, css, wait }
import server/scenarios { kill, start }
import /src/helpers { beach }
import /src/main { play }
import ./page_helpers { button_text, five_frames, log_texts, tap_button, warning_for_tap }

with scenarios, test_tabs

test "two people take turns, and each sees who took what, when, and in how long" {
  play(() => {
    shoot = beach()
    (ann, bo) = (shoot.ann.open_tab("/"), shoot.bo.open_tab("/"))
    expect button_text(ann) == "Log frame 1 Tap once it's taken"
    tap_button(ann)
    wait(70s)
    tap_button(bo)
    wait(6s)
    for tab in [ann, bo] {
      expect log_texts(tab) == ["Frame 2 Bo", "Frame 1 Ann"]
      expect tab.texts(css(".log .took, .log time")) == ["70 s", "9:01 AM", "9:00 AM"]
      expect button_text(tab) == "Log frame 3 Tap once it's taken"
    }
  })
}

test "a tap that's overtaken on its way is told who got there first" {
  play(() => {
    shoot = beach()
    (ann, bo) = (shoot.ann.open_tab("/"), shoot.bo.open_tab("/"))
    bo.set_network(:late_request(1s))
    tap_button(bo)
    tap_button(ann)
    expect becomes_true(3s, () => bo.is_visible("Ann got there first, so frame 1 is logged once."))
    expect log_texts(bo) == ["Frame 1 Ann"]
  })
}

test "an open phone carries on after a restart, and follows the director to the next shot" {
  play(() => {
    shoot = beach()
    tab = shoot.bo.open_tab("/")
    kill()
    start([])
    shoot.tap(:ann, 1)
    expect becomes_true(30s, () => log_texts(tab) == ["Frame 1 Ann"])
    _ = shoot.next_shot()
    expect becomes_true(3s, () => button_text(tab) == "Log frame 1 Tap once it's taken")
  })
}

test "a break ends with the next frame, which has no time" {
  play(() => {
    tab = beach().ann.open_tab("/")
    tap_button(tab)
    wait(5s)
    tab.click("Call a break")
    expect button_text(tab) == "Log frame 2 On a break until this frame"
    wait(5m)
    tap_button(tab)
    expect log_texts(tab) == ["Frame 2 Ann", "Ann called a break", "Frame 1 Ann"]
    expect tab.count(css(".took")) == 0
  })
}

test "someone's own frames don't hold their button" {
  play(() => {
    day = five_frames()
    day.at(5m)
    for _ in 6..=8 {
      expect warning_for_tap(day.ann) is none
      wait(1s)
    }

    expect day.shoot.log()[5..] == ["kept 6 Ann", "kept 7 Ann", "kept 8 Ann"]
  })
}
