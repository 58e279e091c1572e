import test_tabs { css, wait }
import server/scenarios
import /src/helpers { beach, heron }
import /src/main { play }
import /src/plan { Plan }
import ./frame_button { button_text, log_texts }
import ./summary { figures }

with scenarios, test_tabs

test "the director picks the last good frame in the log, and every phone's count returns there" {
  play(() => {
    shoot = beach()
    shoot.take_frames(6)
    wait(5s)
    (director, bo) = (shoot.director.open_tab("/"), shoot.bo.open_tab("/"))
    expect not bo.is_visible("Rewind") and not bo.is_visible("Rewind to frame 3")
    director.click("Rewind to frame 3")
    expect director.has_text(css("output"), "Frames 4 to 6 will be struck through, which is 0.25 s")
    director.click("Rewind to here")
    wait(3s)
    expect figures(bo)[..2] == ["Film made 0.25 s of 2 s", "Frames to go 21 of 24"]
    expect button_text(bo).starts_with("Log frame 4")
    expect log_texts(bo)[0] == "Director rewound to frame 3"
    expect bo.texts(css(".log del")) == ["Frame 6 Ann", "Frame 5 Ann", "Frame 4 Ann"]
    expect director.count(css(".log button")) == 2
  })
}

test "the director is corrected on a frame that isn't there, and can start over" {
  play(() => {
    shoot = beach()
    shoot.take_frames(2)
    wait(5s)
    tab = shoot.director.open_tab("/")
    tab.click("Rewind")
    expect tab.has_text(css("output"), "Frame 2 will be struck through, which is 0.08 s")
    tab.type("Last good frame", "7")
    tab.click("Rewind to here")
    expect tab.is_visible("Choose a frame from 0 to 1.")
    wait(1s)
    for _ in 0..3 { tab.click("One frame earlier") }
    tab.click("Rewind to here")
    expect button_text(tab) == "Log frame 1 Rewound to the start" and tab.is_disabled("Rewind")
  })
}

test "the steppers bring any number that's typed back to a frame that's there" {
  play(() => {
    shoot = beach()
    shoot.take_frames(3)
    tab = shoot.director.open_tab("/")
    tab.click("Rewind")
    tab.type("Last good frame", "{Int.max_value()}")
    tab.click("One frame later")
    expect tab.value("Last good frame") == "2"
    tab.type("Last good frame", "{Int.min_value()}")
    tab.click("One frame earlier")
    expect tab.value("Last good frame") == "0"
  })
}

test "an open dialog takes in new frames, but is refused after another rewind" {
  play(() => {
    shoot = beach()
    shoot.take_frames(2)
    tab = shoot.director.open_tab("/")
    tab.click("Rewind")
    wait(5s)
    shoot.bo.send(shoot.tap(3))
    wait(1s)
    expect tab.has_text(css("output"), "Frames 2 to 3")
    shoot.director.send(shoot.rewind_to(2))
    wait(1s)
    tab.click("Rewind to here")
    expect tab.has_text(css("dialog"), "The shot has been rewound since you chose that frame.")
    expect shoot.log()[1] == "kept 2 Ann"
  })
}

test "the film that a rewind would cost is at the shot's own frame rate" {
  play(() => {
    shoot = beach(Plan { ..heron(), frame_rate: 25 })
    shoot.take_frames(2)
    tab = shoot.director.open_tab("/")
    tab.click("Rewind")
    expect tab.has_text(css("output"), "Frame 2 will be struck through, which is 0.04 s")
  })
}
