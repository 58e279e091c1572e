import test_tabs { BrowserTab, css, open_blank_tab, wait }
import server/scenarios
import /src/account { sign_in_by_form, signed_in }
import /src/helpers { beach, heron }
import /src/main { play }
import /src/people { crew_member }
import ./page_helpers { button_text, figures, log_texts, tap_button, verdict }

with scenarios, test_tabs

test "the crew wait for a shot, and it appears when the director loads the sample" {
  play(() => {
    tab = crew_member("Ann").open_tab("/")
    expect tab.is_visible("Nothing is on set yet") and not tab.is_visible("Load the sample shoot")
    signed_in("director").open_tab("/").click("Load the sample shoot")
    wait(3s)
    expect figures(tab)[..2] == ["Film made 12.5 s of 20 s", "Frames to go 90 of 240"]
  })
}

test "the example in README.md goes as it says" {
  play(() => {
    tab = signed_in("director").open_tab("/")
    tab.click("Load the sample shoot")
    wait(3s)
    expect button_text(tab).starts_with("Log frame 151 ")
    tap_button(tab)
    expect log_texts(tab)[0] == "Frame 151 Director"
    expect button_text(tab).starts_with("Log frame 152 ")
    expect figures(tab)[..2] == ["Film made 12.58 s of 20 s", "Frames to go 89 of 240"]
    expect verdict(tab)[0].starts_with("Make the action ")
  })
}

test "before any frames, the summary gives the light that's left and no finishing time" {
  set_time_limit(2m)
  play(() => {
    tab = beach(heron(light: 90m + 30s)).bo.open_tab("/")
    expect verdict(tab)[0] == "The light goes in 1 h 30 min"
    expect figures(tab)
      == ["Film made 0 s of 2 s", "Frames to go 24 of 24", "Likely finish – light until 10:30 AM"]
  })
}

test "a crew that's in time falls behind as they dawdle, and then loses the light" {
  play(() => {
    shoot = beach(heron(light: 26m + 30s))
    shoot.take_frames(3)
    tab = shoot.bo.open_tab("/")
    expect verdict(tab)
      == ["You'll finish in daylight", "At 60 s a frame, you'll have 3 min to spare."]
    expect figures(tab) == [
      "Film made 0.25 s of 2 s",
      "Frames to go 21 of 24",
      "Likely finish 9:23 AM light until 9:26 AM",
    ]
    expect tab.count(css(".summary.late")) == 0

    // At 9:12 there's time for 15 more frames, of the 21 that are needed.
    wait(10m)
    expect verdict(tab) == [
      "Make the action 0.5 s shorter",
      "That's 6 frames. At 60 s a frame, you'd finish 5 min after the light goes.",
    ]
    expect figures(tab)[2] == "Likely finish 9:32 AM light until 9:26 AM"
    expect tab.count(css(".summary.late")) == 1
    expect tab.attribute(css(".strip .made"), "style") == "width: 12%;"
    expect tab.attribute(css(".strip .cut"), "style") == "width: 25%;"

    wait(15m)
    expect verdict(tab)
      == ["The light has gone", "To end here, the action must be 1.75 s shorter. That's 21 frames."]
  })
}

test "abandoned frames add nothing to the film, but their time stays in the pace" {
  play(() => {
    shoot = beach()
    shoot.take_frames(3)
    wait(150s)
    shoot.tap(:bo, 4)
    shoot.director.send(shoot.rewind_to(3))
    tab = shoot.bo.open_tab("/")
    expect verdict(tab)[1].starts_with("At 90 s a frame")
    expect figures(tab) == [
      "Film made 0.25 s of 2 s",
      "Frames to go 21 of 24",
      "Likely finish 9:36 AM light until 10:00 AM",
    ]
  })
}

test "a crew that catches up on its taps after an outage is still told that it's behind" {
  play(() => {
    shoot = beach(heron(target: 100))
    shoot.take_frames(5)
    wait(25m)  // They take 25 more frames, with no signal.
    for number in 6..=30 { shoot.tap(:ann, number) }
    expect verdict(shoot.bo.open_tab("/")) == [
      "Make the action 3.33 s shorter",
      "That's 40 frames. At 60 s a frame, you'd finish 39 min after the light goes.",
    ]
  })
}

test "a finished shot says when it was finished, with the date once that day is over" {
  play(() => {
    shoot = beach(heron(target: 3))
    shoot.take_frames(4)
    tab = shoot.bo.open_tab("/")
    expect verdict(tab)[0] == "That's a wrap"
    expect figures(tab) == [
      "Film made 0.33 s of 0.25 s",
      "Frames to go 0 of 3",
      "Finished 9:02 AM light until 10:00 AM",
    ]
    wait(24h)
    expect figures(tab)[2] == "Finished Mar 1, 9:02 AM light until Mar 1, 10:00 AM"
  })
}

test "on a break, the summary is for starting again now" {
  play(() => {
    shoot = beach(heron(light: 1h + 30s))
    shoot.take_frames(3)
    tab = shoot.bo.open_tab("/")
    tab.click("Call a break")
    wait(5m)
    expect verdict(tab)[1] == "Starting now, at 60 s a frame, you'll have 32 min to spare."
  })
}

test "on a small phone, the summary and the whole button are in view together" {
  set_time_limit(2m)
  play(() => {
    tab = signed_in("director").open_tab("/")
    tab.resize(360, 660)
    tab.click("Load the sample shoot")
    button = tab.bounding_box(css(".shutter"))
    expect button.height > 170.0 and button.y + button.height <= tab.bounding_box(css("nav")).y
    expect not tab.overflows_horizontally(css("html, .summary"))
  })
}

test "times are in the phone's own time zone" {
  play(() => {
    shoot = beach()
    shoot.take_frames(3)
    tab = open_blank_tab()
    tab.set_time_zone("Asia/Tokyo")
    tab.visit("/")
    sign_in_by_form(tab, "bo", "a-password")
    expect figures(tab)[2] == "Likely finish 6:23 PM light until 7:00 PM"
    expect tab.texts(css(".log time")) == ["6:02 PM", "6:01 PM", "6:00 PM"]
  })
}
