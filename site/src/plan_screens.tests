import test_tabs { css, wait }
import server/scenarios
import /src/account { signed_in }
import /src/helpers { beach, heron }
import /src/main { play }
import ./page_helpers { figures, verdict }

with scenarios, test_tabs

test "the director starts a shot, and is corrected on a bad target and a time that has passed" {
  play(() => {
    tab = signed_in("director").open_tab("/")
    tab.click("Start a shot")
    tab.type("Shot", "Crab")
    tab.type("Frames in the shot", "0")
    tab.type("The light goes at", "2027-03-01T08:00")
    tab.click("Start the shot")
    expect tab.is_visible("Choose from 1 to 10,000 frames.")
    tab.type("Frames in the shot", "90")
    expect tab.is_visible("That makes 7.5 s of film.")
    tab.click("Start the shot")
    expect tab.is_visible("That time has already passed.")
    tab.type("The light goes at", "2027-03-01T17:40")
    tab.click("Start the shot")
    expect figures(tab)
      == ["Film made 0 s of 7.5 s", "Frames to go 90 of 90", "Likely finish – light until 5:40 PM"]
  })
}

test "a change of plan reaches the crew, who aren't offered one" {
  play(() => {
    shoot = beach()
    shoot.take_frames(3)
    (director, bo) = (shoot.director.open_tab("/"), shoot.bo.open_tab("/"))
    director.click("Change the plan")
    director.type("Frames in the shot", "30")
    director.type("Frames a second", "10")
    director.type("The light goes at", "2027-03-01T11:15")
    director.click("Save")
    wait(3s)
    expect director.address() == "/" and not bo.is_visible("Change the plan")
    expect figures(bo) == [
      "Film made 0.3 s of 3 s",
      "Frames to go 27 of 30",
      "Likely finish 9:29 AM light until 11:15 AM",
    ]
  })
}

test "a cutoff with a mistyped year can't pass for this evening's" {
  play(() => {
    shoot = beach()
    shoot.take_frames(3)
    tab = shoot.director.open_tab("/")
    tab.click("Change the plan")
    tab.type("The light goes at", "2207-03-01T17:40")
    tab.click("Save")
    expect figures(tab)[2] == "Likely finish 9:23 AM light until Mar 1, 2207, 5:40 PM"
    expect tab.attribute(css(".dusk"), "x") == "324"
  })
}

test "the director takes the suggested cut, and the crew is back in time" {
  play(() => {
    shoot = beach(heron(light: 17m + 30s))
    shoot.take_frames(3)
    tab = shoot.director.open_tab("/")
    expect not shoot.bo.open_tab("/").is_visible("Shorten to 1.5 s")
    tab.click("Shorten to 1.5 s")
    tab.click("Shorten it")
    expect verdict(tab)[0] == "You'll finish in daylight"
    expect figures(tab)[1] == "Frames to go 15 of 18"
  })
}

test "the cut that's saved is the one that was asked about, however long the answer takes" {
  play(() => {
    shoot = beach(heron(light: 17m + 30s))
    shoot.take_frames(3)
    tab = shoot.director.open_tab("/")
    tab.click("Shorten to 1.5 s")
    wait(3m)
    tab.click("Shorten it")
    expect figures(tab)[1] == "Frames to go 15 of 18"
  })
}

test "at another frame rate the same cut is another length, and a sample is still marked as one" {
  play(() => {
    tab = signed_in("director").open_tab("/")
    tab.click("Load the sample shoot")
    expect verdict(tab)[0] == "Make the action 2.17 s shorter"
    tab.click("Change the plan")
    tab.type("Frames a second", "20")
    tab.click("Save")
    expect verdict(tab)[0] == "Make the action 1.3 s shorter" and tab.is_visible("Sample")
  })
}
