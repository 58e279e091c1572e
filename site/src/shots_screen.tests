import test_tabs { css, wait }
import server/scenarios
import /src/helpers { beach, heron }
import /src/main { play }
import ./page_helpers { tap_button, verdict }

with scenarios, test_tabs

test "the list says how far each shot got, without its abandoned frames" {
  set_time_limit(2m)
  play(() => {
    first = beach(heron(target: 3))
    first.take_frames(3)
    second = first.next_shot()
    second.take_frames(2)
    second.director.send(second.rewind_to(1))
    tab = first.director.open_tab("/shots")
    tab.click("Load the sample shoot")
    tab.click("Load it")
    expect tab.address() == "/"
    tab.click("Shots")
    expect tab.texts(css("tbody tr", showing: "2027")) == [
      "The driftwood heron takes flight On set 12.5 s of 20 s 150 of 240 Mar 1, 2027, 9:48 AM",
      "Crab Set aside 0.08 s of 2 s 1 of 24 Mar 1, 2027, 10:02 AM",
      "Heron Finished 0.25 s of 0.25 s 3 of 3 Mar 1, 2027, 10:00 AM",
    ]
  })
}

test "a shot that's put back on set carries on at its old pace" {
  set_time_limit(2m)
  play(() => {
    shoot = beach()
    shoot.take_frames(2)
    _ = shoot.next_shot()
    wait(20m)
    (director, bo) = (shoot.director.open_tab("/shots"), shoot.bo.open_tab("/shots"))
    director.click("Heron")
    bo.click("Heron")
    expect bo.count(css(".shutter")) == 0 and not bo.is_visible("Put it back on set")
    expect not director.is_visible("Rewind to frame 1")
    director.click("Put it back on set")
    wait(1s)
    tap_button(bo)
    expect director.address() == "/" and verdict(bo)[1].starts_with("At 60 s a frame")
    expect shoot.log()[2..] == ["pause 2 Director", "kept 3 Bo"]
  })
}
