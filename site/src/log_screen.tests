import test_tabs { css, wait }
import server/scenarios
import /src/helpers { beach, forgotten_break }
import /src/main { play }

with scenarios, test_tabs

test "the whole log and the frame sheet have every photo, and say which were abandoned" {
  play(() => {
    shoot = beach()
    shoot.take_frames(2)
    shoot.director.send(shoot.rewind_to(1))
    wait(7s)
    shoot.tap(:bo, 2, rewinds_seen: 1)
    tab = shoot.bo.open_tab("/")
    tab.click("Whole log")
    expect tab.texts(css("tbody tr")) == [
      "2 In the film Bo 9:01:07 AM 7 s",
      "1 Rewind Director 9:01:00 AM –",
      "2 Abandoned Ann 9:01:00 AM 60 s",
      "1 In the film Ann 9:00:00 AM –",
    ]
    expect tab.texts(css("tbody del")) == ["2"]

    tab.click("Frame sheet")
    rows = tab.downloads()[0].text().replace("\"", "").lines().map(row => Text(row.cut_last(',').0))
    expect rows[1..] == ["1,1,In the film,Ann", "2,2,Abandoned,Ann", "3,2,In the film,Bo"]
  })
}

test "the shot's screen has the last 20 lines, and the whole log has the rest" {
  play(() => {
    shoot = beach()
    for number in 1..=22 { shoot.tap(:ann, number) }
    tab = shoot.bo.open_tab("/")
    expect tab.texts(css(".log b")) == List.filled_by(20, back => Text("Frame {22 - back}"))
    tab.click("Whole log")
    expect tab.count(css("tbody tr")) == 22
  })
}

test "the whole log says which frames were sent late" {
  play(() => {
    shoot = beach()
    shoot.take_frames(1)
    wait(90s)
    shoot.ann_sends(shoot.kept(:frame, 2, 30s))
    expect shoot.bo.open_tab("/shots/{shoot.id}/log").texts(css("tbody tr"))
      == ["2 In the film Ann 9:01:00 AM sent late 60 s", "1 In the film Ann 9:00:00 AM –"]
  })
}

test "both logs say who marked a break, and the frame sheet is as it was" {
  play(() => {
    shoot = forgotten_break()
    tab = shoot.director.open_tab("/shots/{shoot.id}/log")
    tab.click("Frame sheet")
    shoot.bo.send(shoot.mark(5))
    wait(1s)
    expect tab.count(css("tbody tr")) == 6
    expect tab.texts(css("tbody tr"))[..2] == [
      "6 In the film Ann 9:20:00 AM after a break, marked by Bo",
      "5 In the film Ann 9:04:00 AM 60 s",
    ]
    tab.click("Frame sheet")
    expect tab.downloads()[1].text() == tab.downloads()[0].text()

    tab.click("On set")
    expect tab.texts(css(".log li"))[0].ends_with("Frame 6 Ann 9:20 AM after a break, marked by Bo")
  })
}
