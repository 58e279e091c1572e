import test_tabs { css }
import time
import server/scenarios
import /src/helpers { beach, heron }
import /src/main { play }

// The plot is 352 wide for 66 minutes, and 130 high for 26 frames, and begins at (4, 152).
test "the chart draws the frames, a rewind, the forecast and dusk to scale"
    with scenarios, test_tabs {
  play(() => {
    shoot = beach(heron(target: 26))
    expect shoot.bo.open_tab("/").count(css("polyline")) == 0
    shoot.take_frames(3)
    shoot.director.send(shoot.rewind_to(2))
    tab = shoot.bo.open_tab("/")
    expect tab.attribute(css("polyline"), "points") == "4,147 9,142 14,137 14,142"
    ends = ["x1", "y1", "x2", "y2"].map(name => tab.attribute(css(".ahead"), name) else "")
    expect ends == ["14", "142", "142", "22"]
    expect tab.attribute(css(".dusk"), "x") == "324"
  })
}

type Days = Int where 1 <= it <= 2_900_000  // The form takes years up to 9999.

test "however far off the cutoff is, dusk is drawn to scale, and any other year is named" (
  days: Days,
) with scenarios, test_tabs {
  set_time_limit(2m)
  play(() => {
    plan = heron(light: 24h * days)
    shoot = beach(plan)
    shoot.take_frames(2)
    tab = shoot.bo.open_tab("/")
    expect tab.attribute(css(".dusk"), "x") == "324"
    year = time.date(plan.cutoff).year
    expect tab.has_text(css(".dusk-label"), ", {year}, ") == (year != 2027)
  })
}
