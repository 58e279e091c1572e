import test_tabs { css, wait }
import server/scenarios
import /src/main { play }
import ./page_helpers { button_text, five_frames, tap_button }

with scenarios, test_tabs

test "“On set” follows the director to the next shot, and a shot's own address stays with it" {
  set_time_limit(3m)
  play(() => {
    day = five_frames()
    bo = day.shoot.bo.open_tab("/shots/{day.shoot.id}")
    day.at(5m)
    tap_button(bo)
    expect day.news() == ["kept 6 Bo 9:05:00 60s"]
    day.at(6m)
    _ = day.shoot.next_shot()
    wait(3s)
    expect day.ann.texts(css("h1")) == ["Crab"]
    expect button_text(day.ann) == "Log frame 1 Tap once it's taken"
    expect bo.texts(css("h1")) == ["Heron"] and bo.count(css(".shutter")) == 0
    expect bo.is_visible("This shot isn't on set, so no frames can be logged for it.")
  })
}
