import test_tabs { BrowserTab, css, wait }
import server/scenarios
import /src/helpers { beach, forgotten_break, heron }
import /src/main { play }
import /src/plan { Plan }
import ./frame_button { tap_button }

with scenarios, test_tabs

// A table scrolls inside its own frame, and the page around it mustn't.
fn fits(tab: BrowserTab) -> Bool {
  not tab.overflows_horizontally(css("html, main, dialog, .toast, .shutter, .log"))
}

test "the longest name and title fit a small phone, wherever they're shown" {
  set_time_limit(3m)
  play(() => {
    shoot = beach(Plan { ..heron(), title: "W".repeat(80) })
    shoot.rename_ann("W".repeat(100))
    tab = shoot.director.open_tab("/")
    tab.resize(360, 660)

    shoot.ann.send(shoot.tap(1))
    wait(2m)
    shoot.ann.send(shoot.tap(2))
    shoot.ann.send(shoot.mark(1))
    wait(1s)
    tap_button(tab)
    expect tab.has_text(css(".toast"), "got there first") and fits(tab)

    wait(10s)
    _ = shoot.next_shot()
    wait(1s)
    tap_button(tab)
    expect tab.has_text(css(".toast"), "no longer on set") and fits(tab)

    shot: Text = "/shots/{shoot.id}"
    screens: List<Text> = ["/shots", "/people", copy shot, "{shot}/log", "{shot}/plan"]
    for address in screens {
      tab.visit(address)
      expect fits(tab)
    }
  })
}

test "on a small phone, a mark squeezes no line, and pushes no column of the whole log away" {
  set_time_limit(3m)
  play(() => {
    shoot = forgotten_break()
    tab = shoot.director.open_tab("/")
    tab.resize(360, 660)
    offer = tab.bounding_box(css(".wait button"))
    line = tab.bounding_box(css(".what", text: "Frame 6 Ann"))
    plain = tab.bounding_box(css(".what", text: "Frame 5 Ann"))
    expect line.height == plain.height
    expect offer.height >= 44.0 and offer.y >= line.y + line.height and fits(tab)
    tab.click(css(".wait button"))
    expect fits(tab)
    tab.click("It was a break")
    wait(1s)
    expect tab.bounding_box(css(".what", text: "Frame 6 Ann")).height == plain.height and fits(tab)

    tab.click("Whole log")
    mark = tab.bounding_box(css(".mark"))
    expect mark.x + mark.width <= 360.0 and fits(tab)
  })
}
