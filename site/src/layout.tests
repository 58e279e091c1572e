import test_server
import test_tabs { BoundingBox, BrowserTab, css, wait }
import server/scenarios
import /src/helpers { beach, forgotten_break, heron }
import /src/main { play }
import /src/plan { Plan }
import ./page_helpers { five_frames, tap_button }

with scenarios, test_tabs

// A table scrolls inside its own frame, and the page around it mustn't.
fn fits(tab: BrowserTab) -> Bool {
  not tab.overflows_horizontally(css("html, main, dialog, .toast, .shutter, .log"))
}

test "the longest name and title fit a small phone, wherever they're shown" {
  set_time_limit(3m)
  play(() => {
    shoot = beach(Plan { ..heron(), title: "W".repeat(80) })
    shoot.rename_ann("W".repeat(100))
    tab = shoot.director.open_tab("/")
    tab.resize(360, 660)

    shoot.tap(:ann, 1)
    wait(2m)
    shoot.tap(:ann, 2)
    shoot.ann.send(shoot.mark(1))
    wait(1s)
    tap_button(tab)
    expect tab.has_text(css(".toast"), "got there first") and fits(tab)

    wait(10s)
    _ = shoot.next_shot()
    wait(1s)
    tap_button(tab)
    expect tab.has_text(css(".toast"), "no longer on set") and fits(tab)

    shot: Text = "/shots/{shoot.id}"
    screens: List<Text> = ["/shots", "/people", copy shot, "{shot}/log", "{shot}/plan"]
    for address in screens {
      tab.visit(address)
      expect fits(tab)
    }
  })
}

test "on a small phone, a mark squeezes no line, and pushes no column of the whole log away" {
  set_time_limit(3m)
  play(() => {
    shoot = forgotten_break()
    tab = shoot.director.open_tab("/")
    tab.resize(360, 660)
    offer = tab.bounding_box(css(".wait button"))
    line = tab.bounding_box(css(".what", text: "Frame 6 Ann"))
    plain = tab.bounding_box(css(".what", text: "Frame 5 Ann"))
    expect line.height == plain.height
    expect offer.height >= 44.0 and offer.y >= line.y + line.height and fits(tab)
    tab.click(css(".wait button"))
    expect fits(tab)
    tab.click("It was a break")
    wait(1s)
    expect tab.bounding_box(css(".what", text: "Frame 6 Ann")).height == plain.height and fits(tab)

    tab.click("Whole log")
    mark = tab.bounding_box(css(".mark"))
    expect mark.x + mark.width <= 360.0 and fits(tab)
  })
}

// ## The big button stays clear of "Call a break"

const break_button = ".tools button:first-child"

// Presses whatever is now in the middle of `spot`, on a page that hasn't been scrolled.
fn press_on(tab: BrowserTab, spot: BoundingBox) {
  tab.point_at(css("body"), spot.x + spot.width / 2.0, spot.y + spot.height / 2.0)
  tab.pointer_down()
  tab.pointer_up()
}

test "a second press where “Call a break” was logs no frame, as the phone goes out of touch" {
  set_time_limit(5m)
  play(() => {
    day = five_frames()
    (width, height) = each((390, 844), (360, 740), (430, 932))
    day.ann.resize(width, height)
    day.at(4m + 30s)
    spot = day.ann.bounding_box(css(break_button))
    day.ann.set_network(:lost_request(test_server.every_time), only: "/_calls/")
    press_on(day.ann, spot)
    day.at(4m + 32200ms)
    press_on(day.ann, spot)
    warning = day.ann.bounding_box(css(".out-of-touch"))
    expect day.ann.bounding_box(css("body")).y == 0.0
    expect warning.y + warning.height <= day.ann.bounding_box(css("nav")).y
    day.signal_returns(4m + 40s)
    expect day.news() == ["pause 5 Ann 9:04:30 late"]
  })
}

type Width = Int where 360 <= it <= 430
type Height = Int where 600 <= it <= 932
type Scrolled = Int where 0 <= it <= 400

// Each of these gives the summary other words. A slow pace finishes on another day.
table Daylight | light: Duration | pace: Duration {
  plenty       | 9h              | 10s
  short        | 30m             | 200s
  nearly_gone  | 25s             | 10s
  far_too_slow | 9h              | 200s
}

type Event = call_break | tap | signal_goes | signal_returns | storage_fills | anns_frame
type Events = List<Event> where 4 <= it.size <= 7

test "on a phone, whatever happens, the big button never comes to where “Call a break” has been" (
  width: Width,
  height: Height,
  scrolled: Scrolled,
  is_director: Bool,
  daylight: Daylight,
  events: Events,
) {
  set_time_limit(10m)
  play(() => {
    shoot = beach(heron(if daylight is :far_too_slow { 9999 } else { 24 }, daylight.light))
    shoot.rename_ann("Annemarie Lindqvist of Driftwood Animation")
    shoot.tap(:ann, 1)
    wait(daylight.pace)
    shoot.tap(:ann, 2)
    wait(6s)
    tab = (if is_director { shoot.director } else { shoot.bo }).open_tab("/")
    tab.resize(width, height)
    tab.scroll_by(css(".summary"), 0.0, F64(scrolled))
    wait(1s)

    var spots: List<BoundingBox> = [tab.bounding_box(css(break_button))]
    for event in events {
      // A click would scroll its button into view.
      match event {
        :call_break => if not tab.is_disabled("Call a break") {
          tab.fire_event(css(break_button), "click")
        }
        :tap => tab.fire_event(css(".shutter"), "click")
        :signal_goes => tab.set_network(:offline)
        :signal_returns => tab.set_network(:ok)
        :storage_fills => tab.set_storage_full(true)
        :anns_frame => {
          next = (shoot.lines().last()?.number else 0) + 1
          _ = shoot.ann.post_call(shoot.first_try(:frame, next))
        }
      }

      for pause in [500ms, 3500ms] {
        wait(pause)
        button = tab.bounding_box(css(".shutter"))
        spots.push(tab.bounding_box(css(break_button)))
        expect not spots.any(spot => spot.overlaps(button))
      }
    }
  })
}
