// Presses outlast a reload and a sign-out, and are shared by the tabs.
import test_tabs { open_blank_tab, wait }
import server/scenarios
import /src/account { sign_in_by_form }
import /src/main { play }
import ./page_helpers { ann_keeps_three, anns_three, button_text, five_frames, tap_button, told }

with scenarios, test_tabs

test "a tap whose reply was lost counts as logged, and two tabs log each kept one once" {
  set_time_limit(3m)
  play(() => {
    day = five_frames()
    day.at(5m)
    day.ann.set_network(:lost_reply(1))
    tap_button(day.ann)
    day.ann.set_network(:offline)
    for time in [6m, 7m] { day.tap_at(time) }
    expect button_text(day.ann) == "Log frame 9 3 taps are waiting"
    elsewhere = open_blank_tab(browser: "Ann")
    day.ann.close()
    day.at(10m)
    elsewhere.set_network(:ok)
    tabs = [day.shoot.ann.open_tab("/"), day.shoot.ann.open_tab("/")]
    wait(1s)
    expect day.news() == [Text("kept 6 Ann 9:05:00 60s")] + anns_three[1..]
    expect told(tabs[0]) + told(tabs[1]) == ["3 taps were logged."]
  })
}

test "a tap isn't lost or doubted if the page is reloaded before its answer" {
  set_time_limit(3m)
  play(() => {
    day = five_frames()
    day.ann.set_network(each(:late_request(1m), :late_reply(1m)))
    day.tap_at(5m)
    day.ann.reload()
    wait(3s)
    expect told(day.ann) == ["1 tap was logged."]
    wait(1m)
    expect day.news().size == 1 and day.news()[0].starts_with("kept 6 Ann 9:05:00")
  })
}

test "kept taps wait for the account that tapped them" {
  set_time_limit(3m)
  play(() => {
    day = ann_keeps_three()
    phone = day.ann
    phone.click("Your account")
    phone.click("Sign out")
    day.signal_returns(8m)
    phone.visit("/")
    sign_in_by_form(phone, "bo", "a-password")
    wait(5s)
    expect button_text(phone) == "Log frame 6 Tap once it's taken"
    expect day.news().is_empty() and told(phone).is_empty()

    phone.click("Your account")
    phone.click("Sign out")
    sign_in_by_form(phone, "ann", "a-password")
    wait(1s)
    expect day.news() == anns_three and told(phone) == ["3 taps were logged."]
  })
}

test "the button doesn't go back when another tab is the first to get its taps through" {
  set_time_limit(3m)
  play(() => {
    day = five_frames()
    _ = day.shoot.ann.open_tab("/account")
    day.ann.set_network(:offline)
    day.tap_at(4m + 10s)
    day.at(4m + 20s)
    always(
      () => button_text(day.ann).starts_with("Log frame 7 "),
      () => {
        day.ann.set_network(:late_reply(6s))
        wait(10s)
      },
    )

    expect day.news() == ["kept 6 Ann 9:04:10 10s late"]
  })
}
