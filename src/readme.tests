// The example in README.md, step by step.
import test_tabs { css, open_tab }
import server/scenarios
import server/scenarios { wait }
import ./account { sign_in_by_form }
import ./main { play }
import ./screens { calls_to_make }

with scenarios, test_tabs

test "a newcomer lists two gauges, sends three readings, and sees the warning and the call" {
  play(() => {
    tab = open_tab("/")
    tab.click("Sign in")
    sign_in_by_form(tab, "admin", "a-password")
    tab.click("Gauges")
    for (name, mark) in [("Noonkhawa", "26.05"), ("Chilmari", "23.25")] {
      tab.click("Add a gauge")
      tab.type("Name", name)
      tab.type("District", "Kurigram")
      tab.type("Danger mark (m)", mark)
      if name == "Chilmari" { tab.type("Travel time (hours)", "8") }
      tab.click("Add")
    }

    tab.click("Board")
    tab.click("Noonkhawa")
    for level in ["26.10", "26.60", "26.40"] {
      tab.type("Water level at Noonkhawa (m)", level)
      tab.click("Send the reading")
      expect tab.is_visible("Saved {level} m for Noonkhawa.")
      wait(1m)
    }

    tab.click("Board")
    expect tab.texts(css(".headline h1, .headline .when, .headline .estimate")) == [
      "The crest is coming to Chilmari",
      "Estimated for today at 23:01, in 7 h 58 min",
      "about 23.80 m, 55 cm above the danger mark",
    ]

    tab.click("Calls")
    expect calls_to_make(tab) == ["Chilmari", "Peak near, reading overdue"]
    expect tab.texts(css(".condition")) == ["Unknown"]
    expect tab.has_text(css(".call"), "Nobody reads this gauge.")
  })
}
