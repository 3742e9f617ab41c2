import test_tabs { css, open_tab }
import server/scenarios
import server/scenarios { wait }
import ./account { signed_in }
import ./gauges { add_below, list_jamuna }
import ./main { play }
import ./readings { report_all }

with scenarios

test "a visitor to a new server is told that there are no gauges yet" with test_tabs {
  play(() => {
    expect open_tab("/").is_visible("No gauges have been listed yet.")
  })
}

test "the board shows each fresh level, and an overdue gauge as unknown" with test_tabs {
  play(() => {
    officer = signed_in("admin")
    river = list_jamuna(officer)
    _ = add_below(officer, river.bahadurabad, 9, "Sirajganj", 12.90)
    report_all(officer, river.noonkhawa, [(2, 26.40), (5, 25.00)])
    report_all(officer, river.chilmari, [(7, 21.00)])
    report_all(officer, river.bahadurabad, [(100, 19.25)])
    tab = open_tab("/")
    expect tab.texts(css(".station h3")) == ["Noonkhawa", "Chilmari", "Bahadurabad", "Sirajganj"]
    expect tab.texts(css(".station .condition"))
      == ["Above danger", "Unknown", "Unknown", "Unknown"]
    expect tab.texts(css(".station .latest p")) == [
      "26.40 m 2 h ago",
      "35 cm above the danger mark",
      "Overdue. Last read 7 h ago.",
      "Overdue. Last read 4 days ago.",
      "It was then 20 cm above the danger mark.",
      "Never read.",
    ]
  })
}

test "a gauge becomes unknown on an open page, even one with no connection" with test_tabs {
  play(() => {
    officer = signed_in("admin")
    gauge = list_jamuna(officer).noonkhawa
    officer.send(Server.readings.report(gauge, 24.00, readings.scene_start - 6h + 3m, false))
    tab = open_tab("/")
    tab.set_network(each(:ok, :offline))
    wait(2m)
    expect tab.texts(css(".station .condition"))[0] == "Below danger"
    wait(150s)
    expect tab.texts(css(".station .condition"))[0] == "Unknown"
  })
}
