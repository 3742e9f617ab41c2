import test_tabs { css, open_tab }
import server/scenarios
import server/scenarios { wait }
import ./account { signed_in }
import ./gauges { add_below, list_jamuna }
import ./main { play }
import ./readings { report_all, withdrawal }

with scenarios

test "a visitor to a new server is told that there are no gauges yet" with test_tabs {
  play(() => {
    expect open_tab("/").is_visible("No gauges have been listed yet.")
  })
}

test "the board shows each fresh level, and an overdue gauge as unknown" with test_tabs {
  play(() => {
    officer = signed_in("admin")
    river = list_jamuna(officer)
    _ = add_below(officer, river.bahadurabad, 9, "Sirajganj", 12.90)
    report_all(officer, river.noonkhawa, [(2, 26.40), (5, 25.00)])
    report_all(officer, river.chilmari, [(7, 21.00)])
    report_all(officer, river.bahadurabad, [(100, 19.25)])
    tab = open_tab("/")
    expect tab.texts(css(".station h3")) == ["Noonkhawa", "Chilmari", "Bahadurabad", "Sirajganj"]
    expect tab.texts(css(".station .condition"))
      == ["Above danger", "Unknown", "Unknown", "Unknown"]
    expect tab.texts(css(".station .latest p")) == [
      "26.40 m 2 h ago",
      "35 cm above the danger mark",
      "Overdue. Last read 7 h ago.",
      "Overdue. Last read 4 days ago.",
      "It was then 20 cm above the danger mark.",
      "Never read.",
    ]
  })
}

test "a gauge becomes unknown on an open page, even one with no connection" with test_tabs {
  play(() => {
    officer = signed_in("admin")
    gauge = list_jamuna(officer).noonkhawa
    officer.send(Server.readings.report(gauge, 24.00, readings.scene_start - 6h + 3m, false))
    tab = open_tab("/")
    tab.set_network(each(:ok, :offline))
    wait(2m)
    expect tab.texts(css(".station .condition"))[0] == "Below danger"
    wait(150s)
    expect tab.texts(css(".station .condition"))[0] == "Unknown"
  })
}

test "the board follows a peak downstream as readings come and go" with test_tabs {
  play(() => {
    officer = signed_in("admin")
    river = list_jamuna(officer)
    tab = open_tab("/")
    report_all(officer, river.noonkhawa, [(10, 26.40), (13, 26.10)])
    wait(3s)
    expect tab.count(css(".station .outlook", text: "No peak is being followed")) == 3

    report_all(officer, river.noonkhawa, [(7, 26.30)])
    wait(3s)
    from_noonkhawa: List<Text> = [
      "Peaked today at 05:00",
      "at 26.40 m",
      "Peak was due today at 13:00",
      "2 h ago, from Noonkhawa",
      "Peak expected tomorrow at 03:00",
      "in 12 h, from Noonkhawa",
    ]
    expect tab.texts(css(".station .outlook p")) == from_noonkhawa

    report_all(officer, river.chilmari, [(0, 23.40), (4, 23.30), (1, 23.50)])
    wait(3s)
    expect tab.texts(css(".station .outlook p"))[2..] == [
      "Peaked today at 14:00",
      "at 23.50 m",
      "Peak expected tomorrow at 04:00",
      "in 13 h, from Chilmari",
    ]

    officer.send(withdrawal(river.chilmari, 0, 23.40))
    wait(3s)
    expect tab.texts(css(".station .outlook p")) == from_noonkhawa
  })
}
