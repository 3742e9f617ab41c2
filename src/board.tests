// The board's list of gauges, with their charts. A scene starts at 15:00.
import test_tabs { css, open_tab }
import server/scenarios
import server/scenarios { wait }
import ./account { signed_in }
import ./flood { flood }
import ./main { play }
import ./scenes { add_below, list_jamuna, report, withdrawal }
import ./screens { on_the_board }

with scenarios, test_tabs

test "a visitor to a new server is told that there are no gauges yet" {
  play(() => {
    expect open_tab("/").is_visible("No gauges have been listed yet.")
  })
}

test "the board shows each fresh level, and an overdue gauge as unknown" {
  play(() => {
    officer = signed_in("admin")
    river = list_jamuna(officer)
    _ = add_below(officer, river.bahadurabad, 9, "Sirajganj", 12.90)
    report(officer, river.noonkhawa, [(2h, 26.40), (5h, 25.00)])
    report(officer, river.chilmari, [(7h, 21.00)])
    report(officer, river.bahadurabad, [(100h, 19.25)])
    tab = open_tab("/")
    expect tab.texts(css("h1")) == ["The river is over the danger mark at Noonkhawa"]
    expect tab.texts(css(".station h3")) == ["Noonkhawa", "Chilmari", "Bahadurabad", "Sirajganj"]
    expect tab.texts(css(".station .condition"))
      == ["Above danger", "Unknown", "Unknown", "Unknown"]
    expect tab.texts(css(".station .latest p")) == [
      "26.40 m 2 h ago",
      "35 cm above the danger mark",
      "Rising: up 1.40 m since today at 10:00",
      "Overdue. Last read 7 h ago.",
      "Overdue. Last read 4 days ago.",
      "It was then 20 cm above the danger mark.",
      "Never read.",
    ]
  })
}

test "a tidal gauge's level can be below zero" {
  play(() => {
    officer = signed_in("admin")
    khepupara = add_below(officer, list_jamuna(officer).bahadurabad, 3, "Khepupara", 0.40)
    report(officer, khepupara, [(3h, -0.35), (0h, -0.10)])
    expect on_the_board(".station:nth-child(4) .condition, .station:nth-child(4) .latest p") == [
      "Near danger",
      "-0.10 m just now",
      "50 cm below the danger mark",
      "Rising: up 25 cm since today at 12:00",
    ]
  })
}

test "the board follows a peak downstream as readings come and go" {
  play(() => {
    officer = signed_in("admin")
    river = list_jamuna(officer)
    tab = open_tab("/")
    report(officer, river.noonkhawa, [(10h, 26.40), (13h, 26.10)])
    wait(3s)
    expect tab.count(css(".station .outlook", text: "No peak is being followed")) == 3

    report(officer, river.noonkhawa, [(7h, 26.30)])
    wait(3s)
    from_noonkhawa: List<Text> = [
      "Peaked today at 05:00",
      "at 26.40 m",
      "Peak was due today at 13:00",
      "2 h ago, from Noonkhawa",
      "about 23.60 m, 35 cm above the danger mark",
      "Peak expected tomorrow at 03:00",
      "in 12 h, from Noonkhawa",
      "about 19.40 m, 35 cm above the danger mark",
    ]
    expect tab.texts(css(".station .outlook p")) == from_noonkhawa

    report(officer, river.chilmari, [(0h, 23.40), (4h, 23.30), (1h, 23.50)])
    wait(3s)
    expect tab.texts(css(".station .outlook p"))[2..] == [
      "Peaked today at 14:00",
      "at 23.50 m",
      "Peak expected tomorrow at 04:00",
      "in 13 h, from Chilmari",
      "about 19.30 m, 25 cm above the danger mark",
    ]

    officer.send(withdrawal(river.chilmari, 0h, 23.40))
    wait(3s)
    expect tab.texts(css(".station .outlook p")) == from_noonkhawa
  })
}

test "a chart draws the readings, the danger mark and the peaks where they belong" {
  play(() => {
    officer = signed_in("admin")
    river = list_jamuna(officer)
    report(officer, river.noonkhawa, [(80h, 20.00), (18h, 25.45), (9h, 26.65), (3h, 26.05)])
    tab = open_tab("/")

    // The chart runs from 72 hours ago to 36 ahead, and from 26.85 m down to 25.25 m.
    top = ".station:nth-child(1)"
    expect tab.attribute(css("{top} .mark"), "y1") == "50%"
    expect tab.attribute(css("{top} .water"), "points")
      == "50,100 50,87.5 58.3,12.5 63.9,50 63.9,100"
    expect tab.attribute(css("{top} .peak"), "cx") == "58.3%"
    expect tab.attribute(css("{top} .gap"), "x2") == "58.3%"
    expect tab.attribute(css(".station:nth-child(3) .expected"), "x1") == "78.7%"
  })
}

test "in a flood, each gauge has its own condition and its own time for the peak" {
  play(() => {
    tab = flood().officer.open_tab("/")
    expect tab.texts(css(".station .condition"))
      == ["Above danger", "Above danger", "Unknown", "Near danger", "Unknown", "Below danger"]
    expect tab.texts(css(".station .outlook strong")) == [
      "Peak expected today at 23:00",
      "Peak expected tomorrow at 02:00",
      "Peak expected tomorrow at 14:00",
      "Peak expected 3 Mar at 08:00",
    ]
  })
}
