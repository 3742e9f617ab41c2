import test_tabs { css, open_tab }
import server/scenarios
import server/scenarios { wait }
import ../share/river_time
import ../share/units { Level }
import ./account { signed_in }
import ./flood { flood }
import ./main { play }
import ./scenes {
  add_below, give_to_admin, list_jamuna, report, scene_start, volunteer_at, withdrawal,
}
import ./screens { Screen, open_summaries }

with scenarios

test "a visitor to a new server is told that there are no gauges yet" with test_tabs {
  play(() => {
    expect open_tab("/").is_visible("No gauges have been listed yet.")
  })
}

test "the board shows each fresh level, and an overdue gauge as unknown" with test_tabs {
  play(() => {
    officer = signed_in("admin")
    river = list_jamuna(officer)
    _ = add_below(officer, river.bahadurabad, 9, "Sirajganj", 12.90)
    report(officer, river.noonkhawa, [(2h, 26.40), (5h, 25.00)])
    report(officer, river.chilmari, [(7h, 21.00)])
    report(officer, river.bahadurabad, [(100h, 19.25)])
    tab = open_tab("/")
    expect tab.texts(css("h1")) == ["The river is over the danger mark at Noonkhawa"]
    expect tab.texts(css(".station h3")) == ["Noonkhawa", "Chilmari", "Bahadurabad", "Sirajganj"]
    expect tab.texts(css(".station .condition"))
      == ["Above danger", "Unknown", "Unknown", "Unknown"]
    expect tab.texts(css(".station .latest p")) == [
      "26.40 m 2 h ago",
      "35 cm above the danger mark",
      "Rising: up 1.40 m since today at 10:00",
      "Overdue. Last read 7 h ago.",
      "Overdue. Last read 4 days ago.",
      "It was then 20 cm above the danger mark.",
      "Never read.",
    ]
  })
}

test "a gauge becomes unknown on an open page, even one with no connection" with test_tabs {
  play(() => {
    officer = signed_in("admin")
    gauge = list_jamuna(officer).noonkhawa
    report(officer, gauge, [(6h - 3m, 24.00)])
    tab = open_tab("/")
    tab.set_network(each(:ok, :offline))
    wait(2m)
    expect tab.texts(css(".station .condition"))[0] == "Below danger"
    wait(150s)
    expect tab.texts(css(".station .condition"))[0] == "Unknown"
  })
}

test "the board follows a peak downstream as readings come and go" with test_tabs {
  play(() => {
    officer = signed_in("admin")
    river = list_jamuna(officer)
    tab = open_tab("/")
    report(officer, river.noonkhawa, [(10h, 26.40), (13h, 26.10)])
    wait(3s)
    expect tab.count(css(".station .outlook", text: "No peak is being followed")) == 3

    report(officer, river.noonkhawa, [(7h, 26.30)])
    wait(3s)
    from_noonkhawa: List<Text> = [
      "Peaked today at 05:00",
      "at 26.40 m",
      "Peak was due today at 13:00",
      "2 h ago, from Noonkhawa",
      "about 23.60 m, 35 cm above the danger mark",
      "Peak expected tomorrow at 03:00",
      "in 12 h, from Noonkhawa",
      "about 19.40 m, 35 cm above the danger mark",
    ]
    expect tab.texts(css(".station .outlook p")) == from_noonkhawa

    report(officer, river.chilmari, [(0h, 23.40), (4h, 23.30), (1h, 23.50)])
    wait(3s)
    expect tab.texts(css(".station .outlook p"))[2..] == [
      "Peaked today at 14:00",
      "at 23.50 m",
      "Peak expected tomorrow at 04:00",
      "in 13 h, from Chilmari",
      "about 19.30 m, 25 cm above the danger mark",
    ]

    officer.send(withdrawal(river.chilmari, 0h, 23.40))
    wait(3s)
    expect tab.texts(css(".station .outlook p")) == from_noonkhawa
  })
}

test "a chart draws the readings, the danger mark and the peaks where they belong" with test_tabs {
  play(() => {
    officer = signed_in("admin")
    river = list_jamuna(officer)
    report(officer, river.noonkhawa, [(80h, 20.00), (18h, 25.45), (9h, 26.65), (3h, 26.05)])
    tab = open_tab("/")

    // The chart runs from 72 hours ago to 36 ahead, and from 26.85 m down to 25.25 m.
    top = ".station:nth-child(1)"
    expect tab.attribute(css("{top} .mark"), "y1") == "50%"
    expect tab.attribute(css("{top} .water"), "points")
      == "50,100 50,87.5 58.3,12.5 63.9,50 63.9,100"
    expect tab.attribute(css("{top} .peak"), "cx") == "58.3%"
    expect tab.attribute(css("{top} .gap"), "x2") == "58.3%"
    expect tab.attribute(css(".station:nth-child(3) .expected"), "x1") == "78.7%"
  })
}

test "in a flood, each gauge has its own condition and its own time for the peak" with test_tabs {
  play(() => {
    tab = flood().officer.open_tab("/")
    expect tab.texts(css(".station .condition"))
      == ["Above danger", "Above danger", "Unknown", "Near danger", "Unknown", "Below danger"]
    expect tab.texts(css(".station .outlook strong")) == [
      "Peak expected today at 23:00",
      "Peak expected tomorrow at 02:00",
      "Peak expected tomorrow at 14:00",
      "Peak expected 3 Mar at 08:00",
    ]
  })
}

test "going Back with no connection doesn't make an old reading fresh again" with test_tabs {
  play(() => {
    officer = signed_in("admin")
    gauge = list_jamuna(officer).noonkhawa
    report(officer, gauge, [(6h - 3m, 24.00)])
    tab = open_tab("/")
    tab.click("Noonkhawa")
    tab.set_network(:offline)
    wait(4m)
    tab.back()
    expect tab.address() == "/" and tab.texts(css(".station .condition"))[0] == "Unknown"
  })
}

test "with two peaks, a gauge shows its last and those below are told of both" with test_tabs {
  play(() => {
    officer = signed_in("admin")
    gauge = list_jamuna(officer).noonkhawa
    report(officer, gauge, [(7h, 26.00), (6h, 26.50), (5h, 26.20), (3h, 26.30), (2h, 26.10)])
    tab = open_tab("/")
    expect tab.texts(css(".station .outlook p"))[..7] == [
      "Peaked today at 12:00",
      "at 26.30 m",
      "Peak expected today at 17:00",
      "in 2 h, from Noonkhawa",
      "about 23.70 m, 45 cm above the danger mark",
      "Another today at 20:00, from Noonkhawa",
      "about 23.50 m, 25 cm above the danger mark",
    ]

    report(officer, gauge, [(1h, 26.40)])
    wait(3s)
    expect tab.is_visible("at 26.30 m, and has risen higher since")
  })
}

test "ripples on a falling river aren't announced, and further peaks are counted" with test_tabs {
  play(() => {
    officer = signed_in("admin")
    gauge = list_jamuna(officer).noonkhawa
    report(officer, gauge, [(9h, 26.00), (8h, 26.50), (7h, 26.40), (6h, 26.42), (5h, 26.00)])
    tab = open_tab("/")
    outlook = css(".station:nth-child(3) .outlook p")
    expect tab.texts(outlook) == [
      "Peak expected tomorrow at 05:00",
      "in 14 h, from Noonkhawa",
      "about 19.50 m, 45 cm above the danger mark",
    ]
    report(officer, gauge, [(4h, 26.30), (3h, 26.00), (2h, 26.20), (1h, 26.00)])
    wait(3s)
    expect tab.texts(outlook)[3..] == [
      "Another tomorrow at 09:00, from Noonkhawa",
      "about 19.30 m, 25 cm above the danger mark",
      "and 1 more",
    ]
  })
}

test "peaks that are past due don't hide the time of the one that's coming" with test_tabs {
  play(() => {
    officer = signed_in("admin")
    report(officer, list_jamuna(officer).noonkhawa, [
      (33h, 25.00),
      (30h, 25.20),
      (27h, 25.00),
      (21h, 25.30),
      (18h, 25.10),
      (3h, 26.90),
      (0h, 26.80),
    ])
    tab = open_tab("/")
    expect tab.texts(css(".station:nth-child(2) .outlook p")) == [
      "Peak was due yesterday at 17:00",
      "22 h ago, from Noonkhawa",
      "Higher water is behind it",
      "Another today at 20:00, from Noonkhawa",
      "about 24.10 m, 85 cm above the danger mark",
      "and 1 more",
    ]

    tab.click("Chilmari")
    expect tab.texts(css(".outlook p"))[3..] == [
      "Another today at 02:00, from Noonkhawa",
      "Higher water is behind it",
      "Another today at 20:00, from Noonkhawa",
      "about 24.10 m, 85 cm above the danger mark",
      "This rests only on danger marks",
    ]
  })
}

type Slot = Int where 0 <= it <= 7

test "a gauge's next peak is shown on each screen, and all of them on its own" (slots: List<Slot>)
    with test_tabs {
  play(() => {
    officer = signed_in("admin")
    river = list_jamuna(officer)
    give_to_admin(officer, river.chilmari)
    var due = List<Moment>()
    for slot in 0..=7 {
      if not slots.any(it => it == slot) { continue }
      age = 3h * slot + 1h
      report(officer, river.noonkhawa, [(age + 1h, 25.00), (age, 25.20), (age - 1h, 25.00)])
      due.push(scene_start - age + 8h)
    }

    time_of = due.map(river_time.clock_text)
    tab = officer.open_tab("/gauges/{river.chilmari}")
    for time in time_of { expect tab.has_text(css(".outlook"), time) }
    next = due.find_last_where(at => at > scene_start) else return
    for screen in Screen.all {
      tab.visit(screen.address(river.chilmari))
      expect tab.has_text(css("{screen.summary(river.chilmari)} .outlook"), time_of[next])
    }
  })
}

test "an overdue gauge gives the level of its last peak only if that was dangerous" with test_tabs {
  top: Level = each(26.04, 26.05)
  play(() => {
    officer = signed_in("admin")
    report(officer, list_jamuna(officer).noonkhawa, [(12h, 25.00), (9h, top), (6h, 25.00)])
    expect open_tab("/").texts(css(".station:nth-child(1) .outlook"))
      == [if top == 26.05 { "Peaked today at 06:00 at 26.05 m" } else { "Peaked today at 06:00" }]
  })
}

test "no summary of an overdue gauge has a level that's under its danger mark" with test_tabs {
  levels: [Level] = [each(25.80, 26.10), each(25.70, 26.04, 26.20), each(25.60, 25.90, 26.05)]
  play(() => {
    officer = signed_in("admin")
    gauge = list_jamuna(officer).noonkhawa
    (amina, _) = volunteer_at(officer, gauge, "amina")
    for i, level in levels { report(amina, gauge, [(15h - 3h * i, level)]) }
    for (tab, place) in open_summaries(officer, amina, gauge) {
      expect tab.has_text(css(place), "Overdue.")
      summaries = tab.texts(css(".latest, .outlook")).join(" ")
      expect levels.all(level => level >= 26.05 or not summaries.contains("{level}"))
    }
  })
}
