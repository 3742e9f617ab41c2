// Which peaks a gauge's summary gives, and what it leaves out while the gauge is unknown. A scene
// starts at 15:00.
import test_tabs { css, open_tab }
import server/scenarios
import server/scenarios { wait }
import ../share/river_time
import ../share/units { Level, Metres }
import ./account { signed_in }
import ./main { play }
import ./scenes {
  Chilmari, FourGauges, TwoGauges, amina_at_chilmari, give_to_admin, list_jamuna, noonkhawa_crest,
  noonkhawa_peaks_at, report, scene_start, two_gauges, volunteer_at,
}
import ./screens { Screen, open_summaries, pass }

with scenarios, test_tabs

test "with two peaks, a gauge shows its last and those below are told of both" {
  play(() => {
    officer = signed_in("admin")
    gauge = list_jamuna(officer).noonkhawa
    report(officer, gauge, [(7h, 26.00), (6h, 26.50), (5h, 26.20), (3h, 26.30), (2h, 26.10)])
    tab = open_tab("/")
    expect tab.texts(css(".station .outlook p"))[..7] == [
      "Peaked today at 12:00",
      "at 26.30 m",
      "Peak expected today at 17:00",
      "in 2 h, from Noonkhawa",
      "about 23.70 m, 45 cm above the danger mark",
      "Another today at 20:00, from Noonkhawa",
      "about 23.50 m, 25 cm above the danger mark",
    ]

    report(officer, gauge, [(1h, 26.40)])
    wait(3s)
    expect tab.is_visible("at 26.30 m, and has risen higher since")
  })
}

test "ripples on a falling river aren't announced, and further peaks are counted" {
  play(() => {
    officer = signed_in("admin")
    gauge = list_jamuna(officer).noonkhawa
    report(officer, gauge, [(9h, 26.00), (8h, 26.50), (7h, 26.40), (6h, 26.42), (5h, 26.00)])
    tab = open_tab("/")
    outlook = css(".station:nth-child(3) .outlook p")
    expect tab.texts(outlook) == [
      "Peak expected tomorrow at 05:00",
      "in 14 h, from Noonkhawa",
      "about 19.50 m, 45 cm above the danger mark",
    ]
    report(officer, gauge, [(4h, 26.30), (3h, 26.00), (2h, 26.20), (1h, 26.00)])
    wait(3s)
    expect tab.texts(outlook)[3..] == [
      "Another tomorrow at 09:00, from Noonkhawa",
      "about 19.30 m, 25 cm above the danger mark",
      "and 1 more",
    ]
  })
}

test "peaks that are past due don't hide the time of the one that's coming" {
  play(() => {
    officer = signed_in("admin")
    report(officer, list_jamuna(officer).noonkhawa, [
      (33h, 25.00),
      (30h, 25.20),
      (27h, 25.00),
      (21h, 25.30),
      (18h, 25.10),
      (3h, 26.90),
      (0h, 26.80),
    ])
    tab = open_tab("/")
    expect tab.texts(css(".station:nth-child(2) .outlook p")) == [
      "Peak was due yesterday at 17:00",
      "22 h ago, from Noonkhawa",
      "Higher water is behind it",
      "Another today at 20:00, from Noonkhawa",
      "about 24.10 m, 85 cm above the danger mark",
      "and 1 more",
    ]

    tab.click("Chilmari")
    expect tab.texts(css(".outlook p"))[3..] == [
      "Another today at 02:00, from Noonkhawa",
      "Higher water is behind it",
      "Another today at 20:00, from Noonkhawa",
      "about 24.10 m, 85 cm above the danger mark",
      "This rests only on danger marks",
    ]
  })
}

test "two small peaks don't crowd a high one out of a summary" {
  play(() => {
    FourGauges { officer, river, sariakandi } = noonkhawa_peaks_at(26.90)
    report(officer, sariakandi, [(0h, 13.00)])
    report(officer, river.bahadurabad, [(8h, 16.00), (2h, 16.20), (1h, 16.20), (0h, 16.00)])
    report(officer, river.bahadurabad, [(90m, 16.00)])
    tab = open_tab("/")
    summary = css(".station:nth-child(4) .outlook p")
    expect tab.texts(summary) == [
      "Peak expected today at 16:00",
      "in 1 h, from Bahadurabad",
      "about 13.40 m, 2.85 m below the danger mark",
      "Another today at 17:00, from Bahadurabad",
      "about 13.40 m, 2.85 m below the danger mark",
      "Another tomorrow at 12:00, from Noonkhawa",
      "about 17.10 m, 85 cm above the danger mark",
    ]

    wait(1m)
    report(officer, river.noonkhawa, [(-1m, 27.00)])
    wait(3s)
    expect tab.texts(summary)[6..]
      == ["about 17.10 m, 85 cm above the danger mark", "Higher water is behind it"]
  })
}

test "of two highest peaks, a summary adds the sooner, in its place by time" {
  play(() => {
    FourGauges { officer, river, .. } = noonkhawa_peaks_at(26.10)
    report(officer, river.noonkhawa, [
      (16h, 25.00),
      (15h, 25.20),
      (14h, 25.00),
      (13h, 26.50),
      (12h, 25.00),
      (11h, 26.50),
    ])
    expect open_tab("/").texts(css(".station:nth-child(2) .another")) == [
      "Another today at 10:00, from Noonkhawa",
      "Another today at 19:00, from Noonkhawa",
      "and 1 more",
    ]
  })
}

type Slot = Int where 0 <= it <= 7

test "a gauge's next peak is shown on each screen, and all of them on its own" (slots: List<Slot>) {
  play(() => {
    officer = signed_in("admin")
    river = list_jamuna(officer)
    give_to_admin(officer, river.chilmari)
    var due = List<Moment>()
    for slot in 0..=7 {
      if not slots.any(it => it == slot) { continue }
      age = 3h * slot + 1h
      report(officer, river.noonkhawa, [(age + 1h, 25.00), (age, 25.20), (age - 1h, 25.00)])
      due.push(scene_start - age + 8h)
    }

    time_of = due.map(river_time.clock_text)
    tab = officer.open_tab("/gauges/{river.chilmari}")
    for time in time_of { expect tab.has_text(css(".outlook"), time) }
    next = due.find_last_where(at => at > scene_start) else return
    for screen in Screen.all {
      tab.visit(screen.address(river.chilmari))
      expect tab.has_text(css("{screen.summary(river.chilmari)} .outlook"), time_of[next])
    }
  })
}

test "an overdue gauge is unknown on its own screen, and on its volunteer's" {
  play(() => {
    Chilmari { id, amina, .. } = amina_at_chilmari()
    wait(3h)
    tab = amina.open_tab(each("/report", "/gauges/{id}"))
    expect tab.texts(css(".condition, .latest p")) == ["Unknown", "Overdue. Last read 6 h ago."]
  })
}

test "an overdue gauge gives the level of its last peak only if that was dangerous" {
  top: Level = each(26.04, 26.05)
  play(() => {
    officer = signed_in("admin")
    report(officer, list_jamuna(officer).noonkhawa, [(12h, 25.00), (9h, top), (6h, 25.00)])
    expect open_tab("/").texts(css(".station:nth-child(1) .outlook"))
      == [if top == 26.05 { "Peaked today at 06:00 at 26.05 m" } else { "Peaked today at 06:00" }]
  })
}

test "no summary of an overdue gauge has a level that's under its danger mark" {
  levels: [Level] = [each(25.80, 26.10), each(25.70, 26.04, 26.20), each(25.60, 25.90, 26.05)]
  play(() => {
    officer = signed_in("admin")
    gauge = list_jamuna(officer).noonkhawa
    (amina, _) = volunteer_at(officer, gauge, "amina")
    for i, level in levels { report(amina, gauge, [(15h - 3h * i, level)]) }
    for (tab, place) in open_summaries(officer, amina, gauge) {
      expect tab.has_text(css(place), "Overdue.")
      summaries = tab.texts(css(".latest, .outlook")).join(" ")
      expect levels.all(level => level >= 26.05 or not summaries.contains("{level}"))
    }
  })
}

test "once a gauge is unknown, each screen keeps the time but not an estimate under the mark" {
  (is_dangerous, is_connected) = (each(false, true), each(true, false))
  play(() => {
    FourGauges { officer, river, .. } = noonkhawa_peaks_at(if is_dangerous { 26.05 } else { 25.70 })
    (amina, _) = volunteer_at(officer, river.chilmari, "amina")
    report(amina, river.chilmari, [(5h, 22.00)])
    estimate: Text = if is_dangerous {
      "about 23.25 m, at the danger mark"
    } else {
      "about 22.90 m, 35 cm below the danger mark"
    }

    var places = open_summaries(officer, amina, river.chilmari)
    places.push((open_tab("/"), ".headline"))
    for (tab, place) in places {
      expect tab.texts(css("{place} .estimate")) == [estimate]
      expect tab.is_visible(css("{place} .estimate.dangerous svg")) == is_dangerous
      if not is_connected { tab.set_network(:offline) }
    }

    pass(2h)
    for (tab, place) in places {
      expect tab.has_text(css(place), "today at 19:00")
      if is_dangerous {
        expect tab.texts(css("{place} .estimate")) == [estimate]
      } else {
        expect tab.count(css(".estimate, .basis")) == 0 and not tab.screen().contains("22.90")
      }
    }
  })
}

test "if the source has read higher since, that's said even where the estimate is left out" {
  play(() => {
    FourGauges { officer, river, .. } = noonkhawa_peaks_at(25.70)
    wait(1m)
    report(officer, river.noonkhawa, [(-1m, 25.71)])
    tab = open_tab("/")
    expect tab.texts(css(".station:nth-child(2) .outlook p")) == [
      "Peak expected today at 19:00",
      "in 3 h 59 min, from Noonkhawa",
      "Higher water is behind it",
    ]
    expect tab.count(css(".headline .behind")) == 0
  })
}

test "once a gauge is unknown, no screen says that it's falling or steady, but rising stays" {
  (change, words): (Metres, Str) =
    each((0.03, "Rising: up 3 cm"), (0.02, "Steady"), (-0.20, "Falling: down 20 cm"))
  (level, is_connected): (Level, Bool) = each((22.80, true), (22.80, false), (23.80, false))
  play(() => {
    TwoGauges { officer, noonkhawa, chilmari } = two_gauges()
    report(officer, noonkhawa, noonkhawa_crest)
    report(officer, chilmari, [(8h, level), (5h, level + change)])
    line = "{words} since today at 07:00"
    (amina, _) = volunteer_at(officer, chilmari, "amina")
    places = open_summaries(officer, amina, chilmari)
    for (tab, place) in places {
      expect tab.texts(css("{place} .trend")) == [line]
      if not is_connected { tab.set_network(:offline) }
    }

    pass(1h)
    for (tab, place) in places {
      expect tab.has_text(css(place), "Overdue. Last read 6 h ago.")
      expect tab.texts(css("{place} .trend")) == if change == 0.03 { [line] } else { [] }
    }
  })
}
