// How high each peak is expected to be. Below Noonkhawa, a peak takes 8 hours to Chilmari, 14 more
// to Bahadurabad and 3 more to Sariakandi. A scene starts at 15:00.
import calls { Edit, Seen }
import test_tabs { css, open_tab }
import server/scenarios
import server/scenarios { wait }
import ../share/units { Level }
import ./gauges
import ./main { play }
import ./scenes {
  FourGauges, add_2017_and_2019, add_flood, described, noonkhawa_peaks_at, report, stations,
  volunteer_at, with_a_dip_ahead,
}
import ./screens { open_summaries, pass }

with scenarios, test_tabs

// The estimates that the server sends, from the top of the river down.
fn sent_estimates() -> List<Text> {
  arrivals = stations().flat_map(it => it.arrivals)
  arrivals.map(it => "{it.estimate.height} by {it.estimate.basis.name}")
}

test "each estimate rests on the floods that have a level at both of its gauges" {
  play(() => {
    FourGauges { officer, river, .. } = noonkhawa_peaks_at(26.60)
    add_2017_and_2019(officer, river)
    further_down: List<Text> = ["20.20 by past_floods", "16.80 by danger_marks"]
    expect sent_estimates()[0] == "24.04 by past_floods" and sent_estimates()[1..] == further_down
    add_flood(officer, "2020", river, [26.80, 23.30])
    expect sent_estimates()[0] == "23.50 by past_floods"
    add_flood(officer, "2022", river, [26.80, 24.00])
    add_flood(officer, "2024", river, [none, 25.00, 22.00])
    expect sent_estimates()[0] == "23.84 by past_floods" and sent_estimates()[1..] == further_down
    officer.send(Server.gauges.remove(river.chilmari, Seen.of(described("Chilmari", 23.25))))
    expect sent_estimates() == further_down
  })
}

test "a gauge's newest reading raises its own estimate, and no other" {
  (age, height) = each((1h, "23.95"), (52h, "23.95"), (52h + 1m, "23.80"))
  play(() => {
    FourGauges { officer, river, .. } = noonkhawa_peaks_at(26.60)
    report(officer, river.chilmari, [(age, 23.95)])
    expect sent_estimates()[..2] == ["{height} by danger_marks", "19.60 by danger_marks"]
  })
}

test "the board gives each height, and follows a danger mark, a reading and a flood at once" {
  play(() => {
    FourGauges { officer, river, .. } = noonkhawa_peaks_at(26.60)
    tab = open_tab("/")
    estimates = css(".station .estimate")
    further_down: List<Text> = [
      "about 19.60 m, 55 cm above the danger mark",
      "about 16.80 m, 55 cm above the danger mark",
    ]
    expect tab.texts(estimates)[0] == "about 23.80 m, 55 cm above the danger mark"
    expect tab.texts(estimates)[1..] == further_down
    expect tab.texts(css(".station .condition"))[1..] == ["Unknown", "Unknown", "Unknown"]
    expect tab.has_text(
      css("main"),
      "can go higher than an estimate, as with local rain or a tributary",
    )

    new_mark = Edit.of(described("Chilmari", 23.25), described("Chilmari", 23.40))
    _ = officer.send(Server.gauges.update(river.chilmari, new_mark))
    wait(3s)
    expect tab.texts(estimates)[0] == "about 23.95 m, 55 cm above the danger mark"
    add_flood(officer, "2017", river, [26.20, 23.50])
    wait(3s)
    expect tab.texts(estimates)[0] == "about 23.90 m, 50 cm above the danger mark"
    report(officer, river.chilmari, [(0h, 24.40)])
    wait(3s)
    expect tab.texts(estimates)[0] == "about 24.40 m, 1.00 m above the danger mark"
    expect tab.texts(estimates)[1..] == further_down
  })
}

test "a gauge's own page says what each estimate rests on" {
  play(() => {
    FourGauges { officer, river, sariakandi } = noonkhawa_peaks_at(26.60)
    tab = open_tab("/gauges/{river.chilmari}")
    expect tab.texts(css(".outlook p")) == [
      "Peak expected today at 19:00",
      "in 4 h, from Noonkhawa",
      "about 23.80 m, 55 cm above the danger mark",
      "This rests only on danger marks",
    ]

    add_2017_and_2019(officer, river)
    report(officer, river.chilmari, [(0h, 22.00)])
    wait(3s)
    expect tab.texts(css(".estimate, .basis"))
      == ["about 24.04 m, 79 cm above the danger mark", "This rests on past floods"]
    tab.visit("/gauges/{sariakandi}")
    expect tab.texts(css(".estimate, .basis"))
      == ["about 16.80 m, 55 cm above the danger mark", "This rests only on danger marks"]
  })
}

test "once a gauge is unknown, each screen keeps the time but not an estimate under the mark" {
  (is_dangerous, is_connected) = (each(false, true), each(true, false))
  play(() => {
    FourGauges { officer, river, .. } = noonkhawa_peaks_at(if is_dangerous { 26.05 } else { 25.70 })
    (amina, _) = volunteer_at(officer, river.chilmari, "amina")
    report(amina, river.chilmari, [(5h, 22.00)])
    estimate: Text = if is_dangerous {
      "about 23.25 m, at the danger mark"
    } else {
      "about 22.90 m, 35 cm below the danger mark"
    }

    var places = open_summaries(officer, amina, river.chilmari)
    places.push((open_tab("/"), ".headline"))
    for (tab, place) in places {
      expect tab.texts(css("{place} .estimate")) == [estimate]
      expect tab.is_visible(css("{place} .estimate.dangerous svg")) == is_dangerous
      if not is_connected { tab.set_network(:offline) }
    }

    pass(2h)
    for (tab, place) in places {
      expect tab.has_text(css(place), "today at 19:00")
      if is_dangerous {
        expect tab.texts(css("{place} .estimate")) == [estimate]
      } else {
        expect tab.count(css(".estimate, .basis")) == 0 and not tab.screen().contains("22.90")
      }
    }
  })
}

test "if the source has read higher since, that's said even where the estimate is left out" {
  play(() => {
    FourGauges { officer, river, .. } = noonkhawa_peaks_at(25.70)
    wait(1m)
    report(officer, river.noonkhawa, [(-1m, 25.71)])
    tab = open_tab("/")
    expect tab.texts(css(".station:nth-child(2) .outlook p")) == [
      "Peak expected today at 19:00",
      "in 3 h 59 min, from Noonkhawa",
      "Higher water is behind it",
    ]
    expect tab.count(css(".headline .behind")) == 0
  })
}

test "two small peaks don't crowd a high one out of a summary" {
  play(() => {
    FourGauges { officer, river, sariakandi } = noonkhawa_peaks_at(26.90)
    report(officer, sariakandi, [(0h, 13.00)])
    report(officer, river.bahadurabad, [(8h, 16.00), (2h, 16.20), (1h, 16.20), (0h, 16.00)])
    report(officer, river.bahadurabad, [(90m, 16.00)])
    tab = open_tab("/")
    summary = css(".station:nth-child(4) .outlook p")
    expect tab.texts(summary) == [
      "Peak expected today at 16:00",
      "in 1 h, from Bahadurabad",
      "about 13.40 m, 2.85 m below the danger mark",
      "Another today at 17:00, from Bahadurabad",
      "about 13.40 m, 2.85 m below the danger mark",
      "Another tomorrow at 12:00, from Noonkhawa",
      "about 17.10 m, 85 cm above the danger mark",
    ]

    wait(1m)
    report(officer, river.noonkhawa, [(-1m, 27.00)])
    wait(3s)
    expect tab.texts(summary)[6..]
      == ["about 17.10 m, 85 cm above the danger mark", "Higher water is behind it"]
  })
}

test "of two highest peaks, a summary adds the sooner, in its place by time" {
  play(() => {
    FourGauges { officer, river, .. } = noonkhawa_peaks_at(26.10)
    report(officer, river.noonkhawa, [
      (16h, 25.00),
      (15h, 25.20),
      (14h, 25.00),
      (13h, 26.50),
      (12h, 25.00),
      (11h, 26.50),
    ])
    expect open_tab("/").texts(css(".station:nth-child(2) .another")) == [
      "Another today at 10:00, from Noonkhawa",
      "Another today at 19:00, from Noonkhawa",
      "and 1 more",
    ]
  })
}

test "a serious peak leads its group on the call list" {
  peak: Level = each(26.90, 25.55, 25.54)
  play(() => {
    tab = with_a_dip_ahead(peak).open_tab("/calls")
    expect tab.texts(css(".call h2")).join(", ")
      == if peak == 25.54 { "Sariakandi, Chilmari" } else { "Chilmari, Sariakandi" }
    expect tab.texts(css(".reason")) == ["Peak near, reading overdue", "Peak near, reading overdue"]
  })
}
