// What the top of the board says. A scene starts at 15:00.
import test_tabs { BrowserTab, css, open_tab }
import server/scenarios
import server/scenarios { wait }
import ../share/units { Level, Metres }
import ./account { signed_in }
import ./flood { flood }
import ./main { play }
import ./scenes {
  FourGauges, TwoGauges, add_flood, chilmari_reads, list_jamuna, noonkhawa_crest,
  noonkhawa_peaks_at, report, two_gauges, with_a_dip_ahead,
}
import ./screens { on_the_board, pass, trend_lines }

with scenarios, test_tabs

fn headline(tab: BrowserTab) -> List<Text> { tab.texts(css(".headline h1, .headline p")) }

test "the headline and the swell follow the crest down the river" {
  play(() => {
    _ = flood()
    tab = open_tab("/")
    expect tab.texts(css(".headline h1, .headline p")) == [
      "The crest is coming to Bahadurabad",
      "Estimated for today at 23:00, in 8 h",
      "about 19.60 m, 55 cm above the danger mark",
      "It passed Chilmari today at 09:00, 55 cm above the danger mark.",
    ]
    expect tab.texts(css(".tally li"))
      == ["2 above danger", "1 near danger", "2 unknown", "1 below danger"]

    // Chilmari is at 25% and Bahadurabad at 41.7%, and the crest has gone 6 of their 14 hours.
    expect tab.attribute(css(".swell"), "style") == "left: 32%;"

    tab.close()
    later: List<(Duration, Text)> = [
      (10h, "The crest was due at Bahadurabad"),
      (2h, "The crest was due at Sariakandi"),
      (2h, "The crest is coming to Sirajganj"),
      (36h, "The crest was due at Aricha"),
      (16h, "No peak is being followed"),
    ]
    for (time, title) in later {
      wait(time)
      expect on_the_board("h1") == [title]
    }
  })
}

test "the headline says so if the river has risen again behind the crest" {
  play(() => {
    officer = signed_in("admin")
    report(officer, list_jamuna(officer).noonkhawa, [
      (4h, 25.00),
      (3h, 25.20),
      (2h, 25.10),
      (1h, 25.50),
    ])
    expect open_tab("/").has_text(
      css(".source"),
      "85 cm below the danger mark. The river there has since risen higher",
    )
  })
}

const title_and_estimate = ".headline h1, .headline .estimate"

test "a serious peak takes the headline from a sooner one, even if its estimate isn't shown" {
  peak: Level = each(26.90, 25.55, 25.54)
  play(() => {
    _ = with_a_dip_ahead(peak)
    if peak == 26.90 {
      expect on_the_board(title_and_estimate)
        == ["The crest is coming to Chilmari", "about 24.10 m, 85 cm above the danger mark"]
    } else if peak == 25.55 {
      expect on_the_board(title_and_estimate) == ["The crest is coming to Chilmari"]
    } else {
      expect on_the_board(title_and_estimate) == ["The crest is coming to Sariakandi"]
    }
  })
}

test "a serious peak gives up the headline 3 hours after it's due" {
  play(() => {
    FourGauges { officer, river, .. } = noonkhawa_peaks_at(25.00)
    add_flood(officer, "2017", river, [25.00, 23.00])
    wait(7h - 1m)
    expect on_the_board(title_and_estimate) == ["The crest was due at Chilmari"]
    wait(1m)
    expect on_the_board(title_and_estimate) == ["The crest is coming to Bahadurabad"]
  })
}

test "the swell stays with a crest that's only serious further down" {
  play(() => {
    FourGauges { officer, river, .. } = noonkhawa_peaks_at(25.00)
    add_flood(officer, "2017", river, [25.00, none, 19.00])
    expect on_the_board(title_and_estimate) == ["The crest is coming to Bahadurabad"]

    // It's halfway from Noonkhawa, at 12.5%, to Chilmari, at 37.5%.
    expect open_tab("/").attribute(css(".swell"), "style") == "left: 25%;"
  })
}

const all_falling: List<Text> = ["The river is falling at every gauge"]

const may_be_rising =
  "A peak is only recognized once a lower reading follows it, so the river may still be rising."

const no_peak: List<Text> = ["No peak is being followed", may_be_rising]

test "the headline counts the gauges over their marks, and drops one that has become unknown" {
  play(() => {
    officer = signed_in("admin")
    river = list_jamuna(officer)
    report(officer, river.noonkhawa, [(0h, 26.05)])
    report(officer, river.chilmari, [(5h, 23.40)])
    report(officer, river.bahadurabad, [(0h, 19.04)])
    tab = open_tab("/")
    expect headline(tab) == ["The river is over the danger mark at 2 gauges", may_be_rising]
    expect tab.texts(css(".tally li")) == ["2 above danger", "1 near danger"]

    tab.set_network(:offline)
    pass(1h)
    expect headline(tab) == ["The river is over the danger mark at Noonkhawa", may_be_rising]
    expect tab.texts(css(".tally li")) == ["1 above danger", "1 near danger", "1 unknown"]
  })
}

test "the headline says that the river is falling only if it is at every gauge" {
  (has_earlier, level, is_falling): (Bool, Level, Bool) = each(
    (true, 22.40, true),
    (true, 22.47, true),
    (true, 22.49, false),
    (true, 22.60, false),
    (false, 22.40, false),
  )
  play(() => {
    TwoGauges { officer, noonkhawa, .. } = chilmari_reads([(3h, 22.50), (0h, level)])
    if has_earlier { report(officer, noonkhawa, [(3h, 25.20)]) }
    expect headline(open_tab("/")) == if is_falling { all_falling } else { no_peak }
  })
}

test "water that's over the danger mark keeps the headline, though it's falling everywhere" {
  level: Level = each(23.40, 23.25, 23.24)
  play(() => {
    TwoGauges { officer, noonkhawa, .. } = chilmari_reads([(3h, 23.50), (0h, level)])
    report(officer, noonkhawa, [(3h, 25.20)])
    tab = open_tab("/")
    expect tab.texts(css(".trend")).count(line => line.starts_with("Falling")) == 2
    over: List<Text> = ["The river is over the danger mark at Chilmari", may_be_rising]
    expect headline(tab) == if level == 23.24 { all_falling } else { over }
  })
}

test "a crest keeps the headline, though the water is falling everywhere" {
  drop: Metres = each(0.00, 1.00)
  play(() => {
    TwoGauges { officer, noonkhawa, chilmari } = two_gauges()
    report(officer, noonkhawa, noonkhawa_crest.map(((age, level)) => (age, level - drop)))
    report(officer, chilmari, [(3h, 22.50), (0h, 22.40)])
    tab = open_tab("/")
    expect trend_lines(tab)
      == ["Falling: down 20 cm since today at 11:00", "Falling: down 10 cm since today at 12:00"]
    expect headline(tab)[0] == "The crest is coming to Chilmari"
  })
}

test "the headline stops saying that the river is falling once a gauge is unknown" {
  play(() => {
    TwoGauges { officer, noonkhawa, .. } = chilmari_reads([(8h, 22.50), (5h, 22.40)])
    report(officer, noonkhawa, [(3h, 25.20)])
    tab = open_tab("/")
    expect headline(tab) == all_falling
    tab.set_network(each(:ok, :offline))
    pass(1h)
    expect headline(tab) == no_peak
  })
}

test "water that has turned and is rising fast isn't called falling, in its line or the headline" {
  play(() => {
    officer = signed_in("admin")
    river = list_jamuna(officer)
    report(officer, river.noonkhawa, [(3h, 26.00), (2h, 25.20), (1h, 25.55), (0h, 25.95)])
    report(officer, river.chilmari, [(3h, 22.50), (0h, 22.40)])
    report(officer, river.bahadurabad, [(3h, 18.00), (0h, 17.90)])
    tab = open_tab("/")
    expect trend_lines(tab)[0] == "Rising: up 75 cm since today at 13:00"
    expect headline(tab) == no_peak

    pass(6h)
    expect tab.texts(css(".station .condition")) == ["Unknown", "Unknown", "Unknown"]
    expect trend_lines(tab) == ["Rising: up 75 cm since today at 13:00"]
  })
}
