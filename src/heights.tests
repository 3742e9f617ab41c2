// How high each peak is expected to be. Below Noonkhawa, a peak takes 8 hours to Chilmari, 14 more
// to Bahadurabad and 3 more to Sariakandi. A scene starts at 15:00.
import calls { Edit, Seen }
import test_tabs { css, open_tab }
import server/scenarios
import server/scenarios { wait }
import ./gauges
import ./main { play }
import ./scenes {
  FourGauges, add_2017_and_2019, add_flood, described, noonkhawa_peaks_at, report, stations,
}

with scenarios, test_tabs

// The estimates that the server sends, from the top of the river down.
fn sent_estimates() -> List<Text> {
  arrivals = stations().flat_map(it => it.arrivals)
  arrivals.map(it => "{it.estimate.height} by {it.estimate.basis.name}")
}

test "each estimate rests on the floods that have a level at both of its gauges" {
  play(() => {
    FourGauges { officer, river, .. } = noonkhawa_peaks_at(26.60)
    add_2017_and_2019(officer, river)
    further_down: List<Text> = ["20.20 by past_floods", "16.80 by danger_marks"]
    expect sent_estimates()[0] == "24.04 by past_floods" and sent_estimates()[1..] == further_down
    add_flood(officer, "2020", river, [26.80, 23.30])
    expect sent_estimates()[0] == "23.50 by past_floods"
    add_flood(officer, "2022", river, [26.80, 24.00])
    add_flood(officer, "2024", river, [none, 25.00, 22.00])
    expect sent_estimates()[0] == "23.84 by past_floods" and sent_estimates()[1..] == further_down
    officer.send(Server.gauges.remove(river.chilmari, Seen.of(described("Chilmari", 23.25))))
    expect sent_estimates() == further_down
  })
}

test "a gauge's newest reading raises its own estimate, and no other" {
  (age, height) = each((1h, "23.95"), (52h, "23.95"), (52h + 1m, "23.80"))
  play(() => {
    FourGauges { officer, river, .. } = noonkhawa_peaks_at(26.60)
    report(officer, river.chilmari, [(age, 23.95)])
    expect sent_estimates()[..2] == ["{height} by danger_marks", "19.60 by danger_marks"]
  })
}

test "the board gives each height, and follows a danger mark, a reading and a flood at once" {
  play(() => {
    FourGauges { officer, river, .. } = noonkhawa_peaks_at(26.60)
    tab = open_tab("/")
    estimates = css(".station .estimate")
    further_down: List<Text> = [
      "about 19.60 m, 55 cm above the danger mark",
      "about 16.80 m, 55 cm above the danger mark",
    ]
    expect tab.texts(estimates)[0] == "about 23.80 m, 55 cm above the danger mark"
    expect tab.texts(estimates)[1..] == further_down
    expect tab.texts(css(".station .condition"))[1..] == ["Unknown", "Unknown", "Unknown"]
    expect tab.has_text(
      css("main"),
      "can go higher than an estimate, as with local rain or a tributary",
    )

    new_mark = Edit.of(described("Chilmari", 23.25), described("Chilmari", 23.40))
    _ = officer.send(Server.gauges.update(river.chilmari, new_mark))
    wait(3s)
    expect tab.texts(estimates)[0] == "about 23.95 m, 55 cm above the danger mark"
    add_flood(officer, "2017", river, [26.20, 23.50])
    wait(3s)
    expect tab.texts(estimates)[0] == "about 23.90 m, 50 cm above the danger mark"
    report(officer, river.chilmari, [(0h, 24.40)])
    wait(3s)
    expect tab.texts(estimates)[0] == "about 24.40 m, 1.00 m above the danger mark"
    expect tab.texts(estimates)[1..] == further_down
  })
}

test "a gauge's own page says what each estimate rests on" {
  play(() => {
    FourGauges { officer, river, sariakandi } = noonkhawa_peaks_at(26.60)
    tab = open_tab("/gauges/{river.chilmari}")
    expect tab.texts(css(".outlook p")) == [
      "Peak expected today at 19:00",
      "in 4 h, from Noonkhawa",
      "about 23.80 m, 55 cm above the danger mark",
      "This rests only on danger marks",
    ]

    add_2017_and_2019(officer, river)
    report(officer, river.chilmari, [(0h, 22.00)])
    wait(3s)
    expect tab.texts(css(".estimate, .basis"))
      == ["about 24.04 m, 79 cm above the danger mark", "This rests on past floods"]
    tab.visit("/gauges/{sariakandi}")
    expect tab.texts(css(".estimate, .basis"))
      == ["about 16.80 m, 55 cm above the danger mark", "This rests only on danger marks"]
  })
}
