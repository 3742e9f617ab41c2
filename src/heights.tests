// How high each peak is expected to be. Below Noonkhawa, a peak takes 8 hours to Chilmari, 14 more
// to Bahadurabad and 3 more to Sariakandi. A scene starts at 15:00.
import calls { Edit, Seen }
import server/scenarios
import server/scenarios { TestClient, anonymous }
import ../share/units { Level }
import ./account { signed_in }
import ./board
import ./gauges { Jamuna, add_below, described, list_jamuna }
import ./main { play }
import ./past_floods { add_2017_and_2019, add_flood }
import ./readings { report_all, scene_start }

with scenarios

data Scene { officer: TestClient, river: Jamuna, sariakandi: Text }

fn noonkhawa_peaks_at(level: Level) -> Scene {
  officer = signed_in("admin")
  river = list_jamuna(officer)
  sariakandi = add_below(officer, river.bahadurabad, 3, "Sariakandi", 16.25)
  report_all(officer, river.noonkhawa, [(8, level - 0.50), (4, level), (0, level - 0.20)])
  Scene { officer, river, sariakandi }
}

// The estimates that the server sends, from the top of the river down.
fn sent() -> List<Text> {
  arrivals = anonymous().send(Server.board.river()).stations.flat_map(it => it.arrivals)
  arrivals.map(it => "{it.estimate.height} by {it.estimate.basis.name}")
}

test "each estimate rests on the floods that have a level at both of its gauges" {
  play(() => {
    Scene { officer, river, .. } = noonkhawa_peaks_at(26.60)
    add_2017_and_2019(officer, river)
    further_down: List<Text> = ["20.20 by past_floods", "16.80 by danger_marks"]
    expect sent()[0] == "24.04 by past_floods" and sent()[1..] == further_down
    add_flood(officer, "2020", river, [26.80, 23.30])
    expect sent()[0] == "23.50 by past_floods"
    add_flood(officer, "2022", river, [26.80, 24.00])
    add_flood(officer, "2024", river, [none, 25.00, 22.00])
    expect sent()[0] == "23.84 by past_floods" and sent()[1..] == further_down
    officer.send(Server.gauges.remove(river.chilmari, Seen.of(described("Chilmari", 23.25))))
    expect sent() == further_down
  })
}

test "a gauge's newest reading raises its own estimate, and no other" {
  (age, height) = each((1h, "23.95"), (52h, "23.95"), (52h + 1m, "23.80"))
  play(() => {
    Scene { officer, river, .. } = noonkhawa_peaks_at(26.60)
    officer.send(Server.readings.report(river.chilmari, 23.95, scene_start - age, true))
    expect sent()[..2] == ["{height} by danger_marks", "19.60 by danger_marks"]
  })
}
