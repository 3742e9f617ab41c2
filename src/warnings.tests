// Keeping a warning up when the readings are patchy. Chilmari is 8 hours below Noonkhawa, and
// Bahadurabad is 14 hours below Chilmari. A scene starts at 15:00.
import test_tabs { css, open_tab }
import server/scenarios
import server/scenarios { TestClient }
import ./account { signed_in }
import ./gauges { Jamuna, list_jamuna }
import ./main { play }
import ./readings { report_all, scene_start }

with scenarios, test_tabs

// What the board says of the peak at one gauge, where the top one is 1.
fn outlook(place: Int) -> List<Text> {
  tab = open_tab("/")
  lines = tab.texts(css(".station:nth-child({place}) .outlook p"))
  tab.close()
  lines
}

// Each gauge on the call list, followed by the reason to ring about it.
fn call_list(officer: TestClient) -> List<Text> {
  tab = officer.open_tab("/calls")
  lines = tab.texts(css(".call h2, .reason"))
  tab.close()
  lines
}

// Noonkhawa's crest was due at Chilmari 12 hours ago.
fn silent_through_a_crest() -> (TestClient, Jamuna) {
  officer = signed_in("admin")
  river = list_jamuna(officer)
  report_all(officer, river.noonkhawa, [(24, 26.00), (20, 26.40), (17, 26.20)])
  report_all(officer, river.chilmari, [(30, 22.90), (1, 23.40), (0, 23.25)])
  (officer, river)
}

const both_peaks: List<Text> = [
  "Peak expected today at 17:00",
  "in 2 h, from Noonkhawa",
  "Another tomorrow at 04:00, from Chilmari",
]

test "a gauge that was silent through a crest doesn't put off the warning below it" {
  play(() => {
    (officer, _) = silent_through_a_crest()
    expect outlook(3) == both_peaks
    expect outlook(2) == ["Peaked today at 14:00", "at 23.40 m"]
    expect call_list(officer)[..2] == ["Bahadurabad", "Peak near, reading overdue"]
  })
}

test "a gauge was watching if it was read within 6 hours of when the peak was due, either way" {
  (from_due, was_watching) = each((-6h, true), (-6h - 1m, false), (6h, true), (6h + 1m, false))
  play(() => {
    (officer, river) = silent_through_a_crest()
    officer.send(Server.readings.report(river.chilmari, 23.20, scene_start - 12h + from_due, true))
    if was_watching {
      expect outlook(3) == ["Peak expected tomorrow at 04:00", "in 13 h, from Chilmari"]
    } else {
      expect outlook(3) == both_peaks
    }
  })
}
