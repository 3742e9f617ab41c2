// A flood on the Jamuna, for scenes that need a whole river, and for screenshots.
import server/scenarios { TestClient }
import ../share/units { Level, Metres }
import ./account { signed_in }
import ./scenes { add_below, list_jamuna, report_all }

pub data Flood { officer: TestClient, chilmari: Text, bahadurabad: Text, sariakandi: Text }

// The crest passed Noonkhawa 14 hours ago and Chilmari 6 hours ago.
//
// | Gauge       | Peak due | Last read | Level then       |
// | Noonkhawa   | passed   | 2 h ago   | over danger      |
// | Chilmari    | passed   | just now  | over danger      |
// | Bahadurabad | in 8 h   | 9 h ago   | over danger      |
// | Sariakandi  | in 11 h  | 1 h ago   | near danger      |
// | Sirajganj   | in 23 h  | 14 h ago  | below danger     |
// | Aricha      | in 41 h  | 3 h ago   | below danger     |
pub fn flood() -> Flood {
  officer = signed_in("admin")
  river = list_jamuna(officer)
  sariakandi = add_below(officer, river.bahadurabad, 3, "Sariakandi", 16.25)
  sirajganj = add_below(officer, sariakandi, 12, "Sirajganj", 12.90)
  aricha = add_below(officer, sirajganj, 18, "Aricha", 8.95)
  report_all(officer, river.noonkhawa, wave(26.60, crest_in: -14, last_read: 2))
  report_all(officer, river.chilmari, wave(23.80, crest_in: -6, last_read: 0))
  report_all(officer, river.bahadurabad, wave(19.75, crest_in: 8, last_read: 9))
  report_all(officer, sariakandi, wave(16.40, crest_in: 11, last_read: 1))
  report_all(officer, sirajganj, wave(13.10, crest_in: 23, last_read: 14))
  report_all(officer, aricha, wave(8.90, crest_in: 41, last_read: 3))
  Flood { officer, chilmari: river.chilmari, bahadurabad: river.bahadurabad, sariakandi }
}

// Readings every six hours, on a bell curve that's 2 m high, and half of that a day from its top.
fn wave(top: Level, crest_in: Int, last_read: Int) -> List<(Int, Level)> {
  var levels = List<(Int, Level)>()
  for hours_ago in last_read..72 by 6 {
    square = (hours_ago + crest_in).pow(2)
    levels.push((hours_ago, top - Metres.units(200 * square / (square + 576))))
  }

  levels
}
