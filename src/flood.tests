// A flood on the Jamuna, for scenes that need a whole river, and for screenshots.
import server/scenarios { TestClient }
import ../share/units { Level, Metres }
import ./account { signed_in }
import ./scenes { add_below, list_jamuna, report }

pub data Flood { officer: TestClient, chilmari: Text, bahadurabad: Text, sariakandi: Text }

// The crest passed Noonkhawa 14 hours ago and Chilmari 6 hours ago.
//
// | Gauge       | Peak due | Last read | Level then       |
// | Noonkhawa   | passed   | 2 h ago   | over danger      |
// | Chilmari    | passed   | just now  | over danger      |
// | Bahadurabad | in 8 h   | 9 h ago   | over danger      |
// | Sariakandi  | in 11 h  | 1 h ago   | near danger      |
// | Sirajganj   | in 23 h  | 14 h ago  | below danger     |
// | Aricha      | in 41 h  | 3 h ago   | below danger     |
pub fn flood() -> Flood {
  officer = signed_in("admin")
  river = list_jamuna(officer)
  sariakandi = add_below(officer, river.bahadurabad, 3, "Sariakandi", 16.25)
  sirajganj = add_below(officer, sariakandi, 12, "Sirajganj", 12.90)
  aricha = add_below(officer, sirajganj, 18, "Aricha", 8.95)
  report(officer, river.noonkhawa, bell_curve(26.60, crest_in: -14, last_read: 2))
  report(officer, river.chilmari, bell_curve(23.80, crest_in: -6, last_read: 0))
  report(officer, river.bahadurabad, bell_curve(19.75, crest_in: 8, last_read: 9))
  report(officer, sariakandi, bell_curve(16.40, crest_in: 11, last_read: 1))
  report(officer, sirajganj, bell_curve(13.10, crest_in: 23, last_read: 14))
  report(officer, aricha, bell_curve(8.90, crest_in: 41, last_read: 3))
  Flood { officer, chilmari: river.chilmari, bahadurabad: river.bahadurabad, sariakandi }
}

// Readings every six hours, on a bell curve that's 2 m high, and half of that a day from its top.
fn bell_curve(top: Level, crest_in: Int, last_read: Int) -> List<(Duration, Level)> {
  var levels = List<(Duration, Level)>()
  for hours_ago in last_read..72 by 6 {
    square = (hours_ago + crest_in).pow(2)
    levels.push((1h * hours_ago, top - Metres.units(200 * square / (square + 576))))
  }

  levels
}
