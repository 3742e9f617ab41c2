// Setting up a scene with gauges, volunteers, readings and past floods, and asking what it came to.
// account.tests and people.tests sign people in.
import calls { Seen }
import server/scenarios { TestClient, anonymous }
import ../share/units { Level, Observation, TravelHours }
import ./account { signed_in }
import ./board { Station }
import ./gauges { Details, Placement }
import ./past_floods { Crest, Record }
import ./people { invited }
import ./readings
import ./state { PlaceName }
import ./volunteers

// A scene starts just after this, which is 15:00 on 1 March in Bangladesh.
pub const scene_start = Moment.from_seconds(1_803_891_600)

// The ids of three gauges. A peak takes 8 hours from the first to the second, and 14 more to the
// third.
pub data Jamuna { noonkhawa: Text, chilmari: Text, bahadurabad: Text }

pub fn list_jamuna(officer: TestClient) -> Jamuna {
  noonkhawa = officer.send(Server.gauges.add(described("Noonkhawa", 26.05), none))
  chilmari = add_below(officer, noonkhawa, 8, "Chilmari", 23.25)
  Jamuna {
    noonkhawa,
    chilmari,
    bahadurabad: add_below(officer, chilmari, 14, "Bahadurabad", 19.05),
  }
}

pub fn add_below(
  officer: TestClient,
  neighbor: Str,
  hours: TravelHours,
  name: PlaceName,
  danger_mark: Level,
) -> Text {
  place = Placement { hours, side: :below, neighbor }
  officer.send(Server.gauges.add(described(name, danger_mark), place))
}

pub fn add_at_bottom(officer: TestClient, name: Str) -> Text {
  listed = officer.send(Server.gauges.list())
  add_below(officer, listed[listed.size - 1].id, 8, name, 23.25)
}

pub fn described(name: PlaceName, danger_mark: Level) -> Details {
  Details { name, district: "Kurigram", danger_mark, fresh_hours: 6 }
}

// Invites someone, and gives them a gauge. Returns them and their id.
pub fn volunteer_at(officer: TestClient, gauge_id: Str, name: Str) -> (TestClient, Text) {
  (volunteer, id) = invited(name)
  officer.send(Server.volunteers.assign(gauge_id, id))
  (volunteer, id)
}

// Gives the admin a gauge, so that one tab can visit every screen. Nobody else may have joined yet.
pub fn give_to_admin(admin: TestClient, gauge_id: Str) {
  admin.send(Server.volunteers.assign(gauge_id, admin.send(Server.people.list())[0].id))
}

// Reports each level, and stands by it if it's surprising. Its age is how long before the scene's
// start it was observed, which is negative for one that's read during the scene.
pub fn report(reporter: TestClient, gauge_id: Str, levels: [(Duration, Level)]) {
  for (age, level) in levels {
    reporter.send(Server.readings.report(gauge_id, level, scene_start - age, true))
  }
}

pub fn withdrawal(gauge_id: Str, age: Duration, level: Level) -> calls.ExportCall<()> {
  Server.readings.withdraw(gauge_id, Seen.of(Observation { at: scene_start - age, level }))
}

pub data TwoGauges { officer: TestClient, noonkhawa: Text, chilmari: Text }

pub fn two_gauges() -> TwoGauges {
  officer = signed_in("admin")
  noonkhawa = officer.send(Server.gauges.add(described("Noonkhawa", 26.05), none))
  TwoGauges { officer, noonkhawa, chilmari: add_below(officer, noonkhawa, 8, "Chilmari", 23.25) }
}

// Noonkhawa has just one reading, and so it has no trend.
pub fn chilmari_reads(levels: [(Duration, Level)]) -> TwoGauges {
  scene = two_gauges()
  report(scene.officer, scene.noonkhawa, [(0h, 25.00)])
  report(scene.officer, scene.chilmari, levels)
  scene
}

pub const noonkhawa_crest: List<(Duration, Level)> = [(8h, 26.10), (4h, 26.60), (0h, 26.40)]

pub data FourGauges { officer: TestClient, river: Jamuna, sariakandi: Text }

// The peak was at 11:00. Sariakandi is 3 hours below Bahadurabad.
pub fn noonkhawa_peaks_at(level: Level) -> FourGauges {
  officer = signed_in("admin")
  river = list_jamuna(officer)
  sariakandi = add_below(officer, river.bahadurabad, 3, "Sariakandi", 16.25)
  report(officer, river.noonkhawa, [(8h, level - 0.50), (4h, level), (0h, level - 0.20)])
  FourGauges { officer, river, sariakandi }
}

// A dip of 1 cm, far under the danger mark, is due at Sariakandi in an hour.
pub fn with_a_dip_ahead(peak: Level) -> TestClient {
  FourGauges { officer, river, .. } = noonkhawa_peaks_at(peak)
  report(officer, river.bahadurabad, [(8h, 16.00), (2h, 16.02), (0h, 16.01)])
  officer
}

pub data Chilmari { id: Text, officer: TestClient, amina: TestClient }

// Amina reads Chilmari. Its only reading is 23.00 m, which an officer reported.
pub fn amina_at_chilmari(age: Duration = 3h) -> Chilmari {
  officer = signed_in("admin")
  id = list_jamuna(officer).chilmari
  report(officer, id, [(age, 23.00)])
  Chilmari { id, officer, amina: volunteer_at(officer, id, "amina").0 }
}

// The levels go from the top of the river down, and any that are left off are unknown.
pub fn crested(name: PlaceName, river: Jamuna, levels: [Level?]) -> Record {
  var crests = List<Crest>()
  for i, gauge_id in [river.noonkhawa, river.chilmari, river.bahadurabad] {
    crests.push(Crest { gauge_id, level: if i < levels.size { levels[i] } else { none } })
  }

  Record { name, crests }
}

pub fn add_flood(officer: TestClient, name: PlaceName, river: Jamuna, levels: [Level?]) {
  _ = officer.send(Server.past_floods.add(crested(name, river, levels)))
}

pub fn add_2017_and_2019(officer: TestClient, river: Jamuna) {
  add_flood(officer, "2017", river, [26.20, 23.50])
  add_flood(officer, "2019", river, [27.10, 24.70, 20.70])
}

// What the server now sends a visitor, from the top of the river down.
pub fn stations() -> List<Station> { anonymous().send(Server.board.river()).stations }
