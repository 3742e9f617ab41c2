import tasks
import server/scenarios
import server/scenarios { anonymous, kill, start }
import ./account { joined, signed_in }
import ./gauges
import ./main { play }
import ./scenes { described, list_jamuna, report, scene_start, stations, volunteer_at, withdrawal }
import ./volunteers

with scenarios

fn latest_level(gauge_id: Str) -> Level? {
  station = stations().first_where(it => it.id == gauge_id)
  station?.status.latest?.level
}

test "a volunteer reports only their own gauge, and only while it's theirs" {
  play(() => {
    officer = signed_in("admin")
    river = list_jamuna(officer)
    (amina, id) = volunteer_at(officer, river.chilmari, "amina")
    report(amina, river.chilmari, [(2h, 23.10)])
    expect report(amina, river.noonkhawa, [(1h, 26.00)]) fails e
      and e.message == "That isn't one of your gauges. Ask the duty officer."
    expect report(joined("mal"), river.chilmari, [(1h, 23.00)]) fails e and e.kind is :forbidden
    expect report(anonymous(), river.chilmari, [(1h, 23.00)]) fails e and e.kind is :signed_out
    officer.send(Server.volunteers.unassign(river.chilmari, id))
    expect report(amina, river.chilmari, [(1h, 23.00)]) fails e and e.kind is :forbidden
    expect latest_level(river.chilmari) == some(23.10) and latest_level(river.noonkhawa) is none
  })
}

test "the latest reading is the last one observed, and can't be from the future or long ago" {
  play(() => {
    officer = signed_in("admin")
    gauge = list_jamuna(officer).chilmari
    report(officer, gauge, [(1h, 23.10), (167h, 22.90)])
    expect report(officer, gauge, [(each(-1h, -900_000h), 23.00)]) fails e
      and e.message == "That time hasn't come yet. It's now 1 Mar, 15:00 in Bangladesh."
    expect report(officer, gauge, [(169h, 23.00)]) fails e and e.message.contains("over a week")
    expect latest_level(gauge) == some(23.10)
  })
}

test "a surprising level is only saved once it has been checked" {
  play(() => {
    officer = signed_in("admin")
    gauge = list_jamuna(officer).chilmari
    expect officer.send(Server.readings.report(gauge, 2.31, none, false)) fails e
      and e.message == "That's 20.94 m from the danger mark of 23.25 m."
    report(officer, gauge, [(9h, 21.50), (3h, 23.10)])
    expect officer.send(Server.readings.report(gauge, 22.09, none, false)) fails e
      and e.message == "That's 1.01 m from the 23.10 m that was read on 1 Mar, 12:00."
    officer.send(Server.readings.report(gauge, 22.10, none, false))
    expect latest_level(gauge) == some(22.10)
  })
}

test "of two volunteers who disagree about the same minute, one is told" {
  play(() => {
    officer = signed_in("admin")
    gauge = list_jamuna(officer).chilmari
    readers = ["amina", "babul"].map(name => volunteer_at(officer, gauge, name).0)
    levels: [Level] = [23.10, 23.15]
    simulate(only: [], () => {
      replies = tasks.map_index(2, i => {
        readers[i].post_call(Server.readings.report(gauge, levels[i], scene_start, false))
      })

      winner = replies.find_where(reply => reply.status() < 300) else never
      expect replies[1 - winner].contains("already has a reading of {levels[winner]} m")
      expect latest_level(gauge) == levels[winner]
    })
  })
}

test "a reading outlasts a restart, and is withdrawn only by its reporter or an officer" {
  play(() => {
    officer = signed_in("admin")
    gauge = list_jamuna(officer).chilmari
    (amina, babul) =
      (volunteer_at(officer, gauge, "amina").0, volunteer_at(officer, gauge, "babul").0)
    report(amina, gauge, [(3h, 23.00), (2h, 23.10), (1h, 23.20)])
    kill()
    start([])
    expect babul.send(withdrawal(gauge, 1h, 23.20)) fails e and e.kind is :forbidden
    expect amina.send(withdrawal(gauge, 1h, 23.90)) fails e and e.code == "changed_elsewhere"
    expect latest_level(gauge) == some(23.20)
    amina.send(withdrawal(gauge, 1h, 23.20))
    officer.send(withdrawal(gauge, 2h, 23.10))
    expect latest_level(gauge) == some(23.00)
  })
}

test "a gauge's readings go with it, and no others do" {
  play(() => {
    officer = signed_in("admin")
    river = list_jamuna(officer)
    for gauge in [river.noonkhawa, river.chilmari] { report(officer, gauge, [(1h, 23.10)]) }
    officer.send(Server.gauges.remove(river.noonkhawa, Seen.of(described("Noonkhawa", 26.05))))
    expect latest_level(river.chilmari) == some(23.10)
    expect report(officer, river.noonkhawa, [(0h, 26.00)]) fails e
      and e.message == "That gauge is no longer on the list."
  })
}
