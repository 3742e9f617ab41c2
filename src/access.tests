import calls { Edit, ExportCall, Seen }
import server/access_test { Customer }
import server/request_search
import server/scenarios { TestClient, anonymous }
import server/two_worlds
import ../share/phone { PhoneNumber }
import ./account { joined, signed_in }
import ./call_list
import ./gauges { Placement }
import ./logbook
import ./main { play }
import ./notices
import ./past_floods { Crest, Record }
import ./people { invited, invited_only }
import ./phones
import ./readings
import ./roles { Role }
import ./scenes {
  add_at_bottom, crested, described, list_jamuna, report, scene_start, volunteer_at, withdrawal,
}
import ./volunteers

// This fails if a user can see or change what's another's, or use what's only for staff. It finds
// each export by itself. What the app is meant to share is listed here.
test "each route keeps users apart" with scenarios {
  set_time_limit(5m)
  access_test.run(play_on_a_river, set_up_users, [
    :shared("/_calls/account/join"),
    :shared("/_calls/reset/*"),
    :shared("/_calls/board/river"),
    :shared("/_calls/board/time"),
    :shared("/_calls/logbook/of_gauge"),
    :shared("/_calls/notices/current"),
  ])
}

test "no request breaks a rule or panics" (seed: request_search.Seed) with scenarios {
  set_time_limit(5m)
  request_search.run(play_on_a_river, seed, set_up_users)
}

// Each of the outsiders is refused the call, with their own status, and nothing that an officer can
// see changes. The officer then sends it, which shows that there was nothing else wrong with it.
fn expect_only<T: Owned + Copy>(
  officer: TestClient,
  outsiders: [(TestClient, Int)],
  call: ExportCall<T>,
) {
  before = all_in_sight(officer)
  for (outsider, status) in outsiders { expect outsider.post_call(call).status() == status }
  expect all_in_sight(officer) == before
  expect officer.post_call(call).status() < 300
}

fn all_in_sight(officer: TestClient) -> List<Text> {
  [
    copy officer.post_call(Server.call_list.roster()).body,
    copy officer.post_call(Server.gauges.list()).body,
    copy officer.post_call(Server.notices.history()).body,
    copy officer.post_call(Server.past_floods.list()).body,
    copy officer.post_call(Server.people.list()).body,
  ]
}

test "each of the officer's routes refuses everyone else a request that works" with scenarios {
  play(() => {
    admin = signed_in("admin")
    river = list_jamuna(admin)
    (gauge, (officer, _)) = (river.chilmari, invited("rina", :officer))
    (amina, amina_id) = volunteer_at(admin, gauge, "amina")
    ((demoted, demoted_id), (disabled, disabled_id)) =
      (invited("dipa", :officer), invited("selim", :officer))
    admin.send(Server.people.set_role(demoted_id, :volunteer))
    admin.send(Server.people.set_disabled(disabled_id, true))
    others = [
      (anonymous(), 401),
      (joined("mal"), 403),
      (amina, 403),
      (demoted, 403),
      (disabled, 401),
    ]

    (first, corrected) = (crested("2019", river, [27.10]), crested("2019", river, [27.10, 24.70]))
    expect_only(officer, others, Server.past_floods.add(first))
    expect_only(officer, others, Server.past_floods.list())
    flood = officer.send(Server.past_floods.list())[0].id
    expect_only(officer, others, Server.past_floods.update(flood, Edit.of(first, corrected)))
    expect_only(officer, others, Server.past_floods.remove(flood, Seen.of(corrected)))

    place = Placement { hours: 3, side: :above, neighbor: river.noonkhawa }
    expect_only(officer, others, Server.gauges.list())
    expect_only(officer, others, Server.gauges.update(gauge, higher_mark()))
    expect_only(
      officer,
      others,
      Server.gauges.set_travel(river.noonkhawa, gauge, Edit.of(8.0, 9.0)),
    )
    expect_only(officer, others, Server.gauges.move(river.bahadurabad, place))
    expect_only(
      officer,
      others,
      Server.gauges.remove(river.bahadurabad, Seen.of(described("Bahadurabad", 19.05))),
    )
    expect_only(officer, others, Server.gauges.add(described("Border", 28.00), place))

    expect_only(officer, others, Server.call_list.roster())
    expect_only(officer, others, Server.call_list.note_call(amina_id, :will_read))
    expect_only(officer, others, Server.phones.set_for(amina_id, Edit.of(none, "01712 000001")))
    expect_only(officer, others, Server.volunteers.assign(river.noonkhawa, amina_id))
    expect_only(officer, others, Server.volunteers.unassign(gauge, amina_id))

    expect_only(officer, others, Server.notices.publish("Move to the shelter.", :warning, 6))
    expect_only(officer, others, Server.notices.history())
    notice = officer.send(Server.notices.current())[0].id
    expect_only(officer, others, Server.notices.take_down(notice))

    invitee = invited_only(officer, "babul")
    expect_only(officer, others, Server.people.list())
    expect_only(officer, others, Server.people.invite("Cy", "cy@example.com", :volunteer))
    expect_only(officer, others, Server.people.withdraw(invitee))
    expect_only(officer, others, Server.people.set_disabled(invited("tuli").1, true))

    below_admin = others[..] + [(copy officer, 403)]
    expect_only(admin, below_admin, Server.people.invite("Di", "di@example.com", :officer))
    expect_only(admin, below_admin, Server.people.set_role(amina_id, :officer))
  })
}

test "someone who has left can no longer report their gauge, or withdraw their readings"
    with scenarios {
  play(() => {
    admin = signed_in("admin")
    gauge = list_jamuna(admin).chilmari
    (leaver, id) = invited("amina", each(Role.volunteer, :officer))
    admin.send(Server.volunteers.assign(gauge, id))
    report(leaver, gauge, [(2h, 23.00)])
    admin.send(Server.people.set_disabled(id, true))
    expect_only(admin, [(copy leaver, 401)], Server.readings.report(gauge, 23.10, none, true))
    expect_only(admin, [(copy leaver, 401)], withdrawal(gauge, 2h, 23.00))
    expect leaver.send(Server.logbook.of_gauge(gauge)).entries.map(it => it.reporter) == [none]
  })
}

// The first test lets a `:shared` route send anything. Each of the rest plays a scene twice,
// changing only a secret, and fails if any route then sends an outsider something different.
test "only an officer can tell what a member's email address is" with scenarios {
  set_time_limit(5m)
  two_worlds.run(play, worlds => {
    (admin, (bo, bo_id)) = (signed_in("admin"), invited("bo"))
    gauge = list_jamuna(admin).chilmari
    _ = worlds.secretly_either(
      owner: admin,
      outsiders: [bo, anonymous()],
      () => admin.post_call(Server.people.invite("Ann", "ann@example.com", :volunteer)),
      () => admin.post_call(Server.people.invite("Ann", "amy@example.com", :volunteer)),
    )

    send_edits([bo, anonymous()], gauge, bo_id)
  })
}

test "a visitor, or a volunteer from another gauge, can't tell who reported a level"
    with scenarios {
  set_time_limit(5m)
  two_worlds.run(play, worlds => {
    admin = signed_in("admin")
    river = list_jamuna(admin)
    (amina, _) = volunteer_at(admin, river.chilmari, "amina")
    (babul, _) = volunteer_at(admin, river.noonkhawa, "babul")
    reporting = Server.readings.report(river.chilmari, 23.10, scene_start, true)
    _ = worlds.secretly_either(
      owner: admin,
      outsiders: [babul, anonymous()],
      () => amina.post_call(reporting),
      () => admin.post_call(reporting),
    )
  })
}

test "only an officer can tell who wrote a notice" with scenarios {
  set_time_limit(5m)
  two_worlds.run(play, worlds => {
    (admin, (rina, _)) = (signed_in("admin"), invited("rina", :officer))
    gauge = list_jamuna(admin).chilmari
    (amina, amina_id) = volunteer_at(admin, gauge, "amina")
    publishing = Server.notices.publish("Move to the shelter.", :warning, 6)
    _ = worlds.secretly_either(
      owner: admin,
      outsiders: [amina, anonymous()],
      () => rina.post_call(publishing),
      () => admin.post_call(publishing),
    )

    send_edits([amina, anonymous()], gauge, amina_id)
  })
}

test "only its owner and the officers can tell what a phone number is" with scenarios {
  set_time_limit(5m)
  other_number = each("01712 000002", "")  // With none, the secret is whether she has one at all.
  two_worlds.run(play, worlds => {
    admin = signed_in("admin")
    gauge = list_jamuna(admin).chilmari
    ((amina, amina_id), (babul, _)) =
      (volunteer_at(admin, gauge, "amina"), volunteer_at(admin, gauge, "babul"))
    report(amina, gauge, [(9h, 23.10)])
    _ = worlds.secretly_either(
      owner: amina,
      outsiders: [babul, anonymous()],
      () => amina.post_call(Server.phones.set_mine(Edit.of(none, "01712 000001"))),
      () => amina.post_call(Server.phones.set_mine(Edit.of(none, PhoneNumber.of(other_number)))),
    )

    // An Edit is refused if it doesn't begin from the saved value, which could confirm a guess.
    _ = babul.post_call(Server.phones.set_for(amina_id, Edit.of("01712 000001", none)))
  })
}

// two_worlds can't work out these two requests by itself.
fn send_edits(outsiders: [TestClient], chilmari: Str, person_id: Str) {
  for outsider in outsiders {
    _ = outsider.post_call(Server.phones.set_for(person_id, Edit.of(none, "01712 000001")))
    _ = outsider.post_call(Server.gauges.update(chilmari, higher_mark()))
  }
}

fn higher_mark() -> Edit<gauges.Details> {
  Edit.of(described("Chilmari", 23.25), described("Chilmari", 23.70))
}

// List what a lower role may use after `except`, so that a route that's added later is refused too.
const only_for_admins = """
  /_calls/people/* except /_calls/people/list /_calls/people/invite /_calls/people/withdraw
  /_calls/people/set_disabled
  """

fn play_on_a_river(scene: fn()) {
  play(() => {
    _ = list_jamuna(signed_in("admin"))
    scene()
  })
}

// This is called for each of two volunteers, on one server. Each has a gauge of their own.
fn set_up_users(name: Str) -> Customer {
  (signed_out, admin) = (joined("old-{name}"), signed_in("admin"))
  gauge = add_at_bottom(admin, name)
  (user, user_id) = volunteer_at(admin, gauge, name)
  report(user, gauge, [(2h, 23.00), (1h, 23.10)])
  user.send(withdrawal(gauge, 2h, 23.00))
  stretch = admin.send(Server.gauges.list()).last()?.stretch else panic("it's below the others")
  _ = admin.send(Server.gauges.set_travel(stretch.from_id, gauge, Edit.of(8.0, 9.0)))
  _ = user.send(Server.phones.set_mine(Edit.of(none, "01712 000001")))
  flood = Record { name, crests: [Crest { gauge_id: gauge, level: 24.70 }] }
  _ = admin.send(Server.past_floods.add(flood))
  admin.send(Server.notices.publish("The ferry isn't running.", :update, 72))
  expect signed_out.post("/_calls/sign_out", "").status() == 204
  ((clerk, _), (leaver, leaver_id)) =
    (invited("clerk-{name}", :officer), invited("left-{name}", :officer))

  // The generated tests can't work out these requests, so they're given one of each to copy. Those
  // that edit a value are undone, so that they work again.
  _ = admin.send(Server.phones.set_for(user_id, Edit.of("01712 000001", "01712 000002")))
  _ = admin.send(Server.phones.set_for(user_id, Edit.of("01712 000002", "01712 000001")))
  admin.send(Server.people.withdraw(invited_only(admin, "gone-{name}")))
  admin.send(Server.people.set_role(invited_only(admin, "asked-{name}"), :officer))
  (usual, higher) = (described(name, 23.25), described(name, 23.70))
  _ = admin.send(Server.gauges.update(gauge, Edit.of(usual, higher)))
  _ = admin.send(Server.gauges.update(gauge, Edit.of(higher, usual)))

  Customer {
    people: [user],
    staff: [copy admin, copy clerk],  // They may see every user's data.
    staff_only: [
      "/_calls/people/*",
      "/_calls/gauges/*",
      "/_calls/past_floods/*",
      "/_calls/volunteers/*",
      "/_calls/phones/set_for",
      "/_calls/call_list/*",
      "/_calls/notices/* except /_calls/notices/current",
    ],
    refused: [(signed_out, "/_calls/account/my_name"), (clerk, only_for_admins)],
    leavers: [(leaver, admin.new_call(Server.people.set_disabled(leaver_id, true)))],
  }
}
