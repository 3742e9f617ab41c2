import calls { Edit }
import server/access_test { Customer }
import server/request_search
import server/scenarios { anonymous }
import server/two_worlds
import ./account { joined, signed_in }
import ./gauges { add_at_bottom, list_jamuna }
import ./main { play }
import ./people { invited }
import ./readings { report_all, withdrawal }
import ./volunteers { volunteer_at }
import ./phones
import ./notices

// This fails if a user can see or change what's another's, or use what's only for staff. It finds
// each export by itself. What the app is meant to share is listed here.
test "each route keeps users apart" with scenarios {
  set_time_limit(5m)
  access_test.run(play_on_a_river, set_up_users, [
    :shared("/_calls/account/join"),
    :shared("/_calls/reset/*"),
    :shared("/_calls/board/river"),
    :shared("/_calls/logbook/of_gauge"),
    :shared("/_calls/notices/current"),
  ])
}

test "no request breaks a rule or panics" (seed: request_search.Seed) with scenarios {
  set_time_limit(5m)
  request_search.run(play_on_a_river, seed, set_up_users)
}

// The first test lets a `:shared` route send anything. Each of the rest plays a scene twice,
// changing only a secret, and fails if any route then sends an outsider something different.
test "only an officer can tell what a member's email address is" with scenarios {
  set_time_limit(5m)
  two_worlds.run(play, worlds => {
    (admin, (bo, _)) = (signed_in("admin"), invited("bo"))
    _ = worlds.secretly_either(
      owner: admin,
      outsiders: [bo, anonymous()],
      () => admin.post_call(Server.people.invite("Ann", "ann@example.com", :volunteer)),
      () => admin.post_call(Server.people.invite("Ann", "amy@example.com", :volunteer)),
    )
  })
}

test "a visitor, or a volunteer from another gauge, can't tell who reported a level"
    with scenarios {
  set_time_limit(5m)
  two_worlds.run(play, worlds => {
    admin = signed_in("admin")
    river = list_jamuna(admin)
    (amina, _) = volunteer_at(admin, river.chilmari, "amina")
    (babul, _) = volunteer_at(admin, river.noonkhawa, "babul")
    report = Server.readings.report(river.chilmari, 23.10, readings.scene_start, true)
    _ = worlds.secretly_either(
      owner: admin,
      outsiders: [babul, anonymous()],
      () => amina.post_call(report),
      () => admin.post_call(report),
    )
  })
}

test "only its owner and the officers can tell what a phone number is" with scenarios {
  set_time_limit(5m)
  two_worlds.run(play, worlds => {
    admin = signed_in("admin")
    gauge = list_jamuna(admin).chilmari
    ((amina, amina_id), (babul, _)) =
      (volunteer_at(admin, gauge, "amina"), volunteer_at(admin, gauge, "babul"))
    report_all(amina, gauge, [(9, 23.10)])
    _ = worlds.secretly_either(
      owner: amina,
      outsiders: [babul, anonymous()],
      () => amina.post_call(Server.phones.set_mine(Edit.of(none, "01712 000001"))),
      () => amina.post_call(Server.phones.set_mine(Edit.of(none, "01712 000002"))),
    )

    // An Edit is refused if it doesn't begin from the saved value, which could confirm a guess.
    _ = babul.post_call(Server.phones.set_for(amina_id, Edit.of("01712 000001", none)))
  })
}

// List what a lower role may use after `except`, so that a route that's added later is refused too.
const only_for_admins = """
  /_calls/people/* except /_calls/people/list /_calls/people/invite /_calls/people/withdraw
  /_calls/people/set_disabled
  """

fn play_on_a_river(scene: fn()) {
  play(() => {
    _ = list_jamuna(signed_in("admin"))
    scene()
  })
}

// This is called for each of two volunteers, on one server. Each has a gauge of their own.
fn set_up_users(name: Str) -> Customer {
  (signed_out, admin) = (joined("old-{name}"), signed_in("admin"))
  gauge = add_at_bottom(admin, name)
  (user, _) = volunteer_at(admin, gauge, name)
  report_all(user, gauge, [(2, 23.00), (1, 23.10)])
  user.send(withdrawal(gauge, 2, 23.00))
  stretch = admin.send(Server.gauges.list()).last()?.stretch else panic("it's below the others")
  _ = admin.send(Server.gauges.set_travel(stretch.from_id, gauge, Edit.of(8.0, 9.0)))
  _ = user.send(Server.phones.set_mine(Edit.of(none, "01712 000001")))
  admin.send(Server.notices.publish("The ferry isn't running.", :update, 72))
  expect signed_out.post("/_calls/sign_out", "").status() == 204
  ((clerk, _), (leaver, leaver_id)) =
    (invited("clerk-{name}", :officer), invited("left-{name}", :officer))
  Customer {
    people: [user],
    staff: [copy admin, copy clerk],  // They may see every user's data.
    staff_only: [
      "/_calls/people/*",
      "/_calls/gauges/*",
      "/_calls/volunteers/*",
      "/_calls/phones/set_for",
      "/_calls/call_list/*",
      "/_calls/notices/* except /_calls/notices/current",
    ],
    refused: [(signed_out, "/_calls/account/my_name"), (clerk, only_for_admins)],
    leavers: [(leaver, admin.new_call(Server.people.set_disabled(leaver_id, true)))],
  }
}
