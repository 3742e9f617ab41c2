import calls { Edit }
import test_tabs { BrowserTab, css }
import server/scenarios
import server/scenarios { TestClient, anonymous, host, move_clock, wait }
import ../share/units { Level }
import ./account { signed_in }
import ./flood { flood }
import ./main { play }
import ./people { invited }
import ./phones
import ./scenes { Jamuna, list_jamuna, report, volunteer_at, with_a_dip_ahead }
import ./screens { calls_to_make }

with scenarios, test_tabs

test "the officer phones the silent gauge in the crest's way, and it drops down the list" {
  play(() => {
    river = flood()
    (amina, _) = volunteer_at(river.officer, river.bahadurabad, "amina")
    _ = amina.send(Server.phones.set_mine(Edit.of(none, "01712 000001")))
    _ = volunteer_at(river.officer, river.sariakandi, "babul")
    tab = river.officer.open_tab("/calls")
    expect tab.texts(css(".call h2")) == ["Bahadurabad", "Sirajganj", "Sariakandi"]
    expect tab.texts(css(".reason"))
      == ["Peak near, reading overdue", "Reading overdue", "Peak near, read recently"]
    expect tab.texts(css(".condition")) == ["Unknown", "Unknown", "Near danger"]
    expect tab.texts(css(".contact strong")) == ["amina", "babul"]
    expect tab.attribute("01712 000001", "href") == "tel:01712000001"
    expect tab.has_text(css(".call:nth-child(2)"), "Nobody reads this gauge.")
    expect tab.has_text(css(".call:nth-child(3)"), "Add a phone number")

    tab.click("Enter a reading for Bahadurabad")
    tab.type("Water level at Bahadurabad (m)", "19.55")
    tab.click("Send the reading")
    expect tab.texts(css(".call h2")) == ["Sirajganj", "Bahadurabad", "Sariakandi"]
    expect tab.count(css("dialog")) == 0
  })
}

test "each number links to what a phone should dial, with its + if it starts with one" {
  play(() => {
    officer = signed_in("admin")
    gauge = list_jamuna(officer).bahadurabad
    for (name, number) in [("amina", "+880 1712-345678"), ("babul", "01712 000001")] {
      _ = volunteer_at(officer, gauge, name).0.send(Server.phones.set_mine(Edit.of(none, number)))
    }

    tab = officer.open_tab("/calls")
    expect tab.attribute("+880 1712-345678", "href") == "tel:+8801712345678"
    expect tab.attribute("01712 000001", "href") == "tel:01712000001"
  })
}

test "an open list follows a volunteer's report, without losing what the officer is typing" {
  play(() => {
    river = flood()
    tab = river.officer.open_tab("/calls")
    sirajganj = river.officer.send(Server.call_list.roster()).calls[4].station.id
    tab.click("Enter a reading for Sirajganj")
    tab.type("Water level at Sirajganj (m)", "12.1")
    report(volunteer_at(river.officer, sirajganj, "amina").0, sirajganj, [(1h, 12.05)])
    wait(3s)
    expect tab.texts(css(".call h2")) == ["Bahadurabad", "Sariakandi"]
    expect tab.value("Water level at Sirajganj (m)") == "12.1"
  })
}

test "officers see each other's calls for a while, and the gauge stays at the top" {
  play(() => {
    river = flood()
    _ = volunteer_at(river.officer, river.bahadurabad, "amina")
    (first, second) =
      (river.officer.open_tab("/calls"), invited("rina", :officer).0.open_tab("/calls"))
    first.click("amina didn't answer")
    wait(3s)
    expect second.texts(css(".last-call")) == ["No answer (Admin rang just now)"]
    second.click("amina will read it")
    wait(3s)
    expect first.texts(css(".call:nth-child(1) .last-call"))
      == ["Will read it (rina rang just now)"]

    first.close()
    second.close()
    wait(7h)
    expect river.officer.open_tab("/calls").texts(css(".last-call")) == ["Not rung lately"]
  })
}

test "a note of a call is still shown 6 hours later, and not a minute after that" {
  (later, note): (Duration, Text) =
    each((6h, "Will read it (Admin rang 5 h 59 min ago)"), (6h + 1m, "Not rung lately"))
  play(() => {
    officer = signed_in("admin")
    (_, id) = volunteer_at(officer, list_jamuna(officer).chilmari, "amina")
    officer.send(Server.call_list.note_call(id, :will_read))
    wait(later)
    expect officer.open_tab("/calls").texts(css(".last-call")) == [note]
  })
}

test "the call list changes as time passes with no readings" {
  play(() => {
    officer = flood().officer
    wait(11h)
    expect officer.open_tab("/calls").texts(css(".call h2"))
      == ["Bahadurabad", "Sariakandi", "Sirajganj", "Noonkhawa", "Chilmari", "Aricha"]
  })
}

test "a gauge in a crest's way keeps the lead when the one above it has only seen a later peak" {
  play(() => {
    officer = signed_in("admin")
    river = list_jamuna(officer)
    report(officer, river.noonkhawa, [
      (22h, 26.00),
      (19h, 26.90),
      (14h, 26.00),
      (9h, 26.20),
      (5h, 26.00),
    ])
    report(officer, river.chilmari, [(20h, 22.80), (4h, 23.00), (1h, 23.20), (0h, 23.10)])
    report(officer, river.bahadurabad, [(7h, 18.00)])
    tab = officer.open_tab("/calls")
    expect tab.texts(css(".call h2, .reason, .outlook p")) == [
      "Bahadurabad",
      "Peak near, reading overdue",
      "Peak expected today at 18:00",
      "in 3 h, from Noonkhawa",
      "about 19.90 m, 85 cm above the danger mark",
      "Another tomorrow at 04:00, from Chilmari",
    ]
  })
}

test "a serious peak leads its group on the call list" {
  peak: Level = each(26.90, 25.55, 25.54)
  play(() => {
    tab = with_a_dip_ahead(peak).open_tab("/calls")
    expect tab.texts(css(".call h2")).join(", ")
      == if peak == 25.54 { "Sariakandi, Chilmari" } else { "Chilmari, Sariakandi" }
    expect tab.texts(css(".reason")) == ["Peak near, reading overdue", "Peak near, reading overdue"]
  })
}

test "only an officer sees the call list" {
  play(() => {
    expect signed_in("admin").open_tab("/calls").has_text(css(".empty"), "Nobody needs a call.")
    expect account.joined("amina").send(Server.call_list.roster()) fails e and e.kind is :forbidden
    expect anonymous().send(Server.call_list.roster()) fails e and e.kind is :signed_out
  })
}

// Lists three gauges with these readings, and gives the lowest to Amina.
fn river_with(
  noonkhawa: [(Duration, Level)],
  chilmari: [(Duration, Level)],
  bahadurabad: [(Duration, Level)],
) -> (TestClient, Jamuna) {
  officer = signed_in("admin")
  river = list_jamuna(officer)
  (amina, _) = volunteer_at(officer, river.bahadurabad, "amina")
  _ = amina.send(Server.phones.set_mine(Edit.of(none, "01712 345678")))
  report(officer, river.noonkhawa, noonkhawa)
  report(officer, river.chilmari, chilmari)
  report(officer, river.bahadurabad, bahadurabad)
  (officer, river)
}

fn all_overdue_by_15_03() -> (TestClient, Jamuna) {
  river_with([(6h - 2m, 25.00)], [(6h - 3m, 22.00)], [(6h - 3m, 19.20)])
}

fn open_and_go_offline(officer: TestClient) -> BrowserTab {
  tab = officer.open_tab("/calls")
  tab.set_network(:offline)
  tab
}

const nobody = "Nobody needs a call. No gauge is overdue, and no peak is near one."
const out_of_date = "This page couldn't be brought up to date. It will keep trying."

fn expect_all_three_overdue(tab: BrowserTab) {
  expect calls_to_make(tab) == [
    "Bahadurabad",
    "Overdue, last seen above danger",
    "Noonkhawa",
    "Reading overdue",
    "Chilmari",
    "Reading overdue",
  ]
  expect tab.texts(css(".condition")) == ["Unknown", "Unknown", "Unknown"]
  expect tab.texts(css(".call:nth-child(1) .contact strong, .call:nth-child(1) .dial"))
    == ["amina", "01712 345678"]
  expect not tab.is_visible(nobody) and tab.is_visible(out_of_date)
}

test "with no connection, gauges join the list as they become overdue" {
  play(() => {
    tab = open_and_go_offline(all_overdue_by_15_03().0)
    expect tab.is_visible(nobody) and calls_to_make(tab).is_empty()
    wait(6m)
    expect_all_three_overdue(tab)
  })
}

test "with no connection, a gauge whose peak is near takes the lead once it's overdue" {
  play(() => {
    (officer, _) =
      river_with([(12h, 26.10), (9h, 26.40), (7h, 26.30)], [(6h - 3m, 23.00)], [(1h, 18.00)])
    tab = open_and_go_offline(officer)
    expect calls_to_make(tab)
      == ["Noonkhawa", "Overdue, last seen above danger", "Chilmari", "Peak near, read recently"]
    wait(6m)
    expect calls_to_make(tab)
      == ["Chilmari", "Peak near, reading overdue", "Noonkhawa", "Overdue, last seen above danger"]
  })
}

test "with no connection, a gauge joins the list as its peak comes within 12 hours" {
  play(() => {
    (officer, _) =
      river_with([(13h, 26.10), (10h - 3m, 26.40), (1h, 26.30)], [(1h, 23.00)], [(1h, 18.00)])
    tab = open_and_go_offline(officer)
    expect calls_to_make(tab) == ["Chilmari", "Peak near, read recently"]
    wait(6m)
    expect calls_to_make(tab)
      == ["Chilmari", "Peak near, read recently", "Bahadurabad", "Peak near, read recently"]
    expect tab.texts(css(".call:nth-child(2) .contact strong, .call:nth-child(2) .dial"))
      == ["amina", "01712 345678"]
  })
}

test "the call list catches up with a reading that it missed, once the connection returns" {
  play(() => {
    (officer, river) = all_overdue_by_15_03()
    tab = open_and_go_offline(officer)
    wait(4m)
    report(officer, river.chilmari, [(-4m, 22.10)])
    wait(2m)
    expect_all_three_overdue(tab)
    tab.set_network(:ok)
    wait(30s)
    expect tab.texts(css(".call h2")) == ["Bahadurabad", "Noonkhawa"]
    expect not tab.is_visible(out_of_date)
  })
}

test "with no connection, the list is the same on a device whose clock is three hours out" {
  play(() => {
    (officer, _) = all_overdue_by_15_03()
    error = each(-3h, 3h)

    // A tab loads by the clock of the machine that opens it, and then waits by the server's. So the
    // server's is moved too, once the tab can't hear it.
    host("phone").move_clock(error)
    tab = host("phone").run_function(() => open_and_go_offline(officer))
    move_clock(error)
    wait(30s)
    expect tab.is_visible(nobody) and calls_to_make(tab).is_empty()
    wait(330s)
    expect_all_three_overdue(tab)
  })
}

test "with no connection, setting the device's clock back takes no gauge off the list" {
  play(() => {
    tab = open_and_go_offline(all_overdue_by_15_03().0)
    wait(6m)
    move_clock(-5m)
    wait(15s)
    expect_all_three_overdue(tab)
  })
}

test "a visitor and another gauge's volunteer are refused the list, and aren't sent its number" {
  play(() => {
    (officer, river) = all_overdue_by_15_03()
    (babul, _) = volunteer_at(officer, river.chilmari, "babul")
    wait(6m)
    expect officer.open_tab("/calls").received_text().contains("345678")
    for (outsider, status) in [(anonymous(), 401), (babul, 403)] {
      reply = outsider.post_call(Server.call_list.roster())
      expect reply.status() == status and not reply.contains("345678")
      tab = outsider.open_tab("/calls")
      expect tab.count(css(".calls")) == 0
      for address in ["/", "/gauges/{river.bahadurabad}", "/report", "/people"] {
        tab.visit(address)
      }

      expect not tab.received_text().contains("345678")
    }
  })
}
