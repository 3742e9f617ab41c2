import calls { Edit }
import test_tabs { css }
import server/scenarios
import server/scenarios { anonymous, wait }
import ./account { signed_in }
import ./flood { flood }
import ./main { play }
import ./people { invited }
import ./phones
import ./readings { report_all }
import ./volunteers { volunteer_at }

with scenarios, test_tabs

test "the officer phones the silent gauge in the crest's way, and it drops down the list" {
  play(() => {
    river = flood()
    (amina, _) = volunteer_at(river.officer, river.bahadurabad, "amina")
    _ = amina.send(Server.phones.set_mine(Edit.of(none, "01712 000001")))
    _ = volunteer_at(river.officer, river.sariakandi, "babul")
    tab = river.officer.open_tab("/calls")
    expect tab.texts(css(".call h2")) == ["Bahadurabad", "Sirajganj", "Sariakandi"]
    expect tab.texts(css(".reason"))
      == ["Peak near, reading overdue", "Reading overdue", "Peak near, read recently"]
    expect tab.texts(css(".condition")) == ["Unknown", "Unknown", "Near danger"]
    expect tab.texts(css(".contact strong")) == ["amina", "babul"]
    expect tab.attribute("01712 000001", "href") == "tel:01712000001"
    expect tab.has_text(css(".call:nth-child(2)"), "Nobody reads this gauge.")
    expect tab.has_text(css(".call:nth-child(3)"), "Add a phone number")

    tab.click("Enter a reading for Bahadurabad")
    tab.type("Water level at Bahadurabad (m)", "19.55")
    tab.click("Send the reading")
    expect tab.texts(css(".call h2")) == ["Sirajganj", "Bahadurabad", "Sariakandi"]
    expect tab.count(css("dialog")) == 0
  })
}

test "an open list follows a volunteer's report, without losing what the officer is typing" {
  play(() => {
    river = flood()
    tab = river.officer.open_tab("/calls")
    sirajganj = river.officer.send(Server.call_list.ranked()).calls[1].id
    tab.click("Enter a reading for Sirajganj")
    tab.type("Water level at Sirajganj (m)", "12.1")
    report_all(volunteer_at(river.officer, sirajganj, "amina").0, sirajganj, [(1, 12.05)])
    wait(3s)
    expect tab.texts(css(".call h2")) == ["Bahadurabad", "Sariakandi"]
    expect tab.value("Water level at Sirajganj (m)") == "12.1"
  })
}

test "officers see each other's calls for a while, and the gauge stays at the top" {
  play(() => {
    river = flood()
    _ = volunteer_at(river.officer, river.bahadurabad, "amina")
    (first, second) =
      (river.officer.open_tab("/calls"), invited("rina", :officer).0.open_tab("/calls"))
    first.click("amina didn't answer")
    wait(3s)
    expect second.texts(css(".last-call")) == ["No answer (Admin rang just now)"]
    second.click("amina will read it")
    wait(3s)
    expect first.texts(css(".call:nth-child(1) .last-call"))
      == ["Will read it (rina rang just now)"]

    first.close()
    second.close()
    wait(7h)
    expect river.officer.open_tab("/calls").texts(css(".last-call")) == ["Not rung lately"]
  })
}

test "the list changes as time passes with no readings" {
  play(() => {
    officer = flood().officer
    wait(11h)
    expect officer.send(Server.call_list.ranked()).calls.map(call => call.station.name)
      == ["Bahadurabad", "Sariakandi", "Sirajganj", "Noonkhawa", "Chilmari", "Aricha"]
  })
}

test "only an officer sees the list" {
  play(() => {
    expect signed_in("admin").open_tab("/calls").has_text(css(".empty"), "Nobody needs a call.")
    expect account.joined("amina").send(Server.call_list.ranked()) fails e and e.kind is :forbidden
    expect anonymous().send(Server.call_list.ranked()) fails e and e.kind is :signed_out
  })
}
