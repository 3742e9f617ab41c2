import test_tabs { css }
import server/scenarios
import ./account { signed_in }
import ./main { play }
import ./people { invited }
import ./scenes { list_jamuna, volunteer_at }

with scenarios

test "a volunteer is asked for their number, and an officer sees it and corrects it"
    with test_tabs {
  play(() => {
    officer = signed_in("admin")
    (amina, _) = volunteer_at(officer, list_jamuna(officer).chilmari, "amina")
    tab = amina.open_tab("/report")
    tab.type("Your phone number", "0171")
    tab.click("Save the number")
    expect tab.is_visible("Enter a phone number, such as 01712 345678.")
    tab.type("Your phone number", "01712 000001")
    tab.click("Save the number")
    expect tab.count(css("input[type=tel]")) == 0

    office = officer.open_tab("/people")
    expect office.texts(css("tbody tr:nth-child(2) td"))[..4]
      == ["amina", "01712 000001", "Chilmari", "amina@example.com"]
    office.click("Edit amina@example.com")
    office.type("Phone number", "01712 000002")
    office.click("Save")
    tab.visit("/account")
    expect tab.value("Your phone number") == "01712 000002"
    tab.type("Your phone number", "")
    tab.click("Save the number")
    expect amina.send(Server.phones.mine()) is none
  })
}

test "a volunteer can't change someone else's number" {
  play(() => {
    ((amina, id), (babul, _)) = (invited("amina"), invited("babul"))
    expect babul.send(Server.phones.set_for(id, Edit.of(none, "01712 000009"))) fails e
      and e.kind is :forbidden
    expect amina.send(Server.phones.mine()) is none
  })
}
