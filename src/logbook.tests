// A gauge's own page, and its volunteers' page. A scene starts at 15:00.
import test_tabs { css, open_tab }
import server/scenarios
import server/scenarios { wait }
import ../share/units { Level }
import ./account { joined, sign_in_by_form, signed_in }
import ./main { play }
import ./scenes { Chilmari, amina_at_chilmari, list_jamuna, report }
import ./screens { send_level }

with scenarios, test_tabs

test "signing in takes a volunteer to their own gauges, and to no others" {
  play(() => {
    _ = amina_at_chilmari()
    tab = open_tab("/sign-in", browser: "phone")
    sign_in_by_form(tab, "amina", "a-password")
    expect tab.address() == "/report" and tab.texts(css("article h2")) == ["Chilmari"]
    expect tab.is_visible("The next reading is needed by today at 18:00.")
    newcomer = joined("babul").open_tab("/report")
    expect newcomer.is_visible("You have no gauge yet. Ask the duty officer to give you one.")
    newcomer.close()
    tab.close()
    wait(3h)
    expect open_tab("/report", browser: "phone").is_visible("A reading is needed now.")
  })
}

test "a visitor opens a gauge, and sees its readings but no names and no form" {
  play(() => {
    officer = signed_in("admin")
    report(officer, list_jamuna(officer).chilmari, [(1h, 23.40), (30h, 22.05), (4h, 23.65)])
    tab = open_tab("/")
    tab.click("Chilmari")
    expect tab.texts(css("tbody td")) == [
      "1 Mar, 14:00", "23.40", "15 cm above the danger mark",
      "1 Mar, 11:00", "23.65", "40 cm above the danger mark",
      "28 Feb, 09:00", "22.05", "1.20 m below the danger mark",
    ]
    expect tab.texts(css(".level-label")) == ["22.00", "22.50", "23.00", "23.50"]
    expect tab.texts(css(".day-label")) == ["27 Feb", "28 Feb", "1 Mar", "2 Mar", "3 Mar"]
    expect tab.count(css(".reading")) == 3 and tab.count(css("form")) == 0
    tab.visit("/gauges/nowhere")
    expect tab.is_visible("That gauge is no longer on the list.")
  })
}

test "an officer withdraws a volunteer's reading from the gauge's screen, and adds the right one" {
  play(() => {
    Chilmari { id, officer, amina } = amina_at_chilmari()
    report(amina, id, [(0h, 32.10)])
    tab = officer.open_tab("/gauges/{id}")
    expect tab.texts(css("tbody td:nth-child(4)")) == ["amina", "Admin"]
    tab.click("Withdraw 32.10 m on 1 Mar, 15:00")
    tab.click("Withdraw it")
    send_level(tab, "23.10")
    expect tab.texts(css("tbody td:nth-child(2)")) == ["23.10", "23.00"]
  })
}

test "a gauge's table has its newest 500 readings, and its chart has them all" {
  play(() => {
    officer = signed_in("admin")
    gauge = list_jamuna(officer).chilmari
    report(officer, gauge, List.filled_by(502, minutes => (1m * minutes, Level(22.00))))
    Logbook { entries, station, .. } = officer.send(Server.logbook.of_gauge(gauge))
    expect (entries.size, station.recent.size) == (500, 502)

    tab = open_tab("/gauges/{gauge}")
    expect tab.count(css(".reading")) == 502
    tab.click("Observed")
    expect tab.texts(css("tbody td"))[0] == "1 Mar, 06:41"
  })
}
