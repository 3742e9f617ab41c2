import test_tabs { BrowserTab, css, open_blank_tab, open_tab }
import server/scenarios
import server/scenarios { TestClient, move_clock, wait }
import ./account { joined, sign_in_by_form, signed_in }
import ./main { play }
import ./scenes { list_jamuna, report, volunteer_at }

with scenarios, test_tabs

const level_field = "Water level at Chilmari (m)"

// Amina reads Chilmari, which an officer reported three hours ago.
fn amina_at_chilmari() -> TestClient {
  officer = signed_in("admin")
  gauge = list_jamuna(officer).chilmari
  report(officer, gauge, [(3h, 23.00)])
  volunteer_at(officer, gauge, "amina").0
}

fn aminas_tab() -> BrowserTab { amina_at_chilmari().open_tab("/report") }

fn listed(tab: BrowserTab) -> List<Text> { tab.texts(css(".list strong")) }

test "signing in takes a volunteer to their own gauges, and to no others" {
  play(() => {
    _ = amina_at_chilmari()
    tab = open_tab("/sign-in", browser: "phone")
    sign_in_by_form(tab, "amina", "a-password")
    expect tab.address() == "/report" and tab.texts(css("article h2")) == ["Chilmari"]
    expect tab.is_visible("The next reading is needed by today at 18:00.")
    newcomer = joined("babul").open_tab("/report")
    expect newcomer.is_visible("You have no gauge yet. Ask the duty officer to give you one.")
    newcomer.close()
    tab.close()
    wait(3h)
    expect open_tab("/report", browser: "phone").is_visible("A reading is needed now.")
  })
}

test "a volunteer reports now, and then for earlier, in Bangladesh time on any phone" {
  play(() => {
    (_, tab) = (amina_at_chilmari(), open_blank_tab(browser: "phone"))
    tab.set_time_zone("America/New_York")
    tab.visit("/report")
    sign_in_by_form(tab, "amina", "a-password")
    tab.type(level_field, "23.4")
    tab.click("Send the reading")
    expect tab.is_visible("Saved 23.40 m for Chilmari.") and tab.value(level_field) == ""

    tab.type(level_field, "23.20")
    tab.click("Read earlier")
    tab.type("Bangladesh time", "16:30")
    tab.click("Send the reading")
    expect tab.is_visible("That time hasn't come yet. It's now 1 Mar, 15:00 in Bangladesh.")
    tab.type("Bangladesh time", "13:30")
    tab.click("Send the reading")
    expect listed(tab) == ["23.40 m", "23.20 m", "23.00 m"]
    expect tab.texts(css(".list small"))
      == ["1 Mar, 15:00 · amina", "1 Mar, 13:30 · amina", "1 Mar, 12:00 · Admin"]
    expect tab.is_visible("15 cm above the danger mark")
  })
}

test "a volunteer is asked about a slip, and can withdraw only their own reading" {
  play(() => {
    tab = aminas_tab()
    tab.type(level_field, "32.10")
    tab.click("Send the reading")
    expect tab.is_visible("That's 9.10 m from the 23.00 m that was read on 1 Mar, 12:00.")
    tab.click("Let me correct it")
    expect listed(tab) == ["23.00 m"] and tab.value(level_field) == "32.10"

    tab.click("Send the reading")
    tab.click("Yes, save it")
    expect listed(tab) == ["32.10 m", "23.00 m"] and tab.count(css(".list button")) == 1
    tab.click("Withdraw 32.10 m on 1 Mar, 15:00")
    tab.click("Withdraw it")
    expect listed(tab) == ["23.00 m"]
  })
}

test "a reading is saved once, whatever the network does" {
  play(() => {
    tab = aminas_tab()
    wait(50s)  // A repeat would then fall in the next minute, and count as another reading.
    tab.type(level_field, "23.40")
    tab.set_network(each(:lost_request(1), :lost_reply(1), :repeat(15s)))
    tab.click("Send the reading")
    wait(45s)
    expect listed(tab) == ["23.40 m", "23.00 m"] and tab.value(level_field) == ""
  })
}

test "a level that's confirmed hours later keeps the time at which it was read" {
  play(() => {
    tab = aminas_tab()
    tab.type(level_field, "21.60")
    tab.click("Send the reading")
    move_clock(7h)
    wait(11s)
    tab.click("Yes, save it")
    expect tab.texts(css(".list small"))[0] == "1 Mar, 15:00 · amina"
    expect tab.texts(css(".condition")) == ["Unknown"]
  })
}

test "so does one that's sent again when the connection is back, unless it has been read again" {
  play(() => {
    tab = aminas_tab()
    tab.type(level_field, "22.60")
    tab.set_network(:offline)
    tab.click("Send the reading")
    wait(1m)
    move_clock(10h)
    tab.set_network(:ok)
    wait(30s)
    is_read_again = each(false, true)
    if is_read_again { tab.click("Read just now") }
    tab.click("Send the reading")
    expect (tab.texts(css(".list small"))[0], tab.texts(css(".condition"))[0])
      == if is_read_again {
        ("2 Mar, 01:01 · amina", "Below danger")
      } else {
        ("1 Mar, 15:00 · amina", "Unknown")
      }
  })
}

test "an earlier reading that's sent again the next day keeps its day" {
  play(() => {
    tab = aminas_tab()
    tab.type(level_field, "22.60")
    tab.click("Read earlier")
    tab.type("Bangladesh time", "14:00")
    tab.set_network(:offline)
    tab.click("Send the reading")
    wait(1m)
    move_clock(24h)
    tab.set_network(:ok)
    wait(30s)
    tab.click("Send the reading")
    expect tab.texts(css(".list small"))[0] == "1 Mar, 14:00 · amina"
  })
}

test "whatever holds a reading up, it's never saved as newer than it is" {
  (level, is_reloaded) = (each("22.60", "21.60"), each(false, true))  // The second is surprising.
  play(() => {
    tab = aminas_tab()
    tab.type(level_field, level)
    tab.set_network(each(:ok, :offline, :lost_request(99), :lost_reply(99)))
    tab.click("Send the reading")
    wait(each(3s, 1m))
    move_clock(7h)
    tab.set_network(:ok)
    if is_reloaded { tab.reload() }
    wait(30s)
    if tab.count(css("dialog")) == 0 and tab.value(level_field) != "" {
      tab.click("Send the reading")
    }

    if tab.count(css("dialog")) > 0 { tab.click("Yes, save it") }

    // A reload may leave the level quoted in a notice, for the volunteer to enter again.
    if is_reloaded and listed(tab) == ["23.00 m"] {
      expect tab.screen().contains(level)
    } else {
      expect tab.texts(css(".list small")) == ["1 Mar, 15:00 · amina", "1 Mar, 12:00 · Admin"]
    }
  })
}

test "a visitor opens a gauge, and sees its readings but no names and no form" {
  play(() => {
    officer = signed_in("admin")
    report(officer, list_jamuna(officer).chilmari, [(1h, 23.40), (30h, 22.05), (4h, 23.65)])
    tab = open_tab("/")
    tab.click("Chilmari")
    expect tab.texts(css("tbody td")) == [
      "1 Mar, 14:00", "23.40", "15 cm above the danger mark",
      "1 Mar, 11:00", "23.65", "40 cm above the danger mark",
      "28 Feb, 09:00", "22.05", "1.20 m below the danger mark",
    ]
    expect tab.texts(css(".level-label")) == ["22.00", "22.50", "23.00", "23.50"]
    expect tab.texts(css(".day-label")) == ["27 Feb", "28 Feb", "1 Mar", "2 Mar", "3 Mar"]
    expect tab.count(css(".reading")) == 3 and tab.count(css("form")) == 0
    tab.visit("/gauges/nowhere")
    expect tab.is_visible("That gauge is no longer on the list.")
  })
}

test "an officer withdraws a volunteer's reading from the gauge's screen, and adds the right one" {
  play(() => {
    amina = amina_at_chilmari()
    gauge = amina.send(Server.logbook.own_gauges()).gauges[0].id
    report(amina, gauge, [(0h, 32.10)])
    tab = signed_in("admin").open_tab("/gauges/{gauge}")
    expect tab.texts(css("tbody td:nth-child(4)")) == ["amina", "Admin"]
    tab.click("Withdraw 32.10 m on 1 Mar, 15:00")
    tab.click("Withdraw it")
    tab.type(level_field, "23.10")
    tab.click("Send the reading")
    expect tab.texts(css("tbody td:nth-child(2)")) == ["23.10", "23.00"]
  })
}

test "an overdue gauge is unknown on its own screen, and on its volunteer's" {
  play(() => {
    amina = amina_at_chilmari()
    gauge = amina.send(Server.logbook.own_gauges()).gauges[0].id
    wait(3h)
    tab = amina.open_tab(each("/report", "/gauges/{gauge}"))
    expect tab.texts(css(".condition, .latest p")) == ["Unknown", "Overdue. Last read 6 h ago."]
  })
}

fn when_read(tab: BrowserTab) -> (Text, Text) { (tab.value("Day"), tab.value("Bangladesh time")) }

fn newest_and_condition(tab: BrowserTab) -> (Text, Text) {
  (tab.texts(css(".list small"))[0], tab.texts(css(".condition"))[0])
}

test "a level that's corrected hours after the question keeps its time, unless it's read again" {
  (is_escaped, is_read_again) = (each(false, true), each(false, true))
  play(() => {
    tab = aminas_tab()
    tab.type(level_field, "32.60")
    tab.click("Send the reading")
    move_clock(7h)
    wait(11s)
    if is_escaped { tab.press("escape") } else { tab.click("Let me correct it") }
    expect tab.attribute("Read earlier", "aria-pressed") == "true"
    expect when_read(tab) == ("2027-03-01", "15:00")
    tab.type(level_field, "22.60")
    if is_read_again { tab.click("Read just now") }
    tab.click("Send the reading")
    expect newest_and_condition(tab)
      == if is_read_again {
        ("1 Mar, 22:00 · amina", "Below danger")
      } else {
        ("1 Mar, 15:00 · amina", "Unknown")
      }
  })
}

test "the day of an earlier reading doesn't turn over at midnight" {
  play(() => {
    tab = aminas_tab()
    move_clock(6h)
    wait(11s)
    tab.type(level_field, "22.60")
    tab.click("Read earlier")
    tab.type("Bangladesh time", "06:00")
    move_clock(10h)
    wait(11s)
    tab.click("Read earlier")
    expect when_read(tab) == ("2027-03-01", "06:00")
    tab.click("Send the reading")
    expect tab.texts(css(".list small")) == ["1 Mar, 12:00 · Admin", "1 Mar, 06:00 · amina"]
    expect tab.texts(css(".condition")) == ["Unknown"]

    tab.click("Read earlier")
    expect when_read(tab) == ("2027-03-02", "")
  })
}
