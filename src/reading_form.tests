// The form that sends a reading, on each screen that has it. A scene starts at 15:00.
import test_tabs { BrowserTab, css, open_blank_tab }
import server/scenarios
import server/scenarios { move_clock, wait }
import ../share/units { Level, Observation }
import ./account { sign_in_by_form, signed_in }
import ./main { play }
import ./scenes {
  Chilmari, amina_at_chilmari, list_jamuna, report, scene_start, stations, volunteer_at,
}
import ./screens { Screen, level_field, pass, send_level }

with scenarios, test_tabs

type FormScreen = Screen where it is not :board

// Amina uses her own page, and the officer the others. The call list needs the gauge to be overdue.
fn open_form(chilmari: Chilmari, screen: FormScreen = :own_gauges) -> BrowserTab {
  reporter = if screen is :own_gauges { chilmari.amina } else { chilmari.officer }
  tab = reporter.open_tab(screen.address(chilmari.id))
  if screen is :call_list { tab.click("Enter a reading for Chilmari") }
  tab
}

fn latest_levels(tab: BrowserTab) -> List<Text> { tab.texts(css(".list strong")) }

fn newest_and_condition(tab: BrowserTab) -> (Text, Text) {
  (tab.texts(css(".list small"))[0], tab.texts(css(".condition"))[0])
}

fn when_read(tab: BrowserTab) -> (Text, Text) { (tab.value("Day"), tab.value("Bangladesh time")) }

// Every message on the page, apart from a gauge's own summary.
fn messages(tab: BrowserTab) -> List<Text> {
  tab.texts(css(".toast, #notices, .form-error, .field-error"))
}

test "a volunteer reports now, and then for earlier, in Bangladesh time on any phone" {
  play(() => {
    (_, tab) = (amina_at_chilmari(), open_blank_tab(browser: "phone"))
    tab.set_time_zone("America/New_York")
    tab.visit("/report")
    sign_in_by_form(tab, "amina", "a-password")
    send_level(tab, "23.4")
    expect tab.is_visible("Saved 23.40 m for Chilmari.") and tab.value(level_field) == ""

    tab.type(level_field, "23.20")
    tab.click("Read earlier")
    tab.type("Bangladesh time", "16:30")
    tab.click("Send the reading")
    expect tab.is_visible("That time hasn't come yet. It's now 1 Mar, 15:00 in Bangladesh.")
    tab.type("Bangladesh time", "13:30")
    tab.click("Send the reading")
    expect latest_levels(tab) == ["23.40 m", "23.20 m", "23.00 m"]
    expect tab.texts(css(".list small"))
      == ["1 Mar, 15:00 · amina", "1 Mar, 13:30 · amina", "1 Mar, 12:00 · Admin"]
    expect tab.is_visible("15 cm above the danger mark")
  })
}

test "a volunteer is asked about a slip, and can withdraw only their own reading" {
  play(() => {
    tab = open_form(amina_at_chilmari())
    send_level(tab, "32.10")
    expect tab.is_visible("That's 9.10 m from the 23.00 m that was read on 1 Mar, 12:00.")
    tab.click("Let me correct it")
    expect latest_levels(tab) == ["23.00 m"] and tab.value(level_field) == "32.10"

    tab.click("Send the reading")
    tab.click("Yes, save it")
    expect latest_levels(tab) == ["32.10 m", "23.00 m"] and tab.count(css(".list button")) == 1
    tab.click("Withdraw 32.10 m on 1 Mar, 15:00")
    tab.click("Withdraw it")
    expect latest_levels(tab) == ["23.00 m"]
  })
}

test "a first reading is only questioned if it's over 10 m from the danger mark" {
  play(() => {
    officer = signed_in("admin")
    tab = officer.open_tab("/gauges/{list_jamuna(officer).chilmari}")
    send_level(tab, "13.24")
    expect tab.texts(css("dialog h2, dialog p"))
      == ["Is 13.24 m right?", "That's 10.01 m from the danger mark of 23.25 m."]
    tab.click("Let me correct it")
    send_level(tab, "13.25")
    expect tab.count(css("dialog")) == 0 and messages(tab) == ["Saved 13.25 m for Chilmari. ×"]
    expect stations()[1].recent == [Observation { at: scene_start, level: 13.25 }]
  })
}

test "a confirmed level is only said to be saved" {
  screen = each(Screen.all.filter(it => it is not :board))
  play(() => {
    tab = open_form(amina_at_chilmari(age: 7h), screen: screen)
    send_level(tab, "24.60")
    tab.click("Yes, save it")
    expect messages(tab) == ["Saved 24.60 m for Chilmari. ×"]
    expect if screen is :call_list {
      tab.count(css("dialog")) == 0
    } else {
      tab.value(level_field) == ""
    }

    wait(10m)
    expect messages(tab).is_empty()
  })
}

test "a second volunteer's same level for the same minute leaves one reading, in the first's name" {
  play(() => {
    officer = signed_in("admin")
    gauge = list_jamuna(officer).chilmari
    report(volunteer_at(officer, gauge, "amina").0, gauge, [(1h, 23.10)])
    tab = volunteer_at(officer, gauge, "babul").0.open_tab("/report")
    tab.click("Read earlier")
    tab.type("Bangladesh time", "14:00")
    send_level(tab, "23.10")
    expect messages(tab) == ["Saved 23.10 m for Chilmari. ×"]
    expect tab.texts(css(".list strong, .list small")) == ["23.10 m", "1 Mar, 14:00 · amina"]
    expect tab.count(css(".list button")) == 0
  })
}

test "a reading is saved once, whatever the network does" {
  play(() => {
    tab = open_form(amina_at_chilmari())
    wait(50s)  // A repeat would then fall in the next minute, and count as another reading.
    tab.type(level_field, "23.40")
    tab.set_network(each(:lost_request(1), :lost_reply(1), :repeat(15s)))
    tab.click("Send the reading")
    wait(45s)
    expect latest_levels(tab) == ["23.40 m", "23.00 m"] and tab.value(level_field) == ""
  })
}

test "a level that's confirmed hours later keeps the time at which it was read" {
  play(() => {
    tab = open_form(amina_at_chilmari())
    send_level(tab, "21.60")
    pass(7h)
    tab.click("Yes, save it")
    expect tab.texts(css(".list small"))[0] == "1 Mar, 15:00 · amina"
    expect tab.texts(css(".condition")) == ["Unknown"]
  })
}

test "a level that's confirmed after midnight keeps the day on which it was read" {
  play(() => {
    chilmari = amina_at_chilmari()
    wait(9h - 2m)
    tab = open_form(chilmari, screen: :gauge_page)
    send_level(tab, "24.60")
    wait(5m)
    tab.click("Yes, save it")
    expect tab.texts(css("tbody tr:nth-child(1) td"))[..2] == ["1 Mar, 23:58", "24.60"]
  })
}

test "a level that's corrected hours after the question keeps its time, unless it's read again" {
  (is_escaped, is_read_again) = (each(false, true), each(false, true))
  play(() => {
    tab = open_form(amina_at_chilmari())
    send_level(tab, "32.60")
    pass(7h)
    if is_escaped { tab.press("escape") } else { tab.click("Let me correct it") }
    expect tab.attribute("Read earlier", "aria-pressed") == "true"
    expect when_read(tab) == ("2027-03-01", "15:00")
    tab.type(level_field, "22.60")
    if is_read_again { tab.click("Read just now") }
    tab.click("Send the reading")
    expect newest_and_condition(tab)
      == if is_read_again {
        ("1 Mar, 22:00 · amina", "Below danger")
      } else {
        ("1 Mar, 15:00 · amina", "Unknown")
      }
  })
}

test "Read earlier brings back an unsaved level's time, even after Read just now was pressed" {
  play(() => {
    tab = open_form(amina_at_chilmari())
    send_level(tab, "32.60")
    tab.click("Let me correct it")
    for _ in 0..2 { tab.click("Read just now") }
    pass(10h)
    tab.click("Read earlier")
    expect when_read(tab) == ("2027-03-01", "15:00")

    send_level(tab, "22.60")
    tab.click("Read earlier")
    expect when_read(tab) == ("2027-03-02", "")
  })
}

test "a level that's refused since its minute is taken can be sent again for a later one" {
  play(() => {
    chilmari = amina_at_chilmari()
    report(chilmari.officer, chilmari.id, [(0h, 23.20)])
    tab = open_form(chilmari)
    send_level(tab, "23.10")
    expect tab.has_text(css(".form-error"), "already has a reading of 23.20 m")
    wait(1m)
    tab.click("Send the reading")
    expect tab.texts(css(".list small"))[0] == "1 Mar, 15:01 · amina"
  })
}

test "a confirmed level that's refused keeps its time" {
  play(() => {
    chilmari = amina_at_chilmari()
    tab = open_form(chilmari)
    send_level(tab, "24.60")
    report(chilmari.officer, chilmari.id, [(0h, 23.10)])
    pass(7h)
    tab.click("Yes, save it")
    expect messages(tab) == [
      "Chilmari already has a reading of 23.10 m for 1 Mar, 15:00. If that's wrong, it has to be withdrawn first.",
    ]
    expect (tab.value(level_field), tab.value("Bangladesh time")) == ("24.60", "15:00")
  })
}

test "a questioned level doesn't come back as a new one after its screen has been left" {
  play(() => {
    tab = open_form(amina_at_chilmari())
    send_level(tab, "32.60")
    tab.click("Let me correct it")
    tab.click("Board")
    tab.back()
    expect tab.value(level_field) == "" and tab.has_text(css("#notices"), "32.60")
  })
}

test "a level that's sent again after an outage keeps its time, unless it has been read again" {
  play(() => {
    tab = open_form(amina_at_chilmari())
    tab.type(level_field, "22.60")
    tab.set_network(:offline)
    tab.click("Send the reading")
    wait(1m)
    move_clock(10h)
    tab.set_network(:ok)
    wait(30s)
    is_read_again = each(false, true)
    if is_read_again { tab.click("Read just now") }
    tab.click("Send the reading")
    expect newest_and_condition(tab)
      == if is_read_again {
        ("2 Mar, 01:01 · amina", "Below danger")
      } else {
        ("1 Mar, 15:00 · amina", "Unknown")
      }
  })
}

test "an earlier reading that's sent again the next day keeps its day" {
  play(() => {
    tab = open_form(amina_at_chilmari())
    tab.type(level_field, "22.60")
    tab.click("Read earlier")
    tab.type("Bangladesh time", "14:00")
    tab.set_network(:offline)
    tab.click("Send the reading")
    wait(1m)
    move_clock(24h)
    tab.set_network(:ok)
    wait(30s)
    tab.click("Send the reading")
    expect tab.texts(css(".list small"))[0] == "1 Mar, 14:00 · amina"
  })
}

test "the day of an earlier reading doesn't turn over at midnight" {
  play(() => {
    tab = open_form(amina_at_chilmari())
    pass(6h)
    tab.type(level_field, "22.60")
    tab.click("Read earlier")
    tab.type("Bangladesh time", "06:00")
    pass(10h)
    tab.click("Read earlier")
    expect when_read(tab) == ("2027-03-01", "06:00")
    tab.click("Send the reading")
    expect tab.texts(css(".list small")) == ["1 Mar, 12:00 · Admin", "1 Mar, 06:00 · amina"]
    expect tab.texts(css(".condition")) == ["Unknown"]

    tab.click("Read earlier")
    expect when_read(tab) == ("2027-03-02", "")
  })
}

test "no network fault or reload has a reading saved as newer than it is" {
  (level, is_reloaded) = (each("22.60", "21.60"), each(false, true))  // The second is surprising.
  play(() => {
    tab = open_form(amina_at_chilmari())
    tab.type(level_field, level)
    tab.set_network(each(:ok, :offline, :lost_request(99), :lost_reply(99)))
    tab.click("Send the reading")
    wait(each(3s, 1m))
    move_clock(7h)
    tab.set_network(:ok)
    if is_reloaded { tab.reload() }
    wait(30s)
    if tab.count(css("dialog")) == 0 and tab.value(level_field) != "" {
      tab.click("Send the reading")
    }

    if tab.count(css("dialog")) > 0 { tab.click("Yes, save it") }

    // A reload may leave the level quoted in a notice, for the volunteer to enter again.
    if is_reloaded and latest_levels(tab) == ["23.00 m"] {
      expect tab.screen().contains(level)
    } else {
      expect tab.texts(css(".list small")) == ["1 Mar, 15:00 · amina", "1 Mar, 12:00 · Admin"]
    }
  })
}

type Hours = Int where 0 <= it <= 24

// A try that saves nothing, and how long it's left.
type Hitch = declined(Hours) | escaped(Hours) | offline(Hours)
type Hitches = List<Hitch> where it.size <= 3

// `is_earlier` is for a level that was read at 09:00. The last try may need to be confirmed.
data Sending {
  screen: FormScreen,
  is_earlier: Bool,
  first_sent_after: Hours,
  hitches: Hitches,
  confirmed_after: Hours?,
}

fn go_through(tab: BrowserTab, sending: Sending) {
  if sending.is_earlier {
    tab.click("Read earlier")
    tab.type("Bangladesh time", "09:00")
  }

  pass(1h * sending.first_sent_after)
  for hitch in sending.hitches {
    match hitch {
      :declined(hours) | :escaped(hours) => {
        send_level(tab, "32.60")
        pass(1h * hours)
        if hitch is :declined(_) { tab.click("Let me correct it") } else { tab.press("escape") }
      }
      :offline(hours) => {
        tab.set_network(:offline)
        send_level(tab, "22.50")
        wait(1m)
        tab.set_network(:ok)
        pass(1h * hours)
      }
    }
  }

  hours = sending.confirmed_after else return send_level(tab, "22.60")
  send_level(tab, "24.60")
  pass(1h * hours)
  tab.click("Yes, save it")
}

test "a level keeps its time through any run of hitches, and is then only said to be saved" (
  sending: Sending,
) {
  play(() => {
    tab = open_form(amina_at_chilmari(age: 7h), screen: sending.screen)
    go_through(tab, sending)
    level: Level = if sending.confirmed_after is none { 22.60 } else { 24.60 }
    expect stations()[1].status.latest == Observation {
      at: scene_start + if sending.is_earlier { -6h } else { 1h * sending.first_sent_after },
      level,
    }

    expect messages(tab) == ["Saved {level} m for Chilmari. ×"]
  })
}
