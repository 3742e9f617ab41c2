// Sending a reading through any run of hitches, from each screen that has the form. Chilmari's only
// reading is 23.00 m at 08:00, and a scene starts at 15:00.
import test_tabs { BrowserTab, css }
import server/scenarios
import server/scenarios { TestClient, move_clock, wait }
import ../share/units { Level, Observation }
import ./account { signed_in }
import ./board
import ./main { play }
import ./scenes { give_to_admin, list_jamuna, report, scene_start }

with scenarios, test_tabs

const level_field = "Water level at Chilmari (m)"

type Screen = own_gauges | gauge_page | call_list
type Hours = Int where 0 <= it <= 24

// A try that saves nothing, and how long it's left.
type Hitch = declined(Hours) | escaped(Hours) | offline(Hours)
type Hitches = List<Hitch> where it.size <= 3

// `is_earlier` is for a level that was read at 09:00. The last try may need to be confirmed.
data Sending {
  screen: Screen,
  is_earlier: Bool,
  first_sent_after: Hours,
  hitches: Hitches,
  confirmed_after: Hours?,
}

fn pass(hours: Hours) {
  move_clock(1h * hours)
  wait(11s)
}

fn open_form(officer: TestClient, screen: Screen) -> BrowserTab {
  gauge = list_jamuna(officer).chilmari
  report(officer, gauge, [(7h, 23.00)])
  give_to_admin(officer, gauge)
  tab = officer.open_tab(match screen {
    :own_gauges => "/report"
    :gauge_page => "/gauges/{gauge}"
    :call_list => "/calls"
  })

  if screen is :call_list { tab.click("Enter a reading for Chilmari") }
  tab
}

fn send(tab: BrowserTab, level: Str) {
  tab.type(level_field, level)
  tab.click("Send the reading")
}

fn go_through(tab: BrowserTab, sending: Sending) {
  if sending.is_earlier {
    tab.click("Read earlier")
    tab.type("Bangladesh time", "09:00")
  }

  pass(sending.first_sent_after)
  for hitch in sending.hitches {
    match hitch {
      :declined(hours) | :escaped(hours) => {
        send(tab, "32.60")
        pass(hours)
        if hitch is :declined(_) { tab.click("Let me correct it") } else { tab.press("escape") }
      }
      :offline(hours) => {
        tab.set_network(:offline)
        send(tab, "22.50")
        wait(1m)
        tab.set_network(:ok)
        pass(hours)
      }
    }
  }

  hours = sending.confirmed_after else return send(tab, "22.60")
  send(tab, "24.60")
  pass(hours)
  tab.click("Yes, save it")
}

// Every message on the page, apart from a gauge's own summary.
fn messages(tab: BrowserTab) -> List<Text> {
  tab.texts(css(".toast, #notices, .form-error, .field-error"))
}

test "whatever holds a level up, it keeps its time, and is then only said to be saved" (
  sending: Sending,
) {
  play(() => {
    officer = signed_in("admin")
    tab = open_form(officer, sending.screen)
    go_through(tab, sending)
    level: Level = if sending.confirmed_after is none { 22.60 } else { 24.60 }
    expect officer.send(Server.board.river()).stations[1].status.latest == Observation {
      at: scene_start + if sending.is_earlier { -6h } else { 1h * sending.first_sent_after },
      level,
    }

    expect messages(tab) == ["Saved {level} m for Chilmari. ×"]
  })
}

test "a confirmed level is only said to be saved" {
  screen = each(Screen.all)
  play(() => {
    tab = open_form(signed_in("admin"), screen)
    send(tab, "24.60")
    tab.click("Yes, save it")
    expect messages(tab) == ["Saved 24.60 m for Chilmari. ×"]
    expect if screen is :call_list {
      tab.count(css("dialog")) == 0
    } else {
      tab.value(level_field) == ""
    }

    wait(10m)
    expect messages(tab).is_empty()
  })
}

test "a confirmed level that's refused keeps its time" {
  play(() => {
    officer = signed_in("admin")
    tab = open_form(officer, :own_gauges)
    send(tab, "24.60")
    report(officer, officer.send(Server.board.river()).stations[1].id, [(0h, 23.10)])
    pass(7)
    tab.click("Yes, save it")
    expect messages(tab) == [
      "Chilmari already has a reading of 23.10 m for 1 Mar, 15:00. If that's wrong, it has to be withdrawn first.",
    ]
    expect (tab.value(level_field), tab.value("Bangladesh time")) == ("24.60", "15:00")
  })
}

test "a questioned level doesn't come back as a new one after its screen has been left" {
  play(() => {
    tab = open_form(signed_in("admin"), :own_gauges)
    send(tab, "32.60")
    tab.click("Let me correct it")
    tab.click("Board")
    tab.back()
    expect tab.value(level_field) == "" and tab.has_text(css("#notices"), "32.60")
  })
}
