// So long as nothing is saved meanwhile, a page that has lost its connection should show what a
// connected one does. That fails for any screen that keeps a judgment which time has overtaken.
import calls { Edit }
import test_tabs { BrowserTab, css, open_tab }
import server/scenarios
import server/scenarios { TestClient, move_clock, wait }
import ../share/units { Level }
import ./account { signed_in }
import ./main { play }
import ./notices
import ./phones
import ./scenes { give_to_admin, list_jamuna, report, volunteer_at }
import ./screens { pass }

with scenarios, test_tabs

test "a gauge becomes unknown on an open page, even one with no connection" {
  play(() => {
    officer = signed_in("admin")
    gauge = list_jamuna(officer).noonkhawa
    report(officer, gauge, [(6h - 3m, 24.00)])
    tab = open_tab("/")
    tab.set_network(each(:ok, :offline))
    wait(2m)
    expect tab.texts(css(".station .condition"))[0] == "Below danger"
    wait(150s)
    expect tab.texts(css(".station .condition"))[0] == "Unknown"
  })
}

test "going Back with no connection doesn't make an old reading fresh again" {
  play(() => {
    officer = signed_in("admin")
    gauge = list_jamuna(officer).noonkhawa
    report(officer, gauge, [(6h - 3m, 24.00)])
    tab = open_tab("/")
    tab.click("Noonkhawa")
    tab.set_network(:offline)
    wait(4m)
    tab.back()
    expect tab.address() == "/" and tab.texts(css(".station .condition"))[0] == "Unknown"
  })
}

// Two of these and the outage come to less than a day, so the server gives up on no peak. A page
// with no connection may keep one that it has.
type Span = Int where 0 <= it <= 23

fn Span.time(self) -> Duration { 20m * self }

// A gauge's last reading, and how long before that it peaked, if it did.
data History { age: Span, is_high: Bool, peaked_before: Span? }

fn History.levels(self, danger_mark: Level) -> List<(Duration, Level)> {
  level: Level = if @is_high { danger_mark } else { danger_mark - 1.00 }
  span = @peaked_before else return [(@age.time(), level)]
  top_age = @age.time() + span.time() + 1m
  [(@age.time(), level), (top_age, level + 0.30), (top_age + 1h, level)]
}

fn shown(tab: BrowserTab) -> List<Text> { tab.texts(css("main")) }

test "each screen keeps up with the time while it has no connection" (
  upper: History,
  middle: History,
  lower: History,
  set_back: Span,
) {
  set_time_limit(2m)
  play(() => {
    officer = signed_in("admin")
    river = list_jamuna(officer)
    (amina, _) = volunteer_at(officer, river.bahadurabad, "amina")
    _ = amina.send(Server.phones.set_mine(Edit.of(none, "01712 345678")))
    report(officer, river.noonkhawa, upper.levels(26.05))
    report(officer, river.chilmari, middle.levels(23.25))
    report(officer, river.bahadurabad, lower.levels(19.05))
    for hours in [3, 1, 7, 5] {
      officer.send(Server.notices.publish("This lasts {hours} h.", :update, hours))
    }

    screens: List<(TestClient, Text)> = [
      (copy officer, "/calls"),
      (copy officer, "/"),
      (copy officer, "/gauges/{river.chilmari}"),
      (copy officer, "/notices"),
      (amina, "/report"),
    ]

    cut_off = screens.map(((client, address)) => client.open_tab(address))
    connected =
      screens.map(((client, address)) => client.open_tab(address, browser: "at {address}"))
    for tab in cut_off { tab.set_network(:offline) }
    for hours in 2..=6 by 2 {
      pass(2h)

      // Two pages could agree and both be wrong, so the call list is judged by itself too.
      to_ring = cut_off[0].texts(css(".call h2"))
      for (name, history) in [("Noonkhawa", upper), ("Chilmari", middle), ("Bahadurabad", lower)] {
        if history.age.time() + 1h * hours >= 6h { expect to_ring.has(name) }
      }

      expect cut_off.map(shown) == connected.map(shown)
    }

    // Time doesn't go back when the device's clock does.
    for tab in connected { tab.close() }
    before = cut_off.map(shown)
    pass(-set_back.time())
    expect cut_off.map(shown) == before
  })
}

type Second = Int where 0 <= it <= 59

// The phone may sleep while a reply is on its way, and the connection may not last after that.
test "however late a screen's data comes, its clock is at most a minute behind" (
  start: Second,
  asleep: Span,
) {
  (screen, query) = each(
    ("/", "board/river"),
    ("/", "board/time"),
    ("/", "notices/current"),
    ("/calls", "call_list/roster"),
    ("/gauges/ID", "logbook/of_gauge"),
    ("/report", "logbook/own_gauges"),
  )
  play(() => {
    officer = signed_in("admin")
    gauge = list_jamuna(officer).chilmari
    give_to_admin(officer, gauge)
    report(officer, gauge, [(6h - 1m, 22.30)])
    wait(1s * start)
    tab = officer.open_tab("/account")
    tab.set_network(:late_reply(1s), only: query)
    tab.visit(screen.replace("ID", gauge))
    tab.set_network(:lost_request(999), only: "/_calls/", optional: true)
    move_clock(asleep.time())
    wait(1500ms)
    wait(118s - 1s * start)
    expect not tab.screen().contains("Below danger")
    tab.set_network(:ok)
    wait(30s)
    expect tab.screen().contains("Overdue. Last read")
  })
}
