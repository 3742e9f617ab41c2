import test_tabs { css, in_row, open_tab }
import server/scenarios
import server/scenarios { anonymous, kill, start, wait }
import ./account { joined, signed_in }
import ./main { play }
import ./people { invited }

with scenarios

fn texts_on_the_board() -> List<Text> {
  anonymous().send(Server.notices.current()).map(notice => notice.text)
}

test "an officer publishes a notice, a visitor sees it, and it's taken down" with test_tabs {
  play(() => {
    (office, visitor) = (invited("rina", :officer).0.open_tab("/notices"), open_tab("/"))
    office.type("What should people know?", "x".repeat(281))
    office.click("Publish")
    expect office.is_visible("Write a notice of up to 280 characters.")
    office.type("What should people know?", "পানি বাড়ছে")
    office.type("Kind", "warning")
    office.click("Publish")
    wait(3s)
    expect visitor.texts(css(".notice .text, .notice small"))
      == ["পানি বাড়ছে", "Warning from the duty officer, 1 Mar, 15:00"]
    expect office.texts(css(".by")) == ["By rina, until 2 Mar, 15:00"]

    office.click("Take down")
    office.click("Take it down")
    wait(3s)
    expect visitor.count(css(".notice")) == 0
    expect office.texts(css(".ended .by")) == ["By rina, until 1 Mar, 15:00"]
  })
}

test "warning notices come first and then the newest, and each ends by itself" {
  play(() => {
    officer = signed_in("admin")
    officer.send(Server.notices.publish("Old update", :update, 48))
    officer.send(Server.notices.publish("Warning", :warning, 6))
    officer.send(Server.notices.publish("New update", :update, 12))
    expect texts_on_the_board() == ["Warning", "New update", "Old update"]
    wait(7h)
    expect texts_on_the_board() == ["New update", "Old update"]
  })
}

test "a notice ends on a page that has lost its connection too" with test_tabs {
  play(() => {
    signed_in("admin").send(Server.notices.publish("The river is falling.", :update, 1))
    wait(58m)
    tab = open_tab("/")
    tab.set_network(:offline)
    expect tab.count(css(".notice")) == 1
    wait(4m)
    expect tab.count(css(".notice")) == 0
  })
}

test "with no connection, an officer isn't told that an ended notice is still up" with test_tabs {
  play(() => {
    officer = signed_in("admin")
    officer.send(Server.notices.publish("Move to the shelter.", :warning, 1))
    wait(58m)
    tab = officer.open_tab("/notices")
    tab.set_network(:offline)
    expect tab.is_visible("Take down") and not tab.is_visible("No notice is up.")
    wait(4m)
    expect tab.is_visible("No notice is up.") and not tab.is_visible("Take down")
    expect tab.texts(css(".ended .text")) == ["Move to the shelter."]
  })
}

test "only an officer publishes or takes down a notice" {
  play(() => {
    signed_in("admin").send(Server.notices.publish("Move to the shelter.", :warning, 6))
    id = anonymous().send(Server.notices.current())[0].id
    for outsider in [joined("amina"), anonymous()] {
      expect outsider.send(Server.notices.publish("All clear.", :update, 6)) fails e
        and e.kind is :forbidden | :signed_out
      expect outsider.send(Server.notices.take_down(id)) fails e
        and e.kind is :forbidden | :signed_out
    }

    expect texts_on_the_board() == ["Move to the shelter."]
  })
}

test "a notice is published once, even if it's sent again after a crash" {
  play(() => {
    same_call = signed_in("admin").with_header("idempotency-key", "first-notice")
    publishing = Server.notices.publish("Move to the shelter.", :warning, 6)
    _ = simulate(() => same_call.post_call(publishing))
    same_call.send(publishing)
    expect texts_on_the_board() == ["Move to the shelter."]
  })
}
