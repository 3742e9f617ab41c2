// Finding things on the screens, for the scenes of more than one file.
import test_tabs { BrowserTab, css, open_tab }
import server/scenarios { TestClient, move_clock, wait }

// Each screen that has a gauge's summary.
pub type Screen = board | call_list | gauge_page | own_gauges

pub fn Screen.address(self, gauge_id: Str) -> Text {
  match self {
    :board => "/"
    :call_list => "/calls"
    :gauge_page => "/gauges/{gauge_id}"
    :own_gauges => "/report"
  }
}

// Returns a selector for the gauge's summary. A volunteer's page has to have no other gauge.
pub fn Screen.summary(self, gauge_id: Str) -> Text {
  match self {
    :board => ".station:has(a[href='/gauges/{gauge_id}'])"
    :call_list => ".call:has(a[href='/gauges/{gauge_id}'])"
    :gauge_page => ".summary"
    :own_gauges => ".own-gauge"
  }
}

// Opens each of those screens as whoever it's for, and returns it with the summary's selector.
pub fn open_summaries(
  officer: TestClient,
  volunteer: TestClient,
  gauge_id: Str,
) -> List<(BrowserTab, Text)> {
  Screen.all.map(screen => {
    address = screen.address(gauge_id)
    tab = match screen {
      :board | :gauge_page => open_tab(address)
      :call_list => officer.open_tab(address)
      :own_gauges => volunteer.open_tab(address)
    }

    (tab, screen.summary(gauge_id))
  })
}

// What a visitor finds on the board. This leaves no tab open, which would make a long wait slow.
pub fn on_the_board(selector: Str) -> List<Text> {
  tab = open_tab("/")
  texts = tab.texts(css(selector))
  tab.close()
  texts
}

// Each gauge on the call list, followed by the reason to ring about it.
pub fn calls_to_make(tab: BrowserTab) -> List<Text> { tab.texts(css(".call h2, .reason")) }

pub const level_field = "Water level at Chilmari (m)"

pub fn send_level(tab: BrowserTab, level: Str) {
  tab.type(level_field, level)
  tab.click("Send the reading")
}

// Jumps ahead, and waits for each open page's clock to tick.
pub fn pass(time: Duration) {
  move_clock(time)
  wait(11s)
}

// Each gauge's line on whether it's rising or falling.
pub fn trend_lines(tab: BrowserTab) -> List<Text> { tab.texts(css(".trend")) }
