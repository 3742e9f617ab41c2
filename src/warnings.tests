// Keeping a warning up when the readings are patchy. Chilmari is 8 hours below Noonkhawa, and
// Bahadurabad is 14 hours below Chilmari. A scene starts at 15:00.
import test_tabs
import server/scenarios
import server/scenarios { TestClient, wait }
import ../share/units { Level }
import ./account { signed_in }
import ./main { play }
import ./scenes { Jamuna, list_jamuna, report }
import ./screens { calls_to_make, on_the_board }

with scenarios, test_tabs

// What the board says of the peak at one gauge, where the top one is 1.
fn outlook(place: Int) -> List<Text> { on_the_board(".station:nth-child({place}) .outlook p") }

// Noonkhawa's crest was due at Chilmari 12 hours ago.
fn silent_through_a_crest() -> (TestClient, Jamuna) {
  officer = signed_in("admin")
  river = list_jamuna(officer)
  report(officer, river.noonkhawa, [(24h, 26.00), (20h, 26.40), (17h, 26.20)])
  report(officer, river.chilmari, [(30h, 22.90), (1h, 23.40), (0h, 23.25)])
  (officer, river)
}

const both_peaks: List<Text> = [
  "Peak expected today at 17:00",
  "in 2 h, from Noonkhawa",
  "about 19.40 m, 35 cm above the danger mark",
  "Another tomorrow at 04:00, from Chilmari",
  "about 19.20 m, 15 cm above the danger mark",
]

test "a gauge that was silent through a crest doesn't put off the warning below it" {
  play(() => {
    (officer, _) = silent_through_a_crest()
    expect outlook(3) == both_peaks
    expect outlook(2) == ["Peaked today at 14:00", "at 23.40 m"]
    expect calls_to_make(officer.open_tab("/calls"))[..2]
      == ["Bahadurabad", "Peak near, reading overdue"]
  })
}

test "a gauge was watching if it was read within 6 hours of when the peak was due, either way" {
  (from_due, was_watching) = each((-6h, true), (-6h - 1m, false), (6h, true), (6h + 1m, false))
  play(() => {
    (officer, river) = silent_through_a_crest()
    report(officer, river.chilmari, [(12h - from_due, 23.20)])
    if was_watching {
      expect outlook(3) == [
        "Peak expected tomorrow at 04:00",
        "in 13 h, from Chilmari",
        "about 19.20 m, 15 cm above the danger mark",
      ]
    } else {
      expect outlook(3) == both_peaks
    }
  })
}

// Chilmari's crest is due at Bahadurabad in 6 hours, and the water there has just dipped.
fn dip_from_18_90_to(level: Level) -> (TestClient, Jamuna) {
  officer = signed_in("admin")
  river = list_jamuna(officer)
  report(officer, river.chilmari, [(11h, 23.30), (8h, 23.60), (5h, 23.45)])
  report(officer, river.bahadurabad, [(3h, 18.70), (1h, 18.90), (0h, level)])
  (officer, river)
}

test "a dip of under 10 cm doesn't end a warning before the peak is due" {
  level: Level = each(18.89, 18.81)
  play(() => {
    (officer, _) = dip_from_18_90_to(level)
    expect outlook(3) == [
      "Peak expected today at 21:00",
      "in 6 h, from Chilmari",
      "about 19.40 m, 35 cm above the danger mark",
    ]
    expect calls_to_make(officer.open_tab("/calls"))
      == ["Noonkhawa", "Reading overdue", "Bahadurabad", "Peak near, read recently"]
  })
}

test "a fall of 10 cm ends a warning before the peak is due" {
  play(() => {
    (officer, _) = dip_from_18_90_to(18.80)
    expect outlook(3) == ["Peaked today at 14:00", "at 18.90 m"]
    expect calls_to_make(officer.open_tab("/calls")) == ["Noonkhawa", "Reading overdue"]
  })
}

test "after a small dip, it takes a reading once the peak is due to end the warning" {
  play(() => {
    (officer, river) = dip_from_18_90_to(18.89)
    wait(6h)
    expect outlook(3) == [
      "Peak expected today at 21:00",
      "just now, from Chilmari",
      "about 19.40 m, 35 cm above the danger mark",
    ]
    expect calls_to_make(officer.open_tab("/calls"))[..2]
      == ["Bahadurabad", "Peak near, reading overdue"]

    report(officer, river.bahadurabad, [(-6h, 18.89)])
    expect outlook(3) == ["Peaked today at 14:00", "at 18.90 m"]
    expect not calls_to_make(officer.open_tab("/calls")).has("Bahadurabad")
  })
}

test "a higher reading from before a silence of over 48 hours doesn't hide a crest" {
  (ago, is_announced) = each((150h, true), (54h + 1m, true), (54h, false))
  play(() => {
    officer = signed_in("admin")
    gauge = list_jamuna(officer).noonkhawa
    report(officer, gauge, [(ago, 26.40)])
    report(officer, gauge, [(6h, 26.30), (3h, 26.38), (0h, 26.00)])
    if is_announced {
      expect outlook(2) == [
        "Peak expected today at 20:00",
        "in 5 h, from Noonkhawa",
        "about 23.58 m, 33 cm above the danger mark",
      ]
      expect outlook(3) == [
        "Peak expected tomorrow at 10:00",
        "in 19 h, from Noonkhawa",
        "about 19.38 m, 33 cm above the danger mark",
      ]
    } else {
      for place in 1..=3 { expect outlook(place) == ["No peak is being followed"] }
    }
  })
}

// Noonkhawa crests, dips by 5 cm, and then reads 1 cm over its crest.
fn overtaken_at(top: Level) -> (TestClient, Jamuna) {
  officer = signed_in("admin")
  river = list_jamuna(officer)
  report(officer, river.noonkhawa, [
    (10h, top - 0.50),
    (7h, top),
    (6h, top - 0.05),
    (5h, top + 0.01),
  ])
  report(officer, river.chilmari, [(0h, 22.50)])
  report(officer, river.bahadurabad, [(0h, 18.00)])
  (officer, river)
}

test "a flood's warning stays through higher water, until that has peaked too" {
  play(() => {
    (officer, river) = overtaken_at(27.00)
    expect outlook(2) == [
      "Peak expected today at 16:00",
      "in 1 h, from Noonkhawa",
      "about 24.20 m, 95 cm above the danger mark",
      "Higher water is behind it",
    ]
    expect outlook(3) == [
      "Peak expected tomorrow at 06:00",
      "in 15 h, from Noonkhawa",
      "about 20.00 m, 95 cm above the danger mark",
      "Higher water is behind it",
    ]
    expect calls_to_make(officer.open_tab("/calls")) == ["Chilmari", "Peak near, read recently"]

    report(officer, river.noonkhawa, [(4h, 26.98)])
    expect outlook(2) == [
      "Peak expected today at 18:00",
      "in 3 h, from Noonkhawa",
      "about 24.21 m, 96 cm above the danger mark",
    ]
    expect outlook(3) == [
      "Peak expected tomorrow at 08:00",
      "in 17 h, from Noonkhawa",
      "about 20.01 m, 96 cm above the danger mark",
    ]
  })
}

test "a warning only stays through higher water if its top is within 50 cm of the danger mark" {
  (top, stays): (Level, Bool) = each((25.55, true), (25.54, false))
  play(() => {
    _ = overtaken_at(top)
    if stays {
      expect outlook(2) == [
        "Peak expected today at 16:00",
        "in 1 h, from Noonkhawa",
        "about 22.75 m, 50 cm below the danger mark",
        "Higher water is behind it",
      ]
      expect outlook(3) == [
        "Peak expected tomorrow at 06:00",
        "in 15 h, from Noonkhawa",
        "about 18.55 m, 50 cm below the danger mark",
        "Higher water is behind it",
      ]
    } else {
      for place in 1..=3 { expect outlook(place) == ["No peak is being followed"] }
    }
  })
}

// Chilmari's peak fits Noonkhawa's second and lower top, so Bahadurabad still awaits the first.
test "a flood's warning stays when rising water makes a ripple of a low peak behind it" {
  play(() => {
    officer = signed_in("admin")
    river = list_jamuna(officer)
    report(officer, river.noonkhawa, [
      (16h, 25.30),
      (14h, 25.70),
      (11h, 25.30),
      (9h, 25.40),
      (8h, 25.38),
    ])
    report(officer, river.chilmari, [(3h, 22.40), (1h, 22.60), (0h, 22.45)])
    report(officer, river.bahadurabad, [(0h, 18.00)])
    both: List<Text> = [
      "Peak expected today at 23:00",
      "in 8 h, from Noonkhawa",
      "about 18.70 m, 35 cm below the danger mark",
      "Another tomorrow at 04:00, from Chilmari",
      "about 18.40 m, 65 cm below the danger mark",
    ]
    expect outlook(3) == both
    report(officer, river.noonkhawa, [(0h, 25.41)])
    expect outlook(3) == both
  })
}

// Noonkhawa's crest is due at Chilmari in 2 hours, and the water there has just dipped.
fn dip_from_22_10_to(level: Level) {
  officer = signed_in("admin")
  river = list_jamuna(officer)
  report(officer, river.noonkhawa, [(10h, 26.40), (6h, 27.00), (0h, 26.70)])
  report(officer, river.chilmari, [(4h, 22.00), (2h, 22.10), (1h, level)])
  report(officer, river.bahadurabad, [(0h, 18.00)])
}

const chilmaris_dip: List<Text> = [
  "Peak expected tomorrow at 03:00",
  "in 12 h, from Chilmari",
  "about 18.00 m, 1.05 m below the danger mark",
]

test "while a gauge keeps its warning through a small dip, those below are told of both peaks" {
  play(() => {
    dip_from_22_10_to(each(22.09, 22.01))
    expect outlook(2) == [
      "Peak expected today at 17:00",
      "in 2 h, from Noonkhawa",
      "about 24.20 m, 95 cm above the danger mark",
    ]
    expect outlook(3)
      == chilmaris_dip + [
        "Another tomorrow at 07:00, from Noonkhawa",
        "about 20.00 m, 95 cm above the danger mark",
      ]
  })
}

test "a fall of 10 cm ends a gauge's own wait, and those below go by its peak" {
  play(() => {
    dip_from_22_10_to(22.00)
    expect outlook(2) == ["Peaked today at 13:00", "at 22.10 m"]
    expect outlook(3) == chilmaris_dip
  })
}
