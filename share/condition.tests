const noon = Moment.from_seconds(1_800_000_000)

fn read_at_noon(level: Level) -> Status {
  Status { danger_mark: 20.00, fresh_hours: 6, latest: Observation { at: noon, level } }
}

test "a fresh reading is judged against the danger mark" {
  levels: [Level] = [19.49, 19.50, 19.99, 20.00]
  expect levels.map(level => read_at_noon(level).condition(noon).name)
    == ["below", "near", "near", "above"]
}

test "a reading lasts exactly as long as the officer has said" {
  expect read_at_noon(18.00).condition(noon + 6h - 1ms) is :below
  expect read_at_noon(each(18.00, 21.00)).condition(noon + 6h) is :unknown
  expect Status { ..read_at_noon(18.00), latest: none }.condition(noon) is :unknown
}

test "a margin is in centimetres up to a metre" {
  expect margin_text(20.35, 20.00) == "35 cm above the danger mark"
  expect margin_text(19.00, 20.00) == "1.00 m below the danger mark"
  expect margin_text(20.00, 20.00) == "at the danger mark"
}
