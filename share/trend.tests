const noon = Moment.from_seconds(1_800_000_000)

test "a gauge has to change by 3 cm to be rising or falling" {
  changes: [Metres] = [0.03, 0.02, 0.00, -0.02, -0.03]
  expect changes.map(change => Trend { change, since: noon }.direction().name)
    == ["rising", "steady", "steady", "steady", "falling"]
}
