// Where times and levels fall on a chart, as percentages of its width and height.
import ../../share/river_time
import ../../share/units { Level, Metres, Observation }

pub data Plot { start: Moment, end: Moment, low: Metres, high: Metres }

// The scale takes in every reading and the danger mark, with some room to spare.
pub fn Plot.new(start: Moment, end: Moment, readings: [Observation], danger_mark: Level) -> Plot {
  levels = readings.map(reading => reading.level)
  lowest = min(levels.min() else danger_mark, danger_mark)
  highest = max(levels.max() else danger_mark, danger_mark)
  room = Metres.units(max(10, (highest.units - lowest.units) / 6))
  Plot { start, end, low: lowest - room, high: highest + room }
}

pub fn Plot.x(self, at: Moment) -> F64 {
  percent((at - @start).seconds(), (@end - @start).seconds())
}

pub fn Plot.y(self, level: Metres) -> F64 {
  percent(@high.units - level.units, @high.units - @low.units)
}

fn percent(part: Int, whole: Int) -> F64 { (F64(part) / F64(whole) * 1000.0).round() / 10.0 }

// The midnights in Bangladesh that the chart covers.
pub fn Plot.midnights(self) -> List<Moment> {
  days = river_time.date(@start).through(river_time.date(@end))
  days.map(river_time.start_of).filter(at => at > @start)
}

// Round levels to label, of which there are at most six.
pub fn Plot.grid_levels(self) -> List<Metres> {
  steps = [10, 20, 50, 100, 200, 500, 1000, 2000]
  step = steps.first_where(it => @high.units - @low.units < it * 6) else 5000
  var levels = List<Metres>()
  for n in @low.units.ceil_div(step)..=@high.units.floor_div(step) {
    levels.push(Metres.units(n * step))
  }

  levels
}

test "a chart runs from its start to its end, and has the highest level at the top" {
  start = Moment.from_seconds(1_803_891_600)
  plot = Plot(start, start + 48h, [Observation { at: start, level: 18.80 }], 20.00)
  expect (plot.x(start + 12h), plot.y(20.00), plot.y(18.80)) == (25.0, 12.5, 87.5)
  expect plot.midnights() == [start + 9h, start + 33h]
  expect plot.grid_levels().map(it => it.units) == [1900, 1950, 2000]
}
