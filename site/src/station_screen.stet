// One gauge, with its chart and its readings.
import fields
import extra/data_table
import ../../share/condition { margin_text }
import ../../share/river_time
import ../../share/units { Level, Observation }
import ../../src/board { Station }
import ../../src/logbook { Entry, Logbook }
import ./hydrograph { ChartKey, Hydrograph }
import ./layout { Shell }
import ./peak_views { PeakOutlook }
import ./reading_forms { ReadingForm, WithdrawButton }
import ./river_clock { RiverClock }
import ./status_views { ConditionBadge, LatestReading }

view StationScreen(id: Text) at "/gauges/{id}" in Shell {
  live book = await Server.logbook.of_gauge(id)
  live station = @book.station

  <title>{@station.name}</title>
  <RiverClock as_of={@book.as_of}>
    view content(now) {
      <header>
        <hgroup>
          <h1>{@station.name}</h1>
          <p>
            "{@station.district} · danger mark {@station.status.danger_mark} m · "
            <a href="/">"All gauges"</a>
          </p>
        </hgroup>
        <ConditionBadge condition={@station.status.condition(now)}/>
      </header>
      <div class="columns">
        <div class="card stack wide">
          <div class="columns summary">
            <LatestReading station={@station} now={now}/>
            <PeakOutlook station={@station} now={now} lists_all={true}/>
          </div>
          <Hydrograph station={@station} now={now} is_large={true}/>
          <ChartKey/>
        </div>
        if @book.may_report {
          <div class="card stack">
            <h2>"Add a reading"</h2>
            <ReadingForm station={@station} now={now} key={id} on.saved={}/>
          </div>
        }
      </div>
      <h2>"Readings"</h2>
      <ReadingTable book={@book}/>
    }
  </RiverClock>
}

pub data Row { at: Moment, level: Level, reporter: Text, may_withdraw: Bool }

pub Row is fields.Fields

fn as_row(entry: Entry) -> Row {
  Observation { at, level } = entry.observation
  Row { at, level, reporter: entry.reporter else "", may_withdraw: entry.may_withdraw }
}

fn columns(may_report: Bool) -> List<data_table.Column> {
  var shown: List<data_table.Column> = [
    data_table.column("at", "Observed"),
    data_table.column("level", "Level (m)"),
    data_table.column("margin", "That was", has_data: false),
  ]

  if may_report {
    shown.push(data_table.column("reporter", "Reported by"))
    shown.push(data_table.actions_column("Withdraw", width: 120))
  }

  shown
}

view ReadingTable(book: Logbook) {
  live station = book.station
  live rows = book.entries.map(as_row)
  live table =
    data_table.table(@rows, row => "{row.at}", columns(book.may_report), default_sort: "-at")

  <data_table.Table table={@table} label="Readings" empty="This gauge has never been read.">
    view cell(row, field) {
      match field {
        "at" => "{river_time.full_text(row.at)}"
        "margin" => "{margin_text(row.level, @station.status.danger_mark)}"
        "actions" => if row.may_withdraw {
          <WithdrawButton
            gauge_id={@station.id}
            observation={Observation { at: row.at, level: row.level }}
          />
        }
        else => "{@table.cell_text(row, field)}"
      }
    }
  </data_table.Table>
  <data_table.Footer table={@table}/>
}
