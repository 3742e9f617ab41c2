// What the server saves, and the rules that it follows. Rows are held in memory, and each change is
// synced to a log on disk before the reply is sent.
import calls
import server/members
import server/private_rows { Private }
import server/saved_state
import server/store
import ../share/phone { PhoneNumber }
import ../share/units { FreshHours, Level, Observation }
import ./roles { Role }

// A form shows the message that follows each `where`.
pub type UserName = Text
  where not it.is_blank() and it.char_count() <= 100, "Enter a name of up to 100 characters."

pub type PlaceName = Text
  where not it.is_blank() and it.char_count() <= 40, "Enter a name of up to 40 characters."

// `downstream` is how long a peak takes to get here from a fixed point on the river. The gauges'
// order and the travel time between any two both follow from it, so those can't disagree.
pub data Gauge {
  name: PlaceName,
  district: PlaceName,
  danger_mark: Level,
  fresh_hours: FreshHours,
  downstream: Duration,
  volunteers: List<Text> = [],  // their user ids
}

pub data GaugeIndexes { downstream: store.Index<Int> }

pub GaugeIndexes is store.Indexes<Text, Gauge> {
  fn add_keys(edit self, _id: Text, gauge: Gauge) { @downstream.add_unique(gauge.downstream.ms()) }
}

pub data Reading { level: Level, reporter_id: Text }

// `levels` has the flood's crest at each gauge where that's known, by the gauge's id.
pub data PastFlood { name: PlaceName, levels: Map<Text, Level> }

pub data Phone { number: PhoneNumber }

pub type CallOutcome = no_answer | will_read

pub data CallNote { outcome: CallOutcome, at: Moment, officer_id: Text }

pub type NoticeText = Text
  where not it.is_blank() and it.char_count() <= 280, "Write a notice of up to 280 characters."

pub type NoticeKind = update | warning

pub data Notice {
  kind: NoticeKind,
  text: NoticeText,
  author_id: Text,
  published_at: Moment,
  ends_at: Moment,
}

pub data NoticeIndexes { ends_at: store.Index<Moment> }

pub NoticeIndexes is store.Indexes<Text, Notice> {
  fn add_keys(edit self, _id: Text, notice: Notice) { @ends_at.add(notice.ends_at) }
}

pub type State {
  // By user id. Show these to others, and not email addresses.
  pub names: store.Table<Text, UserName> = store.Table(),
  pub phones: store.Table<Text, Private<Phone>> = store.Table(),                       // by user id
  pub gauges: store.Table<Text, Gauge, store.InMemory, GaugeIndexes> = store.Table(),  // by id

  // By gauge id and time of observation, so they're in that order whenever they were typed in.
  pub readings: store.Table<(Text, Moment), Reading> = store.Table(),

  // The last call to each volunteer, by their user id.
  pub call_notes: store.Table<Text, CallNote> = store.Table(),
  pub notices: store.Table<Text, Notice, store.InMemory, NoticeIndexes> = store.Table(),  // by id
  pub floods: store.Table<Text, PastFlood> = store.Table(),                               // by id
}

pub State is store.Tables

pub const database = saved_state.Database<State>.new()

// Users sign in with an email address that they've shown is theirs. Their session is in a cookie.
pub const store_options: saved_state.Options = saved_state.Options {
  members: members.Options {
    token_transport: :cookie,
    names: :confirmed_emails,
    // So that an admin who leaves can be removed by another.
    top_role: Role.admin.rank(),
  },
}

pub State is saved_state.Stored {
  keeps_members = true
  keeps_jobs = true
  staff_role = Role.officer.rank()  // The lowest rank for an export that takes `Staff`.

  // This runs after every change, whichever mutation, job or sign-up made it. If a rule is broken,
  // nothing is saved. Each `proved require` has `stet prove` show that no mutation breaks its rule.
  fn rules(before: State, after: State, edit tx: saved_state.Tx) {
    State { names, phones, gauges, readings, call_notes, notices, floods } = after
    is_officer = tx.role >= Role.officer.rank()

    only_own_name = names.all_changes(before.names, (member_id, _, _) => member_id == tx.user_id)
    tx.guard_rule("only an officer can set someone else's name", only_own_name or is_officer)

    own_phone = phones.all_changes(before.phones, (id, _, _) => is_officer or id == tx.user_id)
    kept_own_phone = tx.keeps_rule("only its owner or an officer changes a phone number", own_phone)
    proved require kept_own_phone

    filed_right =
      phones.all_changes(before.phones, (id, _, row) => row is not some(saved) or saved.owner == id)
    kept_filed_right = tx.keeps_rule("a phone number is saved under its owner", filed_right)
    proved require kept_filed_right

    same_gauges = gauges.all_changes(before.gauges, (_, _, _) => false)
    kept_gauges = tx.keeps_rule("only an officer changes the gauges", is_officer or same_gauges)
    proved require kept_gauges

    same_floods = floods.all_changes(before.floods, (_, _, _) => false)
    kept_floods =
      tx.keeps_rule("only an officer changes the past floods", is_officer or same_floods)
    proved require kept_floods

    same_notices = notices.all_changes(before.notices, (_, _, _) => false)
    kept_notices =
      tx.keeps_rule("only an officer publishes or takes down a notice", is_officer or same_notices)
    proved require kept_notices

    fixed_notices = notices.all_changes(
      before.notices,
      (_, old_row, new_row) => match (old_row, new_row) {
        (none, some(added)) => added.author_id == tx.user_id and added.ends_at <= tx.now + 72h
        (some(was), some(edited)) => edited.ends_at < was.ends_at
          and edited == Notice { ..was, ends_at: edited.ends_at }
        else => true
      },
    )
    kept_fixed_notices = tx.keeps_rule(
      "a notice is in its author's name, ends within 72 hours, and can only be ended sooner",
      fixed_notices,
    )
    proved require kept_fixed_notices

    same_calls = call_notes.all_changes(before.call_notes, (_, _, _) => false)
    kept_calls = tx.keeps_rule("only an officer notes a call", is_officer or same_calls)
    proved require kept_calls

    own_gauges = readings.all_changes(before.readings, (key, _, _) => {
      is_officer or (before.gauges.get(key.0) is some(gauge) and gauge.volunteers.has(tx.user_id))
    })

    kept_own_gauges = tx.keeps_rule("volunteers report only their own gauges", own_gauges)
    proved require kept_own_gauges

    own_readings = readings.all_changes(
      before.readings,
      (_, old_row, new_row) => match (old_row, new_row) {
        (none, some(added)) => added.reporter_id == tx.user_id
        (some(removed), none) => is_officer or removed.reporter_id == tx.user_id
        else => false
      },
    )
    kept_own_readings = tx.keeps_rule(
      "a reading is in its reporter's name, is never altered, and only they or an officer withdraw it",
      own_readings,
    )
    proved require kept_own_readings

    in_the_past =
      readings.all_changes(before.readings, (key, _, new_row) => new_row is none or key.1 <= tx.now)
    kept_in_the_past = tx.keeps_rule("no reading is dated in the future", in_the_past)
    proved require kept_in_the_past

    well_dated = readings.all_changes(before.readings, (key, _, new_row) => {
      new_row is none
        or (key.1 == key.1.round_down(1m) and key.1 >= (tx.now - 24h * 7).round_down(1m))
    })

    kept_well_dated =
      tx.keeps_rule("a reading is dated to the minute, and is up to a week old", well_dated)
    proved require kept_well_dated
  }

  fn invariants(before: State, after: State, edit checks: saved_state.Checks) {
    State { gauges, readings, floods, .. } = after
    has_gauge =
      readings.all_changes(before.readings, (key, _, row) => row is none or gauges.has(key.0))
    none_left = gauges.all_changes(
      before.gauges,
      (id, _, row) => row is not none or readings.count_under(id) == 0,
    )
    kept_listed = checks.keeps_rule("a reading's gauge is on the list", has_gauge and none_left)
    proved require kept_listed

    have_gauges = floods.all_changes(
      before.floods,
      (_, _, row) => row is not some(flood) or flood.levels.all((id, _) => gauges.has(id)),
    )
    no_level_left = gauges.all_changes(
      before.gauges,
      (id, _, row) => row is not none or floods.all().values().all(it => not it.levels.has(id)),
    )
    checks.guard_rule("a past flood's gauges are on the list", have_gauges and no_level_left)
  }
}

// The gauges with their ids, from the top of the river down.
pub fn State.gauges_in_order(self) -> List<(Text, Gauge)> {
  claim every (id, gauge) in result { identical(@gauges.row(id), some(gauge)) }
  claim every id: Text {
    if @gauges.row(id) is not none {
      any it in result { it.0 == id }
    }
  }

  claim every j in 0..result.size {
    every i in 0..j { result[i].1.downstream.ms() <= result[j].1.downstream.ms() }
  }

  @gauges.all_by(it => it.downstream).to_list()
}

pub fn State.gauge(self, id: Str) -> Gauge {
  @gauges.get(id) else fail calls.not_found("That gauge is no longer on the list.")
}

pub spec fn State.has_reading(self, gauge_id: Str, reading: Observation) -> Bool {
  @readings.row((gauge_id, reading.at)) is some(saved) and saved.level == reading.level
}

// These are saved readings, in the order of observation, and only the first may be before `since`.
// None is left out, unless it's older than such a first one. So the newest never is.
pub spec fn State.are_readings_since(
  self,
  readings: [Observation],
  gauge_id: Str,
  since: Moment,
) -> Bool {
  (every it in readings { @has_reading(gauge_id, it) })
    and (every j in 0..readings.size {
      every i in 0..j { readings[i].at < readings[j].at }
    })
    and (every i in 1..readings.size { readings[i].at >= since })
    and every it: Observation {
      if @has_reading(gauge_id, it) {
        readings.has(it) or (readings.size > 0 and it.at < readings[0].at < since)
      }
    }
}

// A gauge's readings after `since`, oldest first, beginning with the last one before that.
pub fn State.observations(self, gauge_id: Str, since: Moment) -> List<Observation> {
  claim @are_readings_since(result, gauge_id, since)

  var found = List<Observation>()
  for row in @readings.all().under(gauge_id).reversed() {
    invariant every j in 0..found.size {
      every i in 0..j { found[i].at > found[j].at }
    }

    invariant every it in found { it.at >= since and @has_reading(gauge_id, it) }
    invariant every key: (Text, Moment) {
      if _rest.rows_left().get(key) is not none {
        key.0 == gauge_id and every it in found { key.1 < it.at }
      }
    }

    invariant every it: Observation {
      if @has_reading(gauge_id, it) {
        found.has(it) or _rest.rows_left().get((gauge_id, it.at)) is not none
      }
    }

    at = row.key().1
    found.push(Observation { at, level: row.value().level })
    if at < since { break }
  }

  found.reversed()
}
