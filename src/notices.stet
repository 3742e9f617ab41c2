// The officer's short notices for visitors.
import calls
import server/backend { Now, Staff, Tx }
import ./account
import ./state { NoticeKind, NoticeText, State }

// Every notice ends by itself, so that yesterday's good news isn't read as today's.
pub type NoticeHours = Int where 1 <= it <= 72, "A notice can stay up for 1 to 72 hours."

pub data Notice {
  key id: Text,
  kind: NoticeKind,
  text: Text,
  published_at: Moment,
  ends_at: Moment,
}

pub data PastNotice { key id: Text, notice: Notice, author: Text, is_up: Bool }
pub data History { as_of: Moment, notices: List<PastNotice> }

fn shown(id: Str, saved: state.Notice) -> Notice {
  state.Notice { kind, text, published_at, ends_at, .. } = saved
  Notice { id, kind, text, published_at, ends_at }
}

// The notices that are up. Warnings come first, and then the newest.
export query current(db: State, now: Now) -> List<Notice> by anyone {
  up = db.notices.all_by(it => it.ends_at).after(now).map(row => shown(row.key(), row.value()))
  up.sorted_by(notice => notice.id[..]).reversed().sorted_by(notice => notice.kind is not :warning)
}

// Every notice that's up, and then the last 30 to have ended.
export query history(_: Staff, db: State, now: Now) -> History {
  ended = db.notices.all_by(it => it.ends_at).through(now).reversed().limit(30)
  listed = current(db, now) + ended.map(row => shown(row.key(), row.value()))
  notices = listed.map(notice => PastNotice {
    id: notice.id,
    author: account.name_of(db, db.notices.get(notice.id)?.author_id else ""),
    is_up: notice.ends_at > now,
    notice,
  })

  History { as_of: now.round_down(1m), notices }
}

export mutation publish(
  _: Staff,
  edit db: State,
  edit tx: Tx,
  text: NoticeText,
  kind: NoticeKind,
  hours: NoticeHours,
) {
  notice = state.Notice {
    kind,
    text,
    author_id: tx.user_id,
    published_at: tx.now,
    ends_at: tx.now + 1h * hours,
  }

  db.notices.insert(tx.new_id(), notice)
}

// A notice's words never change, so its id is enough to say what the officer saw.
export mutation take_down(_: Staff, edit db: State, now: Now, id: Text) {
  saved = db.notices.get(id) else fail calls.not_found("There's no such notice.")
  db.notices.put(id, state.Notice { ..saved, ends_at: min(saved.ends_at, now) })
}
