// Tells whoever passed on that a place had reopened, if that reopening is undone. It's known by the
// "Not passable" report that brought them its notice. The notices are worked out as they're read,
// and only the answers to them are saved.
import calls
import server/backend { Now, Tx, User }
import ../share/terms { Condition }
import ./access
import ./answers { ReportKey }
import ./board { Summary }
import ./contact
import ./places { ListedPlace }
import ./situation
import ./state { State }

// How long after someone passes on a reopening that they're told if it's undone.
const period = 24h

pub data UndoneNotice {
  place: ListedPlace,
  numbers: List<Int>,  // The reopenings that it's shown for.
  last_witness: Text?,
  summary: Summary,
}

pub data Undone { notices: List<UndoneNotice>, as_of: Moment }

export query undone(user: User, db: State, now: Now) -> Undone {
  claim if succeeds {
    every notice in result.notices { is_true_notice(db, now, notice) }
  }

  claim if succeeds {
    every place_id: Text, number: Int {
      if is_passed_on(db, now, (user.id, place_id, number)) {
        still_holds(db, now, place_id)
          or any notice in result.notices { notice.place.id == place_id }
      }
    }
  }

  by_place = passed_on_lately(db, user, now)
  var notices = List<UndoneNotice>()
  place_ids = by_place.keys()
  for at, place_id in place_ids {
    invariant every i in 0..at {
      still_holds(db, now, place_ids[i])
        or any notice in notices { notice.place.id == place_ids[i] }
    }

    notices.push(at_place(db, user, now, place_id, by_place[place_id]) else continue)
  }

  Undone { notices, as_of: contact.as_of(now) }
}

// Returns the reopenings that they've passed on lately and haven't answered for, by place.
fn passed_on_lately(db: State, user: User, now: Now) -> Map<Text, List<Int>> {
  claim if succeeds {
    every place_id: Text, number: Int {
      if is_passed_on(db, now, (user.id, place_id, number)) { result.has(place_id) }
    }
  }

  var by_place = Map<Text, List<Int>>()
  told = access.changes_told(db, user)
  for done, ((_, place_id, number), at) in told {
    invariant every (key, _) in told[..done] {
      (_, earlier_place_id, _) = key
      if is_passed_on(db, now, key) { by_place.has(earlier_place_id) }
    }

    if at > now - period
        and is_reopening(db, user, place_id, number)
        and not access.has_told_of_undone(db, user, place_id, number) {
      by_place.get_or_insert(place_id, []).push(number)
    }
  }

  by_place
}

// "I've told them". `numbers` are those of the notice that was shown. This is accepted even if that
// has gone since, so that it doesn't come back.
export mutation confirm_told(
  user: User,
  edit db: State,
  edit tx: Tx,
  place_id: Text,
  numbers: List<Int>,
) {
  claim identical(db.corrected.contents(), (old db).corrected.contents())
  claim identical(db.dismissed_links.contents(), (old db).dismissed_links.contents())
  claim identical(db.told_of_change.contents(), (old db).told_of_change.contents())
  claim if succeeds {
    answers.gains_just((old db).told_of_undone, db.told_of_undone, user.id, place_id, numbers)
  }

  for number in numbers {
    access.check_own_report(db, user, place_id, number)
    if not is_reopening(db, user, place_id, number) {
      fail calls.invalid("You haven't passed on that reopening.")
    }

    db.told_of_undone.put((user.id, place_id, number), tx.now)
  }
}

fn is_reopening(db: State, user: User, place_id: Str, number: Int) -> Bool {
  access.has_told_of_change(db, user, place_id, number)
    and access.report(db, user, place_id, number).condition is :blocked
}

fn at_place(db: State, user: User, now: Now, place_id: Text, numbers: [Int]) -> UndoneNotice? {
  claim if succeeds and result is some(notice) {
    is_true_notice(db, now, notice) and notice.place.id == place_id
  }

  claim if succeeds and result is none { still_holds(db, now, place_id) }

  current = situation.of_place(db, user, now, place_id)
  summary = current.summary
  if summary.last_seen_as is some(:passable) and summary.status is not :disputed { return none }
  UndoneNotice {
    place: current.here.listed_place(),
    numbers,
    last_witness: current.last_witness(db),
    summary,
  }
}

// A notice has its place's true summary, which gives a reason for it other than going stale.
spec fn is_true_notice(db: State, now: Moment, notice: UndoneNotice) -> Bool {
  summary = notice.summary
  board.is_true_row(db, now, notice.place, summary)
    and (summary.status is :disputed | :unwitnessed or summary.last_seen_as is some(:blocked))
}

// They answered the notice of a reopening under a day ago, and haven't answered this one for it.
spec fn is_passed_on(db: State, now: Moment, key: ReportKey) -> Bool {
  (_, place_id, number) = key
  db.told_of_change.row(key) is some(at)
    and at > now - 24h
    and db.reports.row((place_id, number))?.condition == Condition.blocked
    and db.told_of_undone.row(key) is none
}

// The place was last seen passable, and no current witness says otherwise.
spec fn still_holds(db: State, now: Moment, place_id: Text) -> Bool {
  any place: ListedPlace, summary: Summary {
    place.id == place_id
      and board.is_true_row(db, now, place, summary)
      and summary.last_seen_as is some(:passable)
      and summary.status is not :disputed
  }
}
