// Tells whoever reported on a place that the water has changed since. The notices are worked out as
// they're read, and only the answers to them are saved.
import server/backend { Now, Tx, User }
import ../share/terms { Condition }
import ./access
import ./answers
import ./board { Summary }
import ./contact
import ./dossier { Dossier }
import ./overtaking
import ./places { ListedPlace }
import ./situation
import ./state { State }
import ./tracing

// How long after it's posted that a report can bring its author a notice.
const period = 24h

pub data ChangeNotice {
  place: ListedPlace,
  reported: Condition,
  numbers: List<Int>,  // The reports that it's shown for.
  last_witness: Text,
  summary: Summary,
}

pub data Changes { notices: List<ChangeNotice>, as_of: Moment }

export query list(user: User, db: State, now: Now) -> Changes {
  claim if succeeds {
    every notice in result.notices { is_true_notice(db, now, notice) }
  }

  place_ids = access.places_reported_on_after(db, user, now - period)
  Changes {
    notices: place_ids.filter_map(id => at_place(db, user, now, id)),
    as_of: contact.as_of(now),
  }
}

// "I've told them". `numbers` are those of the notice that was shown. This is accepted even if that
// has gone since, so that it doesn't come back.
export mutation confirm_told(
  user: User,
  edit db: State,
  edit tx: Tx,
  place_id: Text,
  numbers: List<Int>,
) {
  claim identical(db.corrected.contents(), (old db).corrected.contents())
  claim identical(db.dismissed_links.contents(), (old db).dismissed_links.contents())
  claim identical(db.told_of_undone.contents(), (old db).told_of_undone.contents())
  claim if succeeds {
    answers.gains_just((old db).told_of_change, db.told_of_change, user.id, place_id, numbers)
  }

  for number in numbers {
    access.check_own_report(db, user, place_id, number)
    db.told_of_change.put((user.id, place_id, number), tx.now)
  }
}

fn at_place(db: State, user: User, now: Now, place_id: Text) -> ChangeNotice? {
  claim if succeeds and result is some(notice) { is_true_notice(db, now, notice) }

  current = situation.of_place(db, user, now, place_id)
  summary = current.summary
  reported = (try summary.last_seen_as).opposite()

  // One person's word is enough to warn of a closing, but not to tell of a reopening.
  if reported is :blocked and summary.status is not :confirmed { return none }
  numbers = still_to_tell(db, user, now, current.here, reported)
  if numbers.is_empty() { return none }
  ChangeNotice {
    place: current.here.listed_place(),
    reported,
    numbers,
    last_witness: current.last_witness(db) else panic("somebody saw it last"),
    summary,
  }
}

// Returns the worker's reports that bring them a notice, given that `reported` is out of date.
fn still_to_tell(db: State, user: User, now: Now, here: Dossier, reported: Condition) -> List<Int> {
  proved require here.is_saved_in(db)

  (place_id, reports) = (here.place_id, here.reports)
  unanswered = reports.keys().filter(number => {
    report = reports[number]
    access.is_author(user, report)
      and report.condition == reported
      and report.posted_at > now - period
      and report.retraction is none
      and not access.has_told_of_change(db, user, place_id, number)
  })

  if unanswered.is_empty() { return [] }
  origins = tracing.origin_of_each(db, here)
  own_look = overtaking.last_look(reports, (report, _) => {
    access.is_author(user, report) and report.condition != reported
  })

  unanswered.filter(number => {
    seen_at = reports[origins[number]].witnessed_at() else return false
    not (own_look is some(look) and look.seen_at >= seen_at)
  })
}

// A notice has its place's true summary. It tells of a closing only if that was seen last, and of a
// reopening only if two current witnesses saw it passable and none disagrees.
spec fn is_true_notice(db: State, now: Moment, notice: ChangeNotice) -> Bool {
  summary = notice.summary
  board.is_true_row(db, now, notice.place, summary)
    and summary.last_seen_as is some(last)
    and last != notice.reported
    and if last is :passable {
      summary.status is :confirmed and summary.saw_passable >= 2 and summary.saw_blocked == 0
    }
}
