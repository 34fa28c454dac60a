// How a place stands now, as its screen and the notices about it tell.
import server/backend { User }
import ./account
import ./board { Summary }
import ./dossier { Dossier }
import ./evidence
import ./state { State }
import ./verdict { Verdict }

pub data Situation { here: Dossier, assessed: Verdict, summary: Summary }

pub fn of_place(db: State, user: User, now: Moment, place_id: Text) -> Situation {
  claim succeeds == (db.places.row(place_id) is not none)
  claim if succeeds {
    result.here.place_id == place_id
      and result.here.is_saved_in(db)
      and result.assessed.is_on(result.here.reports)
      and result.assessed.stale_before == evidence.cutoff(result.here.place, now)
      and board.is_true_row(db, now, result.here.listed_place(), result.summary)
  }

  here = dossier.of_place(db, user, place_id)
  assessed = verdict.assess(here.reports, here.place.stale_before(now))
  summary = board.summarize(here.reports, assessed)
  Situation { here, assessed, summary }
}

// Returns the name of the witness whose sighting is "Last seen".
pub fn Situation.last_witness(self, db: State) -> Text? {
  @assessed.newest_first().first().map(it => account.name_of(db, it.witness_id))
}
