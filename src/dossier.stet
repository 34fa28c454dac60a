// One place with all of its reports, read once for a request.
import server/backend { User }
import ./access
import ./account
import ./descent
import ./places { ListedPlace }
import ./rows { Place, Reports }
import ./state { State }

pub data Dossier { place_id: Text, place: Place, reports: Reports }

// The retraction that a report is marked with. `number` is that of the report that was taken back.
pub data Mark { number: Int, author: Text, reason: Text }

pub fn of_place(db: State, user: User, place_id: Text) -> Dossier {
  claim succeeds == (db.places.row(place_id) is not none)
  claim if succeeds { result.place_id == place_id and result.is_saved_in(db) }

  Dossier {
    place_id,
    place: access.place(db, user, place_id),
    reports: access.reports(db, user, place_id),
  }
}

pub spec fn Dossier.is_saved_in(self, db: State) -> Bool {
  db.places.row(@place_id) == @place and descent.are_saved_at(db, @place_id, @reports)
}

pub fn Dossier.listed_place(self) -> ListedPlace { places.listed(@place_id, @place) }

pub fn Dossier.author_name(self, db: State, number: Int) -> Text {
  account.name_of(db, @reports[number].author_id)
}

// Returns the author of the report that this one rests on.
pub fn Dossier.teller_name(self, db: State, number: Int) -> Text? {
  @reports[number].source().map(source => @author_name(db, source))
}

// `cause` is the number of the report that was taken back.
pub fn Dossier.mark(self, db: State, cause: Int) -> Mark {
  retraction = @reports[cause].retraction else panic("only a retraction causes a mark")
  Mark { number: cause, author: @author_name(db, cause), reason: retraction.reason }
}
