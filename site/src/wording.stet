// Phrases that several screens use.
import locale
import ../../src/dossier { Mark }
import ../../src/rows { Basis }

// This follows the author's name. A linked sighting is only what its author said.
pub fn how_they_know(basis: Basis, teller: Text?) -> Text {
  match (basis, teller) {
    (:saw(at), none) => "saw it on {locale.date_time(at)}"
    (:saw(at), some(_)) => "posted it as seen on {locale.date_time(at)}"
    (:retold(_), some(name)) => "heard it from {name}"
    else => "heard it secondhand"
  }
}

// `number` is that of the report that has the mark.
pub fn mark_text(number: Int, mark: Mark) -> Text {
  if mark.number != number {
    return "Rests on #{mark.number}, which {mark.author} took back"
  }

  with_reason("{mark.author} took this back", mark.reason)
}

// A sighting can count for two days, so this has its date unless that's today.
pub fn time_of_day(at: Moment, now: Moment) -> Text {
  if locale.local_date(at) == locale.local_date(now) { return locale.moment_time(at) }
  "{locale.moment_time(at)} on {locale.moment_date(at, :month_and_day)}"
}

pub fn with_reason(deed: Str, reason: Str) -> Text {
  if reason.is_blank() { deed } else { "{deed}: “{reason}”" }
}

// For a notice, where other sentences follow. A reason has whatever ending its author gave it.
pub fn as_sentence(deed: Str, reason: Str) -> Text {
  if reason.is_blank() { "{deed}." } else { with_reason(deed, reason) }
}
