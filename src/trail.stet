// A place's trail of reports, which shows who told whom.
import server/backend { Now, User }
import ../share/terms { Condition, Standing }
import ./access
import ./board { Summary }
import ./contact
import ./descent
import ./dossier { Dossier, Mark }
import ./evidence
import ./links { LinkRecord }
import ./places { ListedPlace }
import ./rows { Basis, Report, Reports }
import ./situation { Situation }
import ./state { State }
import ./tracing { Grapevine, Telling }
import ./verdict { Verdict }

pub data Entry {
  key number: Int,
  depth: Int,
  author: Text,
  is_mine: Bool,
  posted_at: Moment,
  basis: Basis,
  condition: Condition,
  note: Text,
  teller: Text?,  // The author of the report that this one rests on.
  mark: Mark?,
  lead: Text?,
}

// A report that rests on no other, and all those that rest on it. It has one witness at most.
pub data Story {
  standing: Standing,
  origin: Entry,
  relays: List<Entry>,
  overtaken_by: List<Text>,  // Two people's names, if its standing is :overtaken.
}

pub data Trail {
  place: ListedPlace,
  summary: Summary,
  stories: List<Story>,
  links: List<LinkRecord>,
  may_link: Bool,
  as_of: Moment,
}

export query of_place(user: User, db: State, now: Now, place_id: Text) -> Trail {
  claim succeeds == (db.places.row(place_id) is not none)
  claim if succeeds {
    result.place.id == place_id and board.is_true_row(db, now, result.place, result.summary)
  }

  claim if succeeds and db.places.row(place_id) is some(saved) {
    any reports: Reports {
      descent.are_saved_at(db, place_id, reports) and every story in result.stories {
        has_standing(story, reports, evidence.cutoff(saved, now))
      }
    }
  }

  claim if succeeds { are_all_told(db, place_id, result.stories) }

  Situation { here, assessed, summary } = take situation.of_place(db, user, now, place_id)
  leads = access.leads(db, user, place_id, here.reports.keys())
  marks = tracing.retraction_marks(here.reports)
  findings = Findings { here, assessed, marks, leads }
  Trail {
    place: findings.here.listed_place(),
    summary,
    stories: findings.stories(db, user),
    links: links.history(db, user, place_id),
    may_link: access.is_coordinator(user),
    as_of: contact.as_of(now),
  }
}

// What a place's stories are made from. The maps are by report, and `leads` has just the reader's.
data Findings { here: Dossier, assessed: Verdict, marks: Map<Int, Int>, leads: Map<Int, Text> }

spec fn Findings.are_true(self, db: State) -> Bool {
  @here.is_saved_in(db)
    and @assessed.is_on(@here.reports)
    and tracing.miss_nothing(@here.reports, @marks)
    and tracing.are_handed_down(@here.reports, @marks)
}

// The stories that count come first, and the newest comes first among equals.
fn Findings.stories(self, db: State, user: User) -> List<Story> {
  proved require @are_true(db)
  claim are_all_told(db, @here.place_id, result)
  claim every story in result { has_standing(story, @here.reports, @assessed.stale_before) }

  reports = @here.reports
  (grapevine, origins) = (Grapevine(reports), tracing.origins(reports))
  found = origins.map(origin => @story_from(db, user, grapevine.spread_from(origin)))

  prove every i, origin in origins { found[i].origin.number == origin }
  prove every story in found { is_whole(db, @here.place_id, story) }
  prove every story in found { has_standing(story, reports, @assessed.stale_before) }
  prove are_all_told(db, @here.place_id, found)
  found.sorted_by(story => (Int(story.standing), -reports[story.origin.number].known_at().ms()))
}

fn Findings.story_from(self, db: State, user: User, spread: [Telling]) -> Story {
  proved require @are_true(db)
  proved require spread.first() is some(first)
    and tracing.is_spread(@here.reports, first.number, spread)
    and descent.source_of(db, @here.place_id, first.number) is none
  claim is_whole(db, @here.place_id, result)
  claim result.origin.number == spread[0].number
  claim result.standing == standing_of(@here.reports, spread[0].number, @assessed)

  origin = spread[0].number
  proof descent.spread_adds_none(db, @here.place_id, @here.reports, origin, spread)
  proof descent.spread_misses_none(db, @here.place_id, origin, spread)
  proof descent.story_has_true_marks(db, @here.place_id, @here.reports, @marks, origin, spread)

  entries = spread.map(telling => @entry(db, user, telling))
  prove [entries[0]] + entries[1..] == entries
  standing = standing_of(@here.reports, origin, @assessed)
  overtaken_by = if standing is :overtaken { @overtakers(db, origin) } else { [] }
  Story { standing, origin: entries[0], relays: entries[1..], overtaken_by }
}

fn standing_of(reports: Reports, origin: Int, assessed: Verdict) -> Standing {
  proved require assessed.is_on(reports)
  claim if reports.get(origin) is some(first) and first.source() is none {
    result == evidence.standing(reports, origin, first, assessed.stale_before)
  }

  proof verdict.lists_each_word(assessed, reports)
  report = reports[origin]
  if report.retraction is not none { return :retracted }
  if report.basis is :heard { return :untraced }
  latest = assessed.sightings.get(report.author_id) else return :superseded
  if latest.number != origin { return :superseded }
  if latest.seen_at < assessed.stale_before { return :stale }
  if latest.overtaken_by is none { :current } else { :overtaken }
}

fn Findings.overtakers(self, db: State, origin: Int) -> List<Text> {
  word = @assessed.sightings[@here.reports[origin].author_id]
  pair = word.overtaken_by else panic("it's overtaken")
  [pair.earlier, pair.later].map(look => @here.author_name(db, look.number))
}

fn Findings.entry(self, db: State, user: User, telling: Telling) -> Entry {
  claim result.number == telling.number and result.mark?.number == @marks.get(telling.number)
  claim is_as_posted(result, @here.reports.get(telling.number))

  number = telling.number
  report = @here.reports[number]
  Entry {
    number,
    depth: telling.depth,
    author: @here.author_name(db, number),
    is_mine: access.is_author(user, report),
    posted_at: report.posted_at,
    basis: report.basis,
    condition: report.condition,
    note: report.note,
    teller: @here.teller_name(db, number),
    mark: @marks.get(number).map(cause => @here.mark(db, cause)),
    lead: @leads.get(number),
  }
}

// ## The terms of the claims above

spec fn has_standing(story: Story, reports: Reports, since: Moment) -> Bool {
  origin = reports.get(story.origin.number) else return false
  origin.source() is none
    and story.standing == evidence.standing(reports, story.origin.number, origin, since)
}

// Each report that rests on no other begins a story.
spec fn are_all_told(db: State, place_id: Text, told: [Story]) -> Bool {
  (every story in told { is_whole(db, place_id, story) }) and every number: Int {
    if descent.report_at(db, place_id, number) is some(report) and report.source() is none {
      any story in told { story.origin.number == number }
    }
  }
}

spec fn is_as_posted(shown: Entry, saved: Report?) -> Bool {
  report = saved else return false
  shown.basis == report.basis
    and shown.condition == report.condition
    and shown.posted_at == report.posted_at
    and shown.note == report.note
}

// A story has just the reports that come from its first, each as it was posted and rightly marked.
spec fn is_whole(db: State, place_id: Text, story: Story) -> Bool {
  opaque
  (origin, entries) = (story.origin.number, [story.origin] + story.relays)
  are_true = every it in entries {
    descent.comes_from(db, place_id, it.number, origin)
      and descent.is_true_mark(db, place_id, it.number, it.mark?.number)
      and is_as_posted(it, descent.report_at(db, place_id, it.number))
  }

  are_true and every number: Int {
    if descent.comes_from(db, place_id, number, origin) {
      any it in entries { it.number == number }
    }
  }
}
