// A slow, plain version of the app, for histories.tests to compare the server with. It's written
// from NOTES.md, and uses the server's types but none of its functions.
import ../share/terms { Condition, Standing, Status }
import ./board { Summary }
import ./change_notices { ChangeNotice }
import ./dossier { Mark }
import ./link_notices { LinkNotice }
import ./links { LinkRecord }
import ./own_reports { CorrectionNotice, OwnReport, Witness }
import ./places { ListedPlace }
import ./reopenings { UndoneNotice }
import ./rows { Basis, PlaceDetails }
import ./rumors { Rumor }
import ./search { Hit }
import ./trail { Entry, Story }

pub table Person | is_coordinator: Bool {
  ann            | false
  bo             | false
  cora           | true
  al             | true
}

pub type Action =
  | see(condition: Condition, at: Moment)
  | hear(condition: Condition, lead: Text?)
  | retell(source: Int)
  | retract(number: Int)
  | link(number: Int, source: Int)
  | unlink(number: Int)
  | tell(number: Int, cause: Int)  // "I've told them"
  | note(number: Int, cause: Int)  // "Got it"
  | dismiss(line: Int)             // a link's notice
  | tell_of_change(numbers: List<Int>)
  | tell_of_undone(numbers: List<Int>)
  | set_hours(hours: Int)
  | set_archived(is_archived: Bool)

pub data Post {
  number: Int,
  author: Person,
  posted_at: Moment,
  basis: Basis,
  condition: Condition,
  note: Text,
  lead: Text? = none,
  source: Int? = none,
  taken_back_for: Text? = none,
  passed_on: List<Int> = [],
  noted: List<Int> = [],
  notice: LinkNotice? = none,
  told_of_change_at: Moment? = none,
  has_told_of_undone: Bool = false,
}

pub data ModelPlace {
  id: Text,
  name: Text,
  hours: Int = 6,
  is_archived: Bool = false,
  posts: List<Post> = [],
  links: List<LinkRecord> = [],
}

// ## What people may do

pub fn ModelPlace.allows(self, who: Person, action: Action) -> Bool {
  match action {
    :see(_, _) | :hear(_, _) => not @is_archived
    :retell(source) => not @is_archived and @post(source).author != who
    :retract(number) => @post(number).author == who and @post(number).taken_back_for is none
    :link(number, source) => who.is_coordinator and @could_come_from(number, source)
    :unlink(number) => {
      who.is_coordinator
        and @post(number).source is not none
        and @post(number).basis is not :retold(_)
    }
    :tell(number, cause) | :note(number, cause) => {
      @post(number).author == who and @retractions_behind(number).any(it => it.number == cause)
    }
    :dismiss(line) => @links.get(line - 1) is some(link) and @post(link.number).author == who
    :tell_of_change(numbers) => numbers.all(number => @post(number).author == who)
    :tell_of_undone(numbers) => {
      numbers.all(
        number => @post(number).author == who and @post(number).reopening_told_at() is not none
      )
    }
    :set_hours(_) | :set_archived(_) => who.is_coordinator
  }
}

pub fn ModelPlace.could_come_from(self, number: Int, source: Int) -> Bool {
  moved = @posts.filter(post => @chain(post.number).any(it => it.number == number))
  @post(number).source is none
    and @post(number).condition == @post(source).condition
    and not moved.any(post => post.number == source)
    and not @chain(source)
      .any(it => it.basis is :saw(at) and moved.any(post => post.posted_at < at))
}

// `words` is the note or the reason that goes with the action.
pub fn ModelPlace.apply(edit self, who: Person, action: Action, words: Text, now: Moment) {
  next = Post {
    number: @posts.size + 1,
    author: who,
    posted_at: now,
    basis: :heard,
    condition: :blocked,
    note: words,
  }

  match action {
    :see(condition, at) => @posts.push(Post { ..next, basis: :saw(at), condition })
    :hear(condition, lead) => @posts.push(Post { ..next, condition, lead })
    :retell(source) => {
      @posts.push(Post {
        ..next,
        basis: :retold(source),
        condition: @post(source).condition,
        source,
      })
    }
    :retract(number) => @posts[number - 1].taken_back_for = words
    :link(number, source) =>
      @record(LinkRecord { number, source, coordinator: who.name, at: now, reason: words })
    :unlink(number) =>
      @record(LinkRecord { number, source: none, coordinator: who.name, at: now, reason: "" })
    :tell(number, cause) => @posts[number - 1].passed_on.push(cause)
    :note(number, cause) => @posts[number - 1].noted.push(cause)
    :dismiss(line) => {
      for edit post in @posts {
        if post.notice?.line == line { post.notice = none }
      }
    }
    :tell_of_change(numbers) => {
      for number in numbers { @posts[number - 1].told_of_change_at = now }
    }
    :tell_of_undone(numbers) => {
      for number in numbers { @posts[number - 1].has_told_of_undone = true }
    }
    :set_hours(hours) => @hours = hours
    :set_archived(is_archived) => @is_archived = is_archived
  }
}

fn ModelPlace.record(edit self, link: LinkRecord) {
  @posts[link.number - 1].source = link.source
  @links.push(link)
  @posts[link.number - 1].notice = @notice_of(link)
}

fn ModelPlace.notice_of(self, link: LinkRecord) -> LinkNotice? {
  (post, source) = (@post(link.number), @post(try link.source))
  if post.basis is not :saw(_) or post.taken_back_for is not none { return none }
  if post.author.name == link.coordinator { return none }
  LinkNotice {
    place_id: @id,
    place_name: @name,
    line: @links.size,
    number: post.number,
    coordinator: link.coordinator,
    reason: link.reason,
    source_author: source.author.name,
  }
}

fn ModelPlace.post(self, number: Int) -> read Post { @posts[number - 1] }

// Returns a report, its source, that one's source, and so on.
fn ModelPlace.chain(self, number: Int) -> List<Post> {
  post = @post(number)
  if post.source is some(source) { [post] + @chain(source) } else { [post] }
}

fn Post.time(self) -> Moment {
  if @basis is :saw(at) { at } else { @posted_at }
}

// ## What they're shown

pub fn ModelPlace.listed(self) -> ListedPlace {
  details = PlaceDetails { name: @name, fresh_hours: @hours }
  ListedPlace { id: @id, details, is_archived: @is_archived }
}

// Returns the reports that rest on no other, and haven't been taken back.
fn ModelPlace.independent(self) -> List<Post> {
  @posts.filter(post => post.source is none and post.taken_back_for is none)
}

fn ModelPlace.sightings(self) -> List<Post> { @independent().filter(post => post.basis is :saw(_)) }

// Returns each witness's last word.
fn ModelPlace.words(self) -> List<Post> {
  Person.all.filter_map(who => {
    @sightings().filter(post => post.author == who).max_by(post => (post.time(), post.number))
  })
}

// Returns the last sighting of each person who has seen the opposite late enough.
fn ModelPlace.overtakers(self, sighting: Post) -> List<Post> {
  later = @sightings().filter(post => match (sighting.condition, post.condition) {
    (:passable, :blocked) => post.time() > sighting.time()
    (:blocked, :passable) => post.time() >= sighting.time() + 1h
    else => false
  })

  Person.all.filter_map(who => {
    later.filter(post => post.author == who).max_by(post => (post.time(), post.number))
  })
}

fn ModelPlace.is_fresh(self, post: Post, now: Moment) -> Bool { now - post.time() < 1h * @hours }

table status_for(passable: Int, blocked: Int, was_ever_seen: Bool) -> Status {
  0 | 0 | false => :unwitnessed
  0 | 0 | true  => :stale
  0 | 1 | _     => :single_source
  1 | 0 | _     => :single_source
  0 | _ | _     => :confirmed
  _ | 0 | _     => :confirmed
  _ | _ | _     => :disputed
}

fn ModelPlace.last_seen(self) -> Post? {
  @words().max_by(post => (post.time(), post.condition is :blocked, post.number))
}

pub fn ModelPlace.summary(self, now: Moment) -> Summary {
  words = @words()
  current = words.filter(post => @standing(post, now) is :current)
  saw_passable = current.count(post => post.condition is :passable)
  saw_blocked = current.count(post => post.condition is :blocked)
  last = @last_seen()
  status = status_for(saw_passable, saw_blocked, last is not none)
  opposite = @sightings().filter(post => {
    (status is :confirmed | :single_source)
      and post.condition != current[0].condition
      and @is_fresh(post, now)
      and last is some(it)
      and post.time() < it.time()
  })

  Summary {
    status,
    last_seen_as: last?.condition,
    last_seen_at: last?.time(),
    opposite_seen_at: opposite.map(post => post.time()).max(),
    saw_passable,
    saw_blocked,
    overtaken_count: words.count(post => @standing(post, now) is :overtaken),
    report_count: @posts.size,
    rumor_count: @rumors(now).size,
    warning_rumor_count: @rumors(now).count(rumor => rumor.condition is :blocked),
  }
}

pub fn ModelPlace.rumors(self, now: Moment) -> List<Rumor> {
  @independent().filter(post => post.basis is :heard and @is_fresh(post, now)).map(post => Rumor {
    place_id: @id,
    place_name: @name,
    number: post.number,
    author: post.author.name,
    posted_at: post.posted_at,
    condition: post.condition,
    note: post.note,
    lead: post.lead,
  })
}

pub fn ModelPlace.stories(self, reader: Person, now: Moment) -> List<Story> {
  origins = @posts.filter(post => post.source is none).sorted_by(post => now - post.time())
  [Standing.current, :overtaken, :untraced, :stale, :superseded, :retracted].flat_map(standing => {
    origins.filter(post => @standing(post, now) == standing).map(post => {
      entries = @outline(post, 0, reader)
      later = @overtakers(post).sorted_by(it => (it.time(), it.number))
      named = if standing is :overtaken { later[later.size - 2..] } else { [] }
      overtaken_by = named.map(it => Text(it.author.name))
      Story { standing, origin: entries[0], relays: entries[1..], overtaken_by }
    })
  })
}

fn ModelPlace.standing(self, origin: Post, now: Moment) -> Standing {
  if origin.taken_back_for is not none { return :retracted }
  if origin.basis is :heard { return :untraced }
  if not @words().has(origin) { return :superseded }
  if not @is_fresh(origin, now) { return :stale }
  if @overtakers(origin).size >= 2 { :overtaken } else { :current }
}

fn ModelPlace.outline(self, post: Post, depth: Int, reader: Person) -> List<Entry> {
  entry = Entry {
    number: post.number,
    depth,
    author: post.author.name,
    is_mine: post.author == reader,
    posted_at: post.posted_at,
    basis: post.basis,
    condition: post.condition,
    note: post.note,
    teller: post.source.map(source => Text(@post(source).author.name)),
    mark: @marks(post.number).first(),
    lead: if reader.is_coordinator or reader == post.author { post.lead } else { none },
  }

  listeners = @posts.filter(it => it.source == post.number)
  [entry] + listeners.flat_map(listener => @outline(listener, depth + 1, reader))
}

// Returns every retraction in a report's chain, nearest first.
fn ModelPlace.marks(self, number: Int) -> List<Mark> {
  @chain(number).filter_map(post => {
    post.taken_back_for.map(reason => Mark {
      number: post.number,
      author: post.author.name,
      reason,
    })
  })
}

pub fn ModelPlace.reports_by(self, reader: Person) -> List<OwnReport> {
  @posts.filter(post => post.author == reader).map(post => OwnReport {
    place_id: @id,
    place_name: @name,
    number: post.number,
    posted_at: post.posted_at,
    basis: post.basis,
    condition: post.condition,
    linked_to: if post.basis is :retold(_) { none } else { post.source },
    mark: @marks(post.number).first(),
  })
}

fn ModelPlace.retractions_behind(self, number: Int) -> List<Mark> {
  @marks(number).filter(mark => mark.number != number)
}

pub fn ModelPlace.corrections(self, reader: Person) -> List<CorrectionNotice> {
  @reports_by(reader).filter_map(own => {
    CorrectionNotice {
      place_id: @id,
      place_name: @name,
      number: own.number,
      posted_at: own.posted_at,
      basis: own.basis,
      condition: own.condition,
      linked_to: own.linked_to,
      cause: try @retractions_behind(own.number)
        .first_where(it => not @has_answered(own.number, it.number)),
      witness: @witness(own.number),
    }
  })
}

fn ModelPlace.has_answered(self, number: Int, cause: Int) -> Bool {
  (post, origin) = (@post(number), @origin(number))
  is_only_a_teller = origin.basis is :saw(_) and cause != origin.number
  post.passed_on.has(cause) or (is_only_a_teller and post.noted.has(cause))
}

fn ModelPlace.origin(self, number: Int) -> Post { @chain(number).reversed()[0] }

fn ModelPlace.witness(self, number: Int) -> Witness? {
  origin = @origin(number)
  if origin.basis is not :saw(_) or origin.taken_back_for is not none { return none }
  Witness { name: origin.author.name, seen_at: origin.time() }
}

pub fn ModelPlace.link_notices(self, reader: Person) -> List<LinkNotice> {
  @posts
    .filter(post => post.author == reader)
    .filter_map(post => post.notice)
    .sorted_by(it => it.line)
}

fn ModelPlace.is_out_of_date(self, post: Post, now: Moment) -> Bool {
  summary = @summary(now)
  @witness(post.number) is not none and match post.condition {
    :passable => summary.last_seen_as is some(:blocked)
    :blocked => summary.status is :confirmed and summary.saw_passable > 0
  }
}

fn ModelPlace.has_seen_opposite(self, post: Post) -> Bool {
  @sightings().any(it => {
    it.author == post.author
      and it.condition != post.condition
      and it.time() >= @origin(post.number).time()
  })
}

pub fn ModelPlace.change_notice(self, reader: Person, now: Moment) -> ChangeNotice? {
  owed = @posts.filter(post => {
    post.author == reader
      and @is_out_of_date(post, now)
      and now - post.posted_at < 24h
      and post.taken_back_for is none
      and not @has_seen_opposite(post)
      and post.told_of_change_at is none
  })

  ChangeNotice {
    place: @listed(),
    reported: (try owed.first()).condition,
    numbers: owed.map(post => post.number),
    last_witness: (@last_seen() else never).author.name,
    summary: @summary(now),
  }
}

fn Post.reopening_told_at(self) -> Moment? {
  if @condition is :blocked { @told_of_change_at } else { none }
}

pub fn ModelPlace.undone_notice(self, reader: Person, now: Moment) -> UndoneNotice? {
  owed = @posts.filter(post => {
    post.author == reader
      and post.reopening_told_at() is some(at)
      and now - at < 24h
      and not post.has_told_of_undone
  })

  summary = @summary(now)
  is_undone = summary.status is :disputed | :unwitnessed or summary.last_seen_as is some(:blocked)
  if owed.is_empty() or not is_undone { return none }
  UndoneNotice {
    place: @listed(),
    numbers: owed.map(post => post.number),
    last_witness: @last_seen().map(post => Text(post.author.name)),
    summary,
  }
}

// The histories only have ASCII.
fn says(text: Text?, typed: Str) -> Bool {
  text is some(it)
    and it.lower_ascii().replace(" ", "").contains(typed.lower_ascii().replace(" ", ""))
}

// Returns every report here that the reader's search finds.
pub fn ModelPlace.hits(self, reader: Person, typed: Str) -> List<Hit> {
  @posts.filter_map(post => {
    has_note = says(post.note, typed)
    has_lead = (reader.is_coordinator or reader == post.author) and says(post.lead, typed)
    if not has_note and not has_lead and not says(post.taken_back_for, typed) { return none }
    Hit {
      place_id: @id,
      place_name: @name,
      number: post.number,
      author: post.author.name,
      posted_at: post.posted_at,
      basis: post.basis,
      condition: post.condition,
      teller: post.source.map(source => Text(@post(source).author.name)),
      mark: @marks(post.number).first(),
      note: if has_note { post.note } else { none },
      lead: if has_lead { post.lead } else { none },
    }
  })
}
