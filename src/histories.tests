// Draws whole histories and plays them through the server. Each step has to be accepted or refused
// as model.tests says, and then each person has to be shown just what it says.
import calls { Edit, Seen }
import random { Rng }
import server/scenarios { TestClient, kill, start, wait }
import ../share/terms { Condition }
import ./board
import ./change_notices
import ./helpers { add_place, invited, play }
import ./link_notices
import ./links { LinkRecord }
import ./model { Action, ModelPlace, Person }
import ./own_reports { CorrectionNotice, OwnReport }
import ./places
import ./reopenings
import ./reports
import ./retractions
import ./rows { PlaceDetails }
import ./rumors { Rumor }
import ./search { Hit }
import ./trail { Entry, Story }

const step_count = 60

// Notes and reasons are like "step 12", and leads are like "Call 345".
const searches: List<Text> = ["STEP", "ep1", "t ep 2", "step 3", "step4", "call", "ll 1"]

test "whatever people do, each is shown what the plain model says" (seed: u64) with scenarios {
  set_time_limit(5m)
  play(() => {
    team = [
      invited("ann").0,
      invited("bo").0,
      invited("cora", :coordinator).0,
      invited("al", :admin).0,
    ]
    var world = ["Mill Bridge", "Ash Ford"].map(name => ModelPlace { id: add_place(name), name })
    var rng = random.new(seed)
    for step in 0..step_count {
      if rng.chance(0.1) { wait(1h * rng.between(1, 3), jumps: 1) }
      if rng.chance(0.01) { wait(20h, jumps: 1) }
      if rng.chance(0.02) {
        kill()
        start([])
      }

      // Most of it happens at one place, so that stories grow there.
      index = if rng.chance(0.85) { 0 } else { 1 }
      (who, action) = draw_step(edit rng, world[index])
      take_step(edit world[index], team[Int(who)], who, action, "step {step}")
      for reader in Person.all {
        check_place(world[index], team[Int(reader)], reader)
        check_lists(world, team[Int(reader)], reader)
        check_search(world, team[Int(reader)], reader, rng.choice(searches) else never)
      }
    }

    for place in world { check_sources(place, team[Int(Person.cora)]) }
  })
}

// ## Drawing a step

table Kind       | weight: F64 {
  see            | 5.0
  hear           | 2.0
  retell         | 4.0
  retract        | 3.0
  link           | 4.0
  unlink         | 2.0
  tell           | 3.0
  note           | 2.0
  dismiss        | 1.0
  tell_of_change | 3.0
  tell_of_undone | 1.0
  set_hours      | 1.0
  set_archived   | 1.0
}

// Most steps that are drawn blindly would be refused, so this usually tries for one that won't be.
fn draw_step(edit rng: Rng, place: ModelPlace) -> (Person, Action) {
  kind = Kind.all[rng.weighted(Kind.all.map(it => it.weight)) else never]
  var tries = if rng.chance(0.8) { 300 } else { 1 }
  loop {
    (who, action) = (rng.choice(Person.all) else never, draw_action(edit rng, kind, place))
    tries -= 1
    if tries == 0 or place.allows(who, action) { return (who, action) }
  }
}

fn draw_action(edit rng: Rng, kind: Kind, place: ModelPlace) -> Action {
  condition = if rng.chance(0.7) { Condition.blocked } else { :passable }

  // Sightings are on the hour, so that they often tie.
  sighting = Action.see(
    condition,
    Clock.now().round_down(1h) - 1h * (rng.choice([0, 0, 1, 2, 7]) else never),
  )
  if place.posts.is_empty() { return sighting }
  (number, other) = (1 + rng.below(place.posts.size), 1 + rng.below(place.posts.size))
  match kind {
    :see => sighting
    :hear => :hear(condition, if rng.chance(0.5) { "Call {rng.below(1000)}" } else { none })
    :retell => :retell(number)
    :retract => :retract(number)
    :link => :link(number, other)
    :unlink => :unlink(number)
    :tell => :tell(number, other)
    :note => :note(number, other)
    :dismiss => if place.links.is_empty() {
      sighting
    } else {
      :dismiss(1 + rng.below(place.links.size))
    }
    :tell_of_change => {
      shown = place.change_notice(rng.choice(Person.all) else never, Clock.now())
      :tell_of_change(shown?.numbers else [number, other])
    }
    :tell_of_undone => {
      shown = place.undone_notice(rng.choice(Person.all) else never, Clock.now())
      :tell_of_undone(shown?.numbers else [number])
    }
    :set_hours => :set_hours(rng.choice([1, 2, 6, 48]) else never)
    :set_archived => :set_archived(not place.is_archived and rng.chance(0.3))
  }
}

// ## Taking it

// Each step starts on a whole second, so the model knows its time to the second.
fn take_step(edit place: ModelPlace, client: TestClient, who: Person, action: Action, words: Text) {
  now = Clock.now().round_down(1s) + 1s
  wait(now + 1ms - Clock.now())
  if place.allows(who, action) {
    send(place, client, action, words)
    place.apply(who, action, words, now)
  } else {
    expect send(place, client, action, words) fails e and e.kind is :invalid | :forbidden
  }
}

fn send(place: ModelPlace, client: TestClient, action: Action, words: Text) {
  (id, shown) = (place.id, place.listed())
  match action {
    :see(condition, at) => _ = client.send(Server.reports.post_sighting(id, condition, at, words))
    :hear(condition, lead) =>
      _ = client.send(Server.reports.post_hearsay(id, condition, words, lead else ""))
    :retell(source) => _ = client.send(Server.reports.retell(id, source, words))
    :retract(number) => client.send(Server.retractions.retract(id, number, words))
    :link(number, source) => client.send(Server.links.link(id, number, source, words))
    :unlink(number) => {
      made_up = LinkRecord { number, source: 1, coordinator: "", at: Clock.now(), reason: "" }
      saved = client.send(Server.trail.of_place(id)).links.last_where(it => it.number == number)
      client.send(Server.links.unlink(id, Seen.of(saved else made_up)))
    }
    :tell(number, cause) => client.send(Server.own_reports.confirm_correction(id, number, cause))
    :note(number, cause) => client.send(Server.own_reports.note_withdrawal(id, number, cause))
    :dismiss(line) => client.send(Server.link_notices.dismiss(id, line))
    :tell_of_change(numbers) => client.send(Server.change_notices.confirm_told(id, numbers))
    :tell_of_undone(numbers) => client.send(Server.reopenings.confirm_told(id, numbers))
    :set_hours(fresh_hours) => {
      change = Edit.of(shown.details, PlaceDetails { ..shown.details, fresh_hours })
      _ = client.send(Server.places.update(id, change))
    }
    :set_archived(is_archived) =>
      client.send(Server.places.set_archived(Seen.of(shown), is_archived))
  }
}

// ## Checking what's shown

fn check_place(place: ModelPlace, client: TestClient, reader: Person) {
  shown = client.send(Server.trail.of_place(place.id))
  stories = shown.stories.map(story => {
    Story { ..story, origin: to_the_second(story.origin), relays: story.relays.map(to_the_second) }
  })

  expect shown.place == place.listed() and shown.may_link == reader.is_coordinator
  expect shown.summary == place.summary(Clock.now())
  expect stories == place.stories(reader, Clock.now())
  expect shown.links.map(it => LinkRecord { ..it, at: it.at.round_down(1s) }) == place.links
}

fn to_the_second(entry: Entry) -> Entry {
  Entry { ..entry, posted_at: entry.posted_at.round_down(1s) }
}

fn check_lists(world: [ModelPlace], client: TestClient, reader: Person) {
  (open, now) = (world.filter(place => not place.is_archived), Clock.now())
  expect client.send(Server.board.dated()).rows.map(row => (row.place, row.summary))
    == open.map(place => (place.listed(), place.summary(now)))

  own = client.send(Server.own_reports.list())
  expect own.map(it => OwnReport { ..it, posted_at: it.posted_at.round_down(1s) })
    == world.flat_map(it => it.reports_by(reader)).sorted_by(it => it.posted_at).reversed()

  owed = client.send(Server.own_reports.corrections())
  expect owed.map(it => CorrectionNotice { ..it, posted_at: it.posted_at.round_down(1s) })
    == world.flat_map(it => it.corrections(reader)).sorted_by(it => it.posted_at).reversed()
  expect client.send(Server.link_notices.list()) == world.flat_map(it => it.link_notices(reader))
  expect client.send(Server.change_notices.list()).notices
    == world.filter_map(it => it.change_notice(reader, now))
  expect client.send(Server.reopenings.undone()).notices
    == world.filter_map(it => it.undone_notice(reader, now))

  if reader.is_coordinator {
    untraced = client.send(Server.rumors.untraced())
    expect untraced.map(it => Rumor { ..it, posted_at: it.posted_at.round_down(1s) })
      == open.flat_map(place => place.rumors(now)).sorted_by(it => now - it.posted_at)
  }
}

fn check_search(world: [ModelPlace], client: TestClient, reader: Person, typed: Str) {
  found = client.send(Server.search.find_reports(typed))
  hits = world.flat_map(it => it.hits(reader, typed)).sorted_by(it => it.posted_at).reversed()
  expect found.report_count == hits.size
  expect found.place_count == Set.of(hits.map(it => it.place_id)).size
  expect found.latest.map(it => Hit { ..it, posted_at: it.posted_at.round_down(1s) })
    == hits[..min(hits.size, 20)]
}

fn check_sources(place: ModelPlace, coordinator: TestClient) {
  numbers = place.posts.map(post => post.number)
  for number in numbers {
    expect coordinator.send(Server.links.possible_sources(place.id, number))
      == numbers.filter(source => place.could_come_from(number, source))
  }
}
