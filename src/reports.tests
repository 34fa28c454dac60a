import tasks
import server/scenarios { TestClient, anonymous, kill, start }
import ./account { joined, signed_in }
import ./main { play }
import ./places { add_place }

with scenarios

// These post a report as the page would, and return its number.
pub fn saw(witness: TestClient, place_id: Str, condition: Condition, ago: Duration = 0s) -> Int {
  witness.send(Server.reports.post_sighting(place_id, condition, Clock.now() - ago, ""))
}

pub fn retold(worker: TestClient, place_id: Str, source: Int) -> Int {
  worker.send(Server.reports.retell(place_id, source, ""))
}

pub fn heard(worker: TestClient, place_id: Str, condition: Condition) -> Int {
  worker.send(Server.reports.post_hearsay(place_id, condition, ""))
}

test "each place numbers its own reports, even those that are posted at once" {
  play(() => {
    (bridge, ford) = (add_place("Mill Bridge"), add_place("Ash Ford"))
    team = ["ann", "bo", "cy"].map(name => joined(name))
    expect tasks.map_index(3, i => saw(team[i], bridge, :blocked)).sorted() == [1, 2, 3]
    expect heard(team[0], ford, :passable) == 1
  })
}

test "a sighting can't be in the future or the distant past" {
  play(() => {
    (bridge, ann) = (add_place("Mill Bridge"), joined("ann"))
    expect saw(ann, bridge, :blocked, ago: -6m) fails e and e.message.contains("hasn't come yet")
    expect saw(ann, bridge, :blocked, ago: 721h) fails e and e.message.contains("over 30 days ago")
    expect saw(ann, bridge, :blocked, ago: -4m) == 1
    expect saw(ann, bridge, :blocked, ago: 719h) == 2
  })
}

test "a retelling needs someone else's report about the same place" {
  play(() => {
    (bridge, ford) = (add_place("Mill Bridge"), add_place("Ash Ford"))
    (ann, bo) = (joined("ann"), joined("bo"))
    sighting = saw(ann, bridge, :blocked)
    expect retold(ann, bridge, sighting) fails e and e.message == "That's your own report."
    expect retold(bo, ford, sighting) fails e and e.message == "There's no such report."
    expect retold(bo, bridge, sighting) == 2
  })
}

test "a visitor can't post, and nobody can about a place that's unlisted or archived" {
  play(() => {
    (bridge, ann, admin) = (add_place("Mill Bridge"), joined("ann"), signed_in("admin"))
    sighting = saw(admin, bridge, :blocked)
    expect saw(anonymous(), bridge, :blocked) fails e and e.kind is :signed_out
    expect saw(ann, "nowhere", :blocked) fails e and e.message == "There's no such place."

    admin.send(Server.places.set_archived(calls.Seen.of(admin.send(Server.places.list())[0]), true))
    expect saw(ann, bridge, :blocked) fails e and e.message.contains("archived")
    expect heard(ann, bridge, :blocked) fails e and e.message.contains("archived")
    expect retold(ann, bridge, sighting) fails e and e.message.contains("archived")
  })
}

test "a report is saved once, even if it's sent again after a restart" {
  play(() => {
    (bridge, ann) = (add_place("Mill Bridge"), joined("ann"))
    same_call = ann.with_header("idempotency-key", "first")
    expect heard(same_call, bridge, :blocked) == 1
    kill()
    start([])
    expect heard(same_call, bridge, :blocked) == 1
    expect heard(ann, bridge, :blocked) == 2
  })
}
