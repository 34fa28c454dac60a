import calls { Seen }
import tasks
import server/scenarios { TestClient, anonymous, wait }
import ./account { joined }
import ./links { linked }
import ./main { play }
import ./people { invited }
import ./places { add_place }
import ./reports { retold }
import ./retractions { take_back }

with scenarios

fn saw_that(witness: TestClient, place_id: Str, note: Str, ago: Duration = 0s) {
  _ = witness.send(Server.reports.post_sighting(place_id, :blocked, Clock.now() - ago, note))
}

fn heard_that(worker: TestClient, place_id: Str, note: Str, lead: Str = "") {
  _ = worker.send(Server.reports.post_hearsay(place_id, :passable, note, lead))
}

fn find(reader: TestClient, typed: Str) -> Found { reader.send(Server.search.find_reports(typed)) }

// Gives the counts of reports and of places, and each result's place and number.
fn summed_up(reader: TestClient, typed: Str) -> Text {
  found = find(reader, typed)
  listed = found.latest.map(it => " {it.place_name} #{it.number}").join(",")
  "{found.report_count} at {found.place_count}:{listed}"
}

fn archive(coordinator: TestClient, place_id: Str) {
  place = coordinator.send(Server.places.list()).first_where(it => it.id == place_id) else never
  coordinator.send(Server.places.set_archived(Seen.of(place), true))
}

test "case and spacing are ignored, but nothing else is, and nothing is a wildcard" {
  play(() => {
    (bridge, ford, ann) = (add_place("Mill Bridge"), add_place("Ash Ford"), joined("Ann"))
    saw_that(ann, bridge, "School bus turned back")
    wait(1s)
    heard_that(ann, ford, "the SCHOOLBUS got through")
    heard_that(ann, ford, "Café on Hauptstraße, 50% under", lead: "Mrs Okafor")
    for typed in ["school bus", " S C H ", "sch\u{200B}ool\u{A0}bus"] {
      expect summed_up(ann, typed) == "2 at 2: Ash Ford #1, Mill Bridge #1"
    }

    for typed in ["CAFE\u{301}", "STRASSE", "50%"] {
      expect summed_up(ann, typed) == "1 at 1: Ash Ford #2"
    }

    for typed in [
      "b*s", "b.s", "b?s", "b%s", "b_s", "bus school", "cafe", "under Mrs", "Ann", "Mill",
    ] {
      expect summed_up(ann, typed) == "0 at 0:"
    }

    for too_short in ["", "sc", "s c", "   ", "\u{200B}\u{200B}\u{200B}", "ße", "fé"] {
      expect summed_up(ann, too_short) == "0 at 0:"
    }

    expect find(anonymous(), "school") fails e and e.kind is :signed_out
  })
}

test "a lead is searched only for its writer and for coordinators" {
  play(() => {
    (bridge, ford) = (add_place("Mill Bridge"), add_place("Ash Ford"))
    (ann, bo, cy, (cora, _)) =
      (joined("Ann"), joined("Bo"), joined("Cy"), invited("Cora", :coordinator))
    heard_that(ann, bridge, "From the baker", lead: "Baker's shop, 07700 900123")
    wait(1s)
    heard_that(bo, ford, "", lead: "07700900123")
    expect summed_up(cora, "900 123") == "2 at 2: Ash Ford #1, Mill Bridge #1"
    expect summed_up(ann, "900 123") == "1 at 1: Mill Bridge #1"
    expect summed_up(bo, "900 123") == "1 at 1: Ash Ford #1"
    expect summed_up(cy, "900 123") == "0 at 0:"
    expect find(cy, "baker").latest.map(it => (it.note, it.lead))
      == [(some("From the baker"), none)]
  })
}

test "the latest 20 go by when they were posted, over all places and however old" {
  play(() => {
    (bridge, ford) = (add_place("Mill Bridge"), add_place("Ash Ford"))
    (ann, (cora, _)) = (joined("Ann"), invited("Cora", :coordinator))
    saw_that(ann, add_place("Elm Road"), "Pump running")
    for hours in 1..=22 {
      for place in [ford, bridge] {
        wait(1s)
        saw_that(ann, place, "Pump running", ago: 1h * hours)
      }
    }

    archive(cora, ford)
    wait(72h, jumps: 1)
    found = find(ann, "pump")
    expect (found.report_count, found.place_count) == (45, 3)
    expect found.latest.map(it => (it.place_id, it.number))
      == [22, 21, 20, 19, 18, 17, 16, 15, 14, 13].flat_map(it => [(bridge, it), (ford, it)])
  })
}

test "a result is marked by a retraction that doesn't match, even one that races with it" {
  play(() => {
    (bridge, ann, bo) = (add_place("Mill Bridge"), joined("Ann"), joined("Bo"))
    (cora, _) = invited("Cora", :coordinator)
    saw_that(ann, bridge, "")
    _ = retold(bo, bridge, 1)
    saw_that(bo, bridge, "Rail gone")
    simulate(only: [], () => {
      _ = tasks.map_index(4, i => match i {
        0 => take_back(ann, bridge, 1)
        1 => _ = cora.send(Server.reports.retell(bridge, 2, "Rail gone"))
        2 => linked(cora, bridge, 3, 2)
        else => {
          found = find(bo, "rail")
          expect found.latest.map(it => it.number)
            == if found.report_count == 1 { [3] } else { [4, 3] }
        }
      })

      expect find(bo, "rail").latest.map(it => (it.number, it.mark?.number))
        == [(4, some(1)), (3, some(1))]
    })
  })
}
