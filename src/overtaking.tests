import test_tabs { css }
import server/scenarios { TestClient, wait }
import ../share/terms { Status }
import ./helpers {
  add_place, invited, joined, linked, marked, news, on_tuesday, play, retold, saw, take_back, tally,
  undo_last_link, wait_for, wait_until,
}

with scenarios, test_tabs

// Gives the line under the condition, which the board and the place's screen have to agree on.
fn trend(reader: TestClient, place_id: Str) -> List<Text> {
  tab = reader.open_tab("/")
  on_board = tab.texts(css(".trend"))
  tab.visit("/board/{place_id}")
  expect tab.texts(css(".trend")) == on_board
  tab.close()
  on_board
}

test "it takes a second person to overtake a sighting, which is counted until it's stale" {
  play(() => {
    (bridge, ann, bo) = (add_place("Mill Bridge"), joined("Ann"), joined("Bo"))
    (cy, di) = (joined("Cy"), joined("Di"))
    _ = saw(ann, bridge, :passable, at: wait_for("08:00"))
    _ = saw(bo, bridge, :blocked, at: wait_for("09:00"))
    expect news(ann) == ["#1: Bo blocked 09:00, Disputed"]
    _ = saw(bo, bridge, :blocked, at: wait_for("09:05"))
    _ = retold(di, bridge, 3)
    expect tally(ann, bridge) == (:disputed, 1, 1, 0)
    expect trend(ann, bridge) == ["Last seen not passable"]

    _ = saw(cy, bridge, :blocked, at: wait_for("09:10"))
    expect tally(ann, bridge) == (:confirmed, 0, 2, 1) and marked(ann, bridge).is_empty()
    expect trend(ann, bridge) == ["Was passable at 8:00 AM"]
    wait_until(on_tuesday("14:01"))
    expect tally(ann, bridge) == (:confirmed, 0, 2, 0) and trend(ann, bridge).is_empty()
  })
}

test "reopening takes two people who each saw it an hour later" {
  play(() => {
    (bridge, ann, bo, cy) = (add_place("Mill Bridge"), joined("Ann"), joined("Bo"), joined("Cy"))
    _ = saw(ann, bridge, :blocked, at: wait_for("08:00"))
    _ = saw(bo, bridge, :passable, at: wait_for("08:59"))
    _ = saw(cy, bridge, :passable, at: wait_for("09:00"))
    expect tally(ann, bridge) == (:disputed, 2, 1, 0) and news(ann).is_empty()
    _ = saw(bo, bridge, :passable, at: wait_for("09:00"))
    expect tally(ann, bridge) == (:confirmed, 2, 0, 1)
    expect trend(ann, bridge) == ["Was not passable at 8:00 AM"]
    expect news(ann) == ["#1: Bo passable 09:00, Confirmed"]
  })
}

test "closing takes two people who saw it any later" {
  play(() => {
    (bridge, ann, others) = (add_place("Mill Bridge"), joined("Ann"), [joined("Bo"), joined("Cy")])
    _ = saw(ann, bridge, :passable, at: wait_for("08:00"))
    for other in others { _ = saw(other, bridge, :blocked, at: wait_for("08:00")) }
    expect tally(ann, bridge) == (:disputed, 1, 2, 0)
    for other in others { _ = saw(other, bridge, :blocked, at: wait_for("08:01")) }
    expect tally(ann, bridge) == (:confirmed, 0, 2, 1)
  })
}

test "linking or retracting a sighting undoes its part in overtaking" {
  play(() => {
    (bridge, bo, cy) = (add_place("Mill Bridge"), joined("Bo"), joined("Cy"))
    (early, (cora, _)) = (["Ann", "Di", "Ed"].map(it => joined(it)), invited("Cora", :coordinator))
    for witness in early { _ = saw(witness, bridge, :passable, at: wait_for("08:00")) }
    _ = saw(bo, bridge, :blocked, at: wait_for("09:00"))
    _ = saw(cy, bridge, :blocked, at: wait_for("09:00"))
    expect tally(cora, bridge) == (:confirmed, 0, 2, 3)
    linked(cora, bridge, 5, 4)
    expect tally(cora, bridge) == (:disputed, 3, 1, 0)
    undo_last_link(cora, bridge)
    expect tally(cora, bridge) == (:confirmed, 0, 2, 3)
    take_back(cy, bridge, 5)
    expect tally(cora, bridge) == (:disputed, 3, 1, 0)
  })
}

test "a witness stays overtaken after the others look again, and her earlier word doesn't return" {
  play(() => {
    (bridge, ann, bo, cy) = (add_place("Mill Bridge"), joined("Ann"), joined("Bo"), joined("Cy"))
    _ = saw(ann, bridge, :blocked, at: wait_for("07:00"))
    _ = saw(ann, bridge, :passable, at: wait_for("08:00"))
    _ = saw(bo, bridge, :blocked, at: wait_for("09:00"))
    _ = saw(cy, bridge, :blocked, at: wait_for("09:00"))
    expect tally(ann, bridge) == (:confirmed, 0, 2, 1)
    expect news(ann) == ["#2: Cy blocked 09:00, Confirmed"]
    _ = saw(bo, bridge, :passable, at: wait_for("10:30"))
    expect tally(ann, bridge) == (:disputed, 1, 1, 1) and news(ann).is_empty()
    _ = saw(cy, bridge, :passable, at: wait_for("10:40"))
    expect tally(ann, bridge) == (:confirmed, 2, 0, 1)
    expect trend(ann, bridge) == ["Was not passable at 9:00 AM"]
    for worker in [ann, bo, cy] { expect news(worker).is_empty() }
  })
}

test "a sighting is overtaken by its own time, whenever it was posted" {
  play(() => {
    (bridge, ann, others) = (add_place("Mill Bridge"), joined("Ann"), [joined("Bo"), joined("Cy")])
    for other in others { _ = saw(other, bridge, :blocked, at: wait_for("09:00")) }
    wait_until(on_tuesday("11:00"))
    (seen_at, expected) =
      each(("08:00", (Status.confirmed, 0, 2, 1)), ("10:00", (Status.disputed, 1, 2, 0)))
    _ = saw(ann, bridge, :passable, at: wait_for(seen_at))
    expect tally(ann, bridge) == expected
    expect news(ann).size == Int(seen_at == "08:00") and others.all(it => news(it).is_empty())
  })
}

test "an overtaken story is counted apart, labeled and dimmed, and can still be retold" {
  play(() => {
    (bridge, ann, bo) = (add_place("Mill Bridge"), joined("Ann"), joined("Bo"))
    (cy, di) = (joined("Cy"), joined("Di"))
    _ = saw(ann, bridge, :passable, at: wait_for("08:00"))
    _ = saw(bo, bridge, :blocked, at: wait_for("09:00"))
    _ = saw(bo, bridge, :blocked, at: wait_for("09:05"))
    _ = saw(cy, bridge, :blocked, at: wait_for("09:10"))
    tab = di.open_tab("/")
    expect tab.texts(css("td :is(.condition, .trust, .evidence .muted)"))
      == ["Not passable", "Confirmed", "2 current witnesses, 1 overtaken, 4 reports"]

    tab.click("Mill Bridge")
    expect tab.is_visible("2 current witnesses, 1 overtaken, 4 reports")
    expect tab.texts(css(".reasoning")) == ["Cy and Bo each saw this for themselves."]
    expect tab.texts(css(".story.overtaken :is(.standing, .overtakers, .who, .mark)")) == [
      "Overtaken",
      "Bo and Cy each saw it not passable later.",
      "Ann saw it on Mar 2, 2027, 8:00 AM",
    ]
    expect tab.texts(css(".name.dimmed")) == ["#1 Ann"] and tab.count(css(".lane.dimmed")) == 1
    tab.click("They told me: #1")
    tab.click("Post")
    expect tab.has_text(css(".story.overtaken"), "Di heard it from Ann")

    tab.set_network(:offline)
    wait(2m)
    expect tab.count(css(".out-of-touch :is(.evidence, .overtakers) .last-known")) == 2
    tab.set_network(:ok)
    tab.close()

    wait_until(on_tuesday("14:01"))
    later = di.open_tab("/board/{bridge}")
    expect later.is_visible("2 current witnesses, 5 reports")
    expect later.count(css(".overtaken, .overtakers, .dimmed")) == 0
  })
}

test "what a place was is from before it was last seen, and has its date if that isn't today" {
  play(() => {
    (bridge, ann) = (add_place("Mill Bridge"), joined("Ann"))
    wait_until(on_tuesday("01:00"))
    _ = saw(ann, bridge, :passable, at: wait_for("01:00"))
    _ = saw(ann, bridge, :blocked, at: wait_for("01:00"))
    expect tally(ann, bridge) == (:single_source, 0, 1, 0) and trend(ann, bridge).is_empty()
    for ago in [2h, 3h] {
      _ = saw(ann, bridge, :passable, at: on_tuesday("01:00"), ago: ago)
    }

    expect trend(ann, bridge) == ["Was passable at 11:00 PM on Mar 1"]
  })
}
