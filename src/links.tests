import tasks
import test_tabs { css }
import server/scenarios { wait }
import ./helpers {
  add_place, heard, invited, joined, last_link, linked, marked, on_tuesday, play, retold, saw,
  signed_in, summary_of, take_back, wait_until,
}
import ./own_reports

with scenarios

test "linked sightings count as one witness, with the older time, until they're unlinked" {
  play(() => {
    (bridge, admin) = (add_place("Mill Bridge"), signed_in("admin"))
    _ = saw(joined("ann"), bridge, :blocked, ago: 2h)
    first_seen_at = summary_of(admin, bridge).last_seen_at
    _ = saw(joined("bo"), bridge, :blocked)
    linked(admin, bridge, 2, 1)
    expect summary_of(admin, bridge).status is :single_source
    expect summary_of(admin, bridge).last_seen_at == first_seen_at
    admin.send(Server.links.unlink(bridge, last_link(admin, bridge)))
    expect summary_of(admin, bridge).status is :confirmed
  })
}

test "a retraction reaches down through a link, whichever comes first, and never up" {
  play(() => {
    (bridge, admin, ann, bo) =
      (add_place("Mill Bridge"), signed_in("admin"), joined("ann"), joined("bo"))
    _ = retold(admin, bridge, saw(bo, bridge, :blocked))
    _ = saw(ann, bridge, :blocked, ago: 1h)
    (author, number, expected) = each((copy ann, 3, 3), (copy bo, 1, 2))
    is_linked_first = each(true, false)
    if is_linked_first { linked(admin, bridge, 1, 3) }
    take_back(author, bridge, number)
    if not is_linked_first { linked(admin, bridge, 1, 3) }
    expect marked(admin, bridge) == [1, 2, 3][..expected]
  })
}

test "a link that can't be true is neither offered nor accepted" {
  play(() => {
    (bridge, admin, ann) = (add_place("Mill Bridge"), signed_in("admin"), joined("ann"))
    _ = retold(admin, bridge, heard(ann, bridge, :blocked))
    wait(10m)
    _ = saw(ann, bridge, :passable, ago: 1h)
    _ = retold(admin, bridge, saw(ann, bridge, :blocked))
    _ = (saw(ann, bridge, :blocked, ago: 30m), heard(ann, bridge, :blocked))
    expect admin.send(Server.links.possible_sources(bridge, 1)) == [6, 7]
    for (source, why) in [
      (1, "own source"), (2, "own source"), (3, "different things"), (4, "seen after"),
      (5, "seen after"), (8, "no such report"),
    ] {
      expect linked(admin, bridge, 1, source) fails e and e.message.contains(why)
    }

    expect linked(admin, bridge, 2, 6) fails e and e.message.contains("already been traced")

    // Report 7 is later than sighting 4, but would now take the earlier report 1 with it.
    linked(admin, bridge, 1, 7)
    expect admin.send(Server.links.possible_sources(bridge, 7)) == [6]
  })
}

test "a repeat that's dated before its witness's sighting is linked, and hears of her retraction"
    with test_tabs {
  play(() => {
    (bridge, ann, bo) = (add_place("Mill Bridge"), joined("Ann"), joined("Bo"))
    (cora, _) = invited("Cora", :coordinator)
    wait_until(on_tuesday("09:05"))
    _ = saw(ann, bridge, :blocked, at: on_tuesday("09:00"))
    wait_until(on_tuesday("09:20"))
    _ = saw(bo, bridge, :blocked, at: on_tuesday("08:50"))
    expect summary_of(cora, bridge).status is :confirmed

    desk = cora.open_tab("/board/{bridge}")
    desk.click("Link to source: #2")
    desk.click("#1 Ann saw it on Mar 2, 2027, 9:00 AM")
    desk.click("Link them")
    expect summary_of(cora, bridge).status is :single_source
    expect summary_of(cora, bridge).last_seen_at == on_tuesday("09:00")

    take_back(ann, bridge, 1)
    expect marked(cora, bridge) == [1, 2] and summary_of(cora, bridge).status is :unwitnessed
    expect bo.open_tab("/").is_visible("I've told them about Mill Bridge #2")
  })
}

test "a report can come from what was seen as it was posted, but not from anything later" {
  play(() => {
    (bridge, ann, bo) = (add_place("Mill Bridge"), joined("Ann"), joined("Bo"))
    (cora, _) = invited("Cora", :coordinator)
    wait_until(on_tuesday("08:55"))
    _ = saw(bo, bridge, :blocked, at: on_tuesday("08:50"))
    posted_at = bo.send(Server.own_reports.list())[0].posted_at
    wait_until(on_tuesday("09:05"))
    for too_late in [on_tuesday("09:00"), posted_at + 1ms] {
      source = saw(ann, bridge, :blocked, at: too_late)
      expect cora.send(Server.links.possible_sources(bridge, 1)).is_empty()
      expect linked(cora, bridge, 1, source) fails e and e.message.contains("seen after")
    }

    source = saw(ann, bridge, :blocked, at: posted_at)
    expect cora.send(Server.links.possible_sources(bridge, 1)) == [source]
    linked(cora, bridge, 1, source)
  })
}

test "of two coordinators who link two reports to each other at once, one succeeds" {
  play(() => {
    (bridge, team) =
      (add_place("Mill Bridge"), [signed_in("admin"), invited("cora", :coordinator).0])
    _ = (heard(team[0], bridge, :blocked), heard(team[1], bridge, :blocked))
    simulate(only: [], () => {
      refusals = tasks.map_index(
        2,
        i => linked(team[i], bridge, 1 + i, 2 - i) fails e and e.kind is :invalid,
      )
      expect refusals.sorted() == [false, true]
    })
  })
}

test "a screen that's out of date can't undo a newer link" {
  play(() => {
    (bridge, admin) = (add_place("Mill Bridge"), signed_in("admin"))
    for _ in 0..3 { _ = heard(admin, bridge, :blocked) }
    linked(admin, bridge, 1, 2)
    unlinking = Server.links.unlink(bridge, last_link(admin, bridge))
    admin.send(unlinking)
    expect admin.send(unlinking) fails e and e.message == "That report isn't linked any more."
    linked(admin, bridge, 1, 3)
    expect admin.send(unlinking) fails e and e.code == "changed_elsewhere"
  })
}

test "a field worker can't link or unlink, even their own reports" {
  play(() => {
    (bridge, ann) = (add_place("Mill Bridge"), joined("ann"))
    _ = (heard(ann, bridge, :blocked), heard(ann, bridge, :blocked))
    expect linked(ann, bridge, 1, 2) fails e and e.kind is :forbidden
    linked(signed_in("admin"), bridge, 1, 2)
    expect ann.send(Server.links.unlink(bridge, last_link(ann, bridge))) fails e
      and e.kind is :forbidden
  })
}

test "yesterday's sighting doesn't read as today's" with test_tabs {
  play(() => {
    (bridge, ann, bo) = (add_place("Mill Bridge"), joined("Ann"), joined("Bo"))
    _ = (saw(ann, bridge, :passable, ago: 25h), saw(ann, bridge, :passable, ago: 1h))
    linked(signed_in("admin"), bridge, saw(bo, bridge, :passable, ago: 24h), 1)
    _ = heard(bo, bridge, :passable)
    desk = signed_in("admin").open_tab("/board/{bridge}")
    desk.click("Link to source: #4")
    expect desk.texts(css(".source")) == [
      "#2 Ann saw it on Mar 1, 2027, 8:00 AM",
      "#1 Ann saw it on Feb 28, 2027, 8:00 AM",
      "#3 Bo posted it as seen on Feb 28, 2027, 9:00 AM",
    ]
  })
}

test "a coordinator links two sightings, the team sees who did, and it's undone" with test_tabs {
  play(() => {
    (bridge, ann, bo) = (add_place("Mill Bridge"), joined("Ann"), joined("Bo"))
    _ = saw(ann, bridge, :blocked, ago: 2h)
    wait(2h)
    _ = saw(bo, bridge, :blocked, ago: 1h)
    desk = invited("Cora", :coordinator).0.open_tab("/board/{bridge}")
    desk.click("Link to source: #1")
    expect desk.has_text(css("dialog"), "No other report could be its source.")
    desk.click("Close")
    desk.click("Link to source: #2")
    expect desk.texts(css(".source")) == ["#1 Ann saw it on Mar 1, 2027, 7:00 AM"]
    desk.click("#1 Ann saw it on Mar 1, 2027, 7:00 AM")
    desk.type("How do you know? (optional)", "Bo had it by radio.")
    desk.click("Link them")

    field = bo.open_tab("/board/{bridge}")
    expect field.texts(css(".trust")) == ["Single-source"] and not field.is_visible("Unlink #2")
    expect field.texts(css(".who"))
      == ["Ann saw it on Mar 1, 2027, 7:00 AM", "Bo posted it as seen on Mar 1, 2027, 10:00 AM"]
    expect field.texts(css(".traced")) == ["Cora traced #2 to #1: “Bo had it by radio.”"]

    desk.click("Unlink #2")
    desk.click("Unlink it")
    expect desk.texts(css(".trust")) == ["Confirmed"] and desk.count(css(".traced")) == 0
    expect desk.texts(css(".link-history span"))
      == ["Cora traced #2 to #1: “Bo had it by radio.”", "Cora unlinked #2"]
  })
}
