import tasks
import test_server
import test_tabs { css }
import server/scenarios { TestClient, becomes_true, kill, start, wait }
import ./helpers {
  add_place, heard, joined, linked, marked, news, notice_lines, on_tuesday, play, retold, saw,
  signed_in, summary_of, take_back, tally, wait_for, wait_until,
}
import ./own_reports

with scenarios

test "everyone who passed on a sighting is told that it's closed since, until they answer" {
  play(() => {
    bridge = add_place("Mill Bridge")
    (ann, bo, cy, di) = (joined("Ann"), joined("Bo"), joined("Cy"), joined("Di"))
    _ = saw(ann, bridge, :passable, at: wait_for("08:00"))
    _ = (retold(bo, bridge, 1), retold(cy, bridge, 1), retold(cy, bridge, 2))
    _ = heard(di, bridge, :passable)
    _ = saw(ann, bridge, :blocked, at: wait_for("09:00"))
    expect tally(ann, bridge) == (:single_source, 0, 1, 0)
    expect summary_of(ann, bridge).opposite_seen_at == on_tuesday("08:00")
    expect news(bo) == ["#2: Ann blocked 09:00, Single-source"]
    expect news(cy) == ["#3 #4: Ann blocked 09:00, Single-source"]
    expect news(ann).is_empty() and news(di).is_empty()

    bo.send(Server.change_notices.confirm_told(bridge, [2]))
    kill()
    start([])
    expect news(bo).is_empty() and news(cy).size == 1
    _ = retold(bo, bridge, 1)
    expect news(bo) == ["#7: Ann blocked 09:00, Single-source"]
    take_back(ann, bridge, 6)
    for worker in [ann, bo, cy, di] { expect news(worker).is_empty() }
  })
}

test "a reopening is told once it's confirmed, and answering that never answers a correction" {
  play(() => {
    (bridge, ann, bo, cy) = (add_place("Mill Bridge"), joined("Ann"), joined("Bo"), joined("Cy"))
    _ = saw(ann, bridge, :blocked, at: wait_for("08:00"))
    _ = retold(bo, bridge, 1)
    _ = saw(ann, bridge, :passable, at: wait_for("09:30"))
    expect summary_of(bo, bridge).status is :single_source and news(bo).is_empty()
    _ = saw(cy, bridge, :passable, at: wait_for("09:40"))
    expect news(bo) == ["#2: Cy passable 09:40, Confirmed"]

    (press, answer) =
      (each("never", "first", "at once"), Server.change_notices.confirm_told(bridge, [2]))
    if press == "first" { bo.send(answer) }
    simulate(only: [], () => {
      _ = tasks.map_index(2, i => {
        if i == 0 { take_back(ann, bridge, 1) } else if press == "at once" { bo.send(answer) }
      })

      expect news(bo).is_empty() and marked(bo, bridge) == [1, 2]
      expect bo.send(Server.own_reports.corrections()).map(it => (it.number, it.cause.number))
        == [(2, 1)]
    })
  })
}

test "a late report brings a notice at once, which lasts for a day from when it was posted" {
  play(() => {
    (bridge, ann, others) = (add_place("Mill Bridge"), joined("Ann"), [joined("Bo"), joined("Cy")])
    for other in others { _ = saw(other, bridge, :blocked, at: wait_for("09:00")) }
    wait_until(on_tuesday("11:00"))
    _ = saw(ann, bridge, :passable, at: wait_for("08:00"))
    expect news(ann) == ["#3: Cy blocked 09:00, Confirmed"]
    wait_until(on_tuesday("10:59") + 24h)
    expect news(ann) == ["#3: Cy blocked 09:00, Stale"]

    // A newer report at the same place doesn't keep the notice alive.
    if each(false, true) { _ = heard(ann, bridge, :passable) }
    wait_until(on_tuesday("11:01") + 24h)
    expect news(ann).is_empty()
  })
}

test "an answer that arrives after its notice has gone still covers its reports for good" {
  play(() => {
    (bridge, ann, bo) = (add_place("Mill Bridge"), joined("Ann"), joined("Bo"))
    _ = saw(ann, bridge, :passable, at: wait_for("08:00"))
    _ = saw(bo, bridge, :blocked, at: wait_for("09:00"))
    take_back(bo, bridge, 2)
    ann.send(Server.change_notices.confirm_told(bridge, [1]))
    _ = saw(bo, bridge, :blocked, at: wait_for("09:30"))
    expect news(ann).is_empty()
  })
}

test "nobody answers for another's report, and a refused answer covers nothing" {
  play(() => {
    (bridge, ann, bo) = (add_place("Mill Bridge"), joined("Ann"), joined("Bo"))
    _ = saw(ann, bridge, :passable, at: wait_for("08:00"))
    _ = saw(bo, bridge, :blocked, at: wait_for("09:00"))
    expect bo.send(Server.change_notices.confirm_told(bridge, [1])) fails e and e.kind is :forbidden
    expect ann.send(Server.change_notices.confirm_told(bridge, [1, 3])) fails e
      and e.kind is :not_found
    expect news(ann) == ["#1: Bo blocked 09:00, Disputed"]
  })
}

const told_button = "I've told them about the change at Mill Bridge"

test "the notice is on every screen, and follows the status until it's answered" with test_tabs {
  play(() => {
    (bridge, ann, bo, cy) = (add_place("Mill Bridge"), joined("Ann"), joined("Bo"), joined("Cy"))
    _ = saw(ann, bridge, :passable, at: wait_for("08:00"))
    _ = saw(bo, bridge, :blocked, at: wait_for("09:00"))
    tab = ann.open_tab(each("/", "/board/{bridge}", "/mine", "/account"))
    expect notice_lines(tab, ".change-notice") == [
      "The water may have changed at Mill Bridge.",
      "You reported that it was passable. It was last seen not passable, by Bo on Mar 2, 2027, 9:00 AM.",
      "Now:",
      "Disputed",
      "Unclear",
      "Please tell the people you told. See what's known now",
    ]

    _ = saw(cy, bridge, :blocked, at: wait_for("09:01"))
    expect notice_lines(tab, ".change-notice")[1..5] == [
      "You reported that it was passable. It was last seen not passable, by Cy on Mar 2, 2027, 9:01 AM.",
      "Now:",
      "Confirmed",
      "Not passable",
    ]
    tab.click(told_button)
    expect notice_lines(tab, ".change-notice").is_empty()
  })
}

test "a press covers the reports that were shown, and no later one or other place's"
    with test_tabs {
  play(() => {
    (bridge, ford) = (add_place("Mill Bridge"), add_place("Ash Ford"))
    (ann, bo) = (joined("Ann"), joined("Bo"))
    for place in [bridge, ford] {
      _ = (retold(bo, place, saw(ann, place, :passable, ago: 1h)), retold(bo, place, 1))
      _ = saw(ann, place, :blocked)
    }

    tab = bo.open_tab("/")
    expect tab.count(css(".change-notice")) == 2
    tab.set_network(:late_request(5s), only: "change_notices/confirm_told")
    tab.click(told_button)
    _ = retold(bo, bridge, 1)
    wait(10s)
    expect bo.send(Server.change_notices.list()).notices.map(it => it.numbers) == [[5], [2, 3]]
    expect tab.count(css(".change-notice")) == 2
  })
}

test "the notice and what the place was are last known, once their answers stop coming"
    with test_tabs {
  play(() => {
    (bridge, ann, others) = (add_place("Mill Bridge"), joined("Ann"), [joined("Bo"), joined("Cy")])
    _ = saw(ann, bridge, :blocked, at: wait_for("08:00"))
    for other in others { _ = saw(other, bridge, :passable, at: wait_for("09:00")) }
    tab = ann.open_tab(each("/", "/board/{bridge}"))
    expect notice_lines(tab, ".change-notice")[2..5] == ["Now:", "Confirmed", "Passable"]
      and not tab.is_visible("Last known")
    if each(true, false) {
      tab.set_network(:offline)
    } else {
      tab.hide()  // It then asks for each answer by itself.
      tab.set_network(:lost_reply(test_server.every_time), only: "change_notices/list")
    }

    wait(2m)
    expect tab.texts(css(".change-notice.out-of-touch .status-now > *"))
      == ["Last known", "Confirmed", "Passable"]
    expect tab.texts(css(".out-of-touch .trend small"))
      == ["Was not passable at 8:00 AM", "Last known"]
    tab.set_network(:ok)
    tab.show()
    expect becomes_true(15s, () => not tab.is_visible("Last known"))
    expect tab.count(css(".out-of-touch")) == 0
  })
}

// ## Folding

fn closes_after(witness: TestClient, other: TestClient, name: Str) {
  place = add_place(name)
  _ = (saw(witness, place, :passable, ago: 1h), saw(other, place, :blocked))
}

test "three notices fold into one, which opens in place and answers nothing" with test_tabs {
  play(() => {
    (ann, bo, elm) = (joined("Ann"), joined("Bo"), add_place("Elm Road"))
    take_back(bo, elm, retold(ann, elm, saw(bo, elm, :blocked)) - 1)
    for name in ["Mill Bridge", "Ash Ford", "Low Lane"] { closes_after(ann, bo, name) }
    (tab, owed) = (ann.open_tab("/"), news(ann))
    correction = tab.texts(css(".correction :is(strong, span, button)"))
    expect correction == [
      "You passed on that Elm Road was not passable.",
      "Bo has taken that back.",
      "Please tell anyone who heard it from you. See what's known now",
      "I've told them",
    ]
    expect notice_lines(tab, ".folded-changes") == [
      "The water may have changed at 3 places.",
      "Mill Bridge was last seen not passable.",
      "Ash Ford was last seen not passable.",
      "Low Lane was last seen not passable.",
    ]

    for _ in 0..2 {
      expect notice_lines(tab, ".change-notice").is_empty()
      tab.click("Show each notice")
      expect notice_lines(tab, ".change-notice").size == 3 * 6
      tab.click("Fold the notices")
    }

    tab.click("Show each notice")
    tab.type("Find a place or report", "bridge")
    wait(3s)
    expect tab.texts(css(".change-notice button")) == List.filled(3, Text("I've told them"))
    expect news(ann) == owed and tab.address() == "/"

    tab.click(told_button)
    expect notice_lines(tab, ".folded-changes").is_empty()
    expect tab.texts(css(".change-notice strong"))
      == ["The water may have changed at Ash Ford.", "The water may have changed at Low Lane."]
    expect tab.texts(css(".correction :is(strong, span, button)")) == correction
  })
}

test "the folded notice follows the water, stays open while it's answered, and goes gray"
    with test_tabs {
  play(() => {
    (ann, bo, cy) = (joined("Ann"), joined("Bo"), joined("Cy"))
    for name in ["Mill Bridge", "Ash Ford"] { closes_after(ann, bo, name) }
    tab = ann.open_tab("/mine")
    expect notice_lines(tab, ".folded-changes").is_empty() and tab.count(css(".change-notice")) == 2

    elm = add_place("Elm Road")
    _ = (saw(ann, elm, :blocked, ago: 2h), saw(bo, elm, :passable), saw(cy, elm, :passable))
    closes_after(ann, bo, "Low Lane")
    expect notice_lines(tab, ".folded-changes").size == 5
      and notice_lines(tab, ".change-notice").is_empty()
    tab.click("Show each notice")
    tab.click(told_button)
    expect tab.count(css(".change-notice")) == 3

    tab.set_network(:offline)
    wait(2m)
    expect tab.count(css(".folded-changes.out-of-touch:not(.warning)")) == 1
    expect notice_lines(tab, ".folded-changes") == [
      "The water may have changed at 3 places.",
      "Last known",
      "Ash Ford was last seen not passable.",
      "Elm Road was last seen passable.",
      "Low Lane was last seen not passable.",
    ]
  })
}

test "unfolded notices stay open from screen to screen, while the board's box empties"
    with test_tabs {
  play(() => {
    (ann, bo) = (joined("Ann"), joined("Bo"))
    for name in ["Mill Bridge", "Ash Ford", "Elm Road"] { closes_after(ann, bo, name) }
    tab = ann.open_tab("/")
    tab.type("Find a place or report", "elm")
    wait(1s)
    expect tab.texts(css("td strong")) == ["Elm Road"]
    tab.click("Show each notice")
    for (screen, address) in [("My reports", "/mine"), ("Board", "/")] {
      tab.click(screen)
      expect tab.address() == address and tab.count(css(".change-notice")) == 3
    }

    expect tab.value("Find a place or report") == ""
    expect tab.texts(css("td strong")) == ["Ash Ford", "Elm Road", "Mill Bridge"]
  })
}

test "other notices never fold" with test_tabs {
  play(() => {
    (bridge, ann, bo, admin) =
      (add_place("Mill Bridge"), joined("Ann"), joined("Bo"), signed_in("admin"))
    told = saw(bo, bridge, :blocked)
    for _ in 0..3 { linked(admin, bridge, saw(ann, bridge, :blocked), told) }
    take_back(bo, bridge, told)
    tab = ann.open_tab("/")
    expect notice_lines(tab, ".folded-changes").is_empty()
    expect tab.texts(css(".link-notice")).size == 3 and tab.texts(css(".correction")).size == 3
  })
}
