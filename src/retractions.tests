import tasks
import test_tabs { css }
import server/scenarios { becomes_true }
import ./helpers {
  add_place, heard, joined, marked, play, retold, saw, signed_in, summary_of, take_back,
}

with scenarios

test "a witness retracts a sighting, and each report that rests on it says so" with test_tabs {
  play(() => {
    (bridge, ann, bo, cy) = (add_place("Mill Bridge"), joined("Ann"), joined("Bo"), joined("Cy"))
    _ = retold(cy, bridge, retold(bo, bridge, saw(ann, bridge, :blocked)))
    _ = retold(bo, bridge, saw(cy, bridge, :blocked))
    tab = ann.open_tab("/board/{bridge}")
    expect tab.texts(css(".trust")) == ["Confirmed"] and not tab.is_visible("Retract #4")
    tab.click("Retract #1")
    tab.type("What was wrong? (optional)", "Wrong bridge.")
    tab.click("Retract it")

    expect tab.texts(css(".trust")) == ["Single-source"]
    expect tab.texts(css(".standing")) == ["Counts as one witness", "Taken back"]
    expect tab.texts(css(".mark")) == [
      "Ann took this back: “Wrong bridge.”",
      "Rests on #1, which Ann took back",
      "Rests on #1, which Ann took back",
    ]
    expect tab.texts(css(".timeline .void")) == ["#1 Ann"]
    expect not tab.is_visible("They told me: #2")
  })
}

test "only the witness can retract a sighting, and only once" {
  play(() => {
    (bridge, ann, bo) = (add_place("Mill Bridge"), joined("ann"), joined("bo"))
    _ = retold(bo, bridge, saw(ann, bridge, :blocked))
    for other in [bo, signed_in("admin")] {
      expect take_back(other, bridge, 1) fails e and e.kind is :forbidden
    }

    expect marked(ann, bridge).is_empty()
    take_back(ann, bridge, 1)
    expect take_back(ann, bridge, 1) fails e and e.message == "You've already taken that back."
  })
}

test "withdrawing a retelling or a rumor leaves the witness's word alone" {
  play(() => {
    (bridge, ann, bo, cy) = (add_place("Mill Bridge"), joined("ann"), joined("bo"), joined("cy"))
    _ = retold(cy, bridge, retold(bo, bridge, saw(ann, bridge, :blocked)))
    take_back(bo, bridge, 2)
    take_back(bo, bridge, heard(bo, bridge, :passable))
    expect marked(ann, bridge) == [2, 3, 4]
    expect summary_of(ann, bridge).status is :single_source
      and summary_of(ann, bridge).rumor_count == 0
  })
}

test "a retelling is withdrawn in its own words, and only a witness is advised to post again"
    with test_tabs {
  play(() => {
    (bridge, ann, bo, cy) = (add_place("Mill Bridge"), joined("Ann"), joined("Bo"), joined("Cy"))
    _ = retold(cy, bridge, retold(bo, bridge, saw(ann, bridge, :blocked)))
    advice = "If you were right at the time and things have changed, post a new sighting instead."
    tab = bo.open_tab("/board/{bridge}")
    tab.click("Withdraw #2")
    expect tab.is_visible("Withdraw your report #2?") and not tab.is_visible(advice)
    tab.type("What was wrong? (optional)", "I misheard")
    tab.click("Withdraw it")
    expect tab.texts(css("#report-2 .mark")) == ["Bo took this back: “I misheard”"]
    expect tab.texts(css("#report-3 .mark")) == ["Rests on #2, which Bo took back"]
    expect tab.texts(css(".verdict :is(.trust, .headline)")) == ["Single-source", "Not passable"]

    witness_tab = ann.open_tab("/board/{bridge}")
    witness_tab.click("Retract #1")
    expect witness_tab.is_visible(advice)
  })
}

test "retellings that race a retraction are marked, in whatever order they arrive" {
  play(() => {
    (bridge, ann, bo, cy) = (add_place("Mill Bridge"), joined("ann"), joined("bo"), joined("cy"))
    _ = retold(bo, bridge, saw(ann, bridge, :blocked))
    simulate(only: [], () => {
      _ = tasks.map_index(3, i => {
        if i == 1 { take_back(ann, bridge, 1) } else { _ = retold(cy, bridge, max(i, 1)) }
      })

      expect marked(ann, bridge) == [1, 2, 3, 4]
    })
  })
}

test "someone whose retelling is overtaken by a retraction is told at once" with test_tabs {
  play(() => {
    (bridge, ann) = (add_place("Mill Bridge"), joined("Ann"))
    _ = saw(ann, bridge, :blocked)
    tab = joined("Bo").open_tab("/board/{bridge}")
    tab.click("They told me: #1")
    tab.set_network(:late_request(1s))
    tab.click("Post")
    take_back(ann, bridge, 1)
    expect becomes_true(4s, () => tab.has_text(css(".toasts"), "has been taken back"))
    expect tab.texts(css(".mark")) == ["Ann took this back", "Rests on #1, which Ann took back"]
  })
}

test "a story that's still going round can be traced to its retraction" with test_tabs {
  play(() => {
    (bridge, ann) = (add_place("Mill Bridge"), joined("Ann"))
    take_back(ann, bridge, saw(ann, bridge, :blocked))
    tab = joined("Bo").open_tab("/board/{bridge}")
    tab.click("I heard about it")
    tab.type("Who told you?", "Ann: Not passable (#1), taken back")
    tab.click("Post")
    expect marked(ann, bridge) == [1, 2] and tab.texts(css(".trust")) == ["No witness"]
  })
}

test "a retraction is all or nothing, even if the server crashes or its disk fails" {
  play(() => {
    (bridge, ann) = (add_place("Mill Bridge"), joined("ann"))
    _ = retold(joined("bo"), bridge, saw(ann, bridge, :blocked))
    reply = simulate(() => ann.post_call(Server.retractions.retract(bridge, 1, "")))
    expect marked(ann, bridge) == [1, 2]
      or (reply.end is not :status(200..=299) and marked(ann, bridge).is_empty())
  })
}
