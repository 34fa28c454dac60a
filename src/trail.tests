import test_tabs { BrowserTab, css }
import server/scenarios { anonymous, becomes_true, wait }
import ./helpers { add_place, archive, heard, invited, joined, play, retold, saw }

with scenarios

test "a trail groups reports into stories, and begins with those that count" {
  play(() => {
    (bridge, ann, bo, cy) = (add_place("Mill Bridge"), joined("Ann"), joined("Bo"), joined("Cy"))
    _ = retold(bo, bridge, saw(ann, bridge, :passable, ago: 4h))
    _ = saw(cy, bridge, :passable, ago: 7h)
    _ = saw(bo, bridge, :blocked, ago: 2h)
    _ = heard(cy, bridge, :blocked)
    _ = retold(cy, bridge, retold(bo, bridge, saw(ann, bridge, :blocked, ago: 1h)))

    found = cy.send(Server.trail.of_place(bridge)).stories
    expect found.map(it => (it.origin.number, it.standing))
      == [(6, :current), (4, :current), (5, :untraced), (3, :stale), (1, :superseded)]
    expect found[0].relays.map(it => "{it.teller else ""} told {it.author}")
      == ["Ann told Bo", "Bo told Cy"]
    expect found[0].relays.map(it => it.is_mine) == [false, true]
    expect anonymous().send(Server.trail.of_place(bridge)) fails e and e.kind is :signed_out
  })
}

fn explains(tab: BrowserTab, reasoning: Str) -> Bool {
  becomes_true(5s, () => tab.has_text(css(".reasoning"), reasoning))
}

test "a place's screen shows who told whom, and dates a story by its sighting" with test_tabs {
  play(() => {
    (bridge, ann, bo, cy) = (add_place("Mill Bridge"), joined("Ann"), joined("Bo"), joined("Cy"))
    _ = retold(bo, bridge, saw(ann, bridge, :blocked, ago: 2h))
    _ = (retold(cy, bridge, 1), retold(cy, bridge, 2), heard(bo, bridge, :passable))

    tab = ann.open_tab("/")
    tab.click("Mill Bridge")
    expect tab.texts(css(".who")) == [
      "Ann saw it on Mar 1, 2027, 7:00 AM",
      "Bo heard it from Ann",
      "Cy heard it from Bo",
      "Cy heard it from Ann",
      "Bo heard it secondhand",
    ]
    expect [1, 2, 4, 3].map(number => tab.count(css("#report-{number} .rail"))) == [0, 1, 2, 1]
    expect tab.texts(css(".seen")) == ["seen 2 hours ago"]
    expect tab.texts(css(".story .condition")) == ["Not passable", "Passable"]
    expect tab.texts(css(".standing")) == ["Counts as one witness", "No known witness"]
  })
}

test "a place's screen gives the reason for each status" with test_tabs {
  play(() => {
    (bridge, ann, bo, cy) = (add_place("Mill Bridge"), joined("Ann"), joined("Bo"), joined("Cy"))
    tab = ann.open_tab("/board/{bridge}")
    expect explains(tab, "No firsthand account stands.")
      and tab.is_visible("Nobody has reported on this place yet.")
    _ = saw(cy, bridge, :blocked, ago: 7h)
    expect explains(tab, "Nobody has seen it lately.")
    _ = saw(bo, bridge, :blocked, ago: 2h)
    expect explains(tab, "This rests on Bo alone.")
    _ = saw(ann, bridge, :blocked, ago: 1h)
    expect explains(tab, "Ann and Bo each saw this for themselves.")
    _ = saw(cy, bridge, :passable, ago: 90m)
    expect explains(tab, "Cy found it passable, but Ann and Bo didn't.")
    expect tab.texts(css(".verdict .trend")) == ["Last seen not passable"]
  })
}

test "the timeline puts a sighting when it was seen, and a retelling when it was posted"
    with test_tabs {
  play(() => {
    (bridge, ann, bo) = (add_place("Mill Bridge"), joined("Ann"), joined("Bo"))
    _ = retold(bo, bridge, saw(ann, bridge, :blocked, ago: 217m))
    _ = saw(bo, bridge, :passable, ago: 20h)
    wait(25m)

    // Six hours take up 75% of the line, so four take 50%, and 25 minutes take 5%.
    tab = ann.open_tab("/board/{bridge}")
    expect tab.texts(css(".timeline .name")) == ["#1 Ann", "#3 Bo"]
    for (dot, left) in [
      (".lane.blocked .dot:not(.echo)", 50),
      (".lane .echo", 95),
      (".lane.unknown .dot", 0),
    ] {
      expect tab.attribute(css(dot), "style")?.contains(" {left}%") == true
    }
  })
}

test "a busy place has every story, but only the first lanes and dots" with test_tabs {
  play(() => {
    (bridge, ann, bo) = (add_place("Mill Bridge"), joined("Ann"), joined("Bo"))
    for _ in 0..14 {
      _ = heard(bo, bridge, :blocked)
      wait(1s)
    }

    _ = saw(ann, bridge, :blocked)
    tab = ann.open_tab("/board/{bridge}")
    expect tab.count(css(".story")) == 15 and tab.count(css(".lane")) == 8
    expect tab.texts(css(".timeline .name"))
      == ["#15 Ann", "#14 Bo", "#13 Bo", "#12 Bo", "#11 Bo", "#10 Bo", "#9 Bo", "#8 Bo"]
    expect tab.is_visible("These are the first 8 of 15 accounts.")
    expect tab.count(css(".evidence .dot:not(.echo)")) == 1
    expect tab.count(css(".evidence .dot.echo")) == 12
    expect tab.texts(css(".evidence small")) == ["+2", "1 current witness, 15 reports"]
  })
}

test "an archived place's screen offers only retracting and linking" with test_tabs {
  play(() => {
    (bridge, ann, (cora, _)) = (add_place("Mill Bridge"), joined("Ann"), invited("Cora", :admin))
    _ = (saw(ann, bridge, :blocked), heard(joined("Bo"), bridge, :blocked))
    archive(cora, bridge)
    (field, desk) = (ann.open_tab("/board/{bridge}"), cora.open_tab("/board/{bridge}"))
    for tab in [field, desk] {
      expect tab.is_visible("This place is archived, so it takes no new reports.")
    }

    expect field.texts(css("main button")) == ["Retract"]
    expect desk.texts(css("main button")) == ["Link to source", "Link to source"]
  })
}
