import test_tabs { BrowserTab, css }
import server/scenarios { anonymous, becomes_true, kill, start, wait }
import ./helpers {
  add_place, archive, heard, invited, joined, news, play, retold, saw, signed_in, summary_of,
}
import ./people
import ./trail

with scenarios

fn statuses(tab: BrowserTab) -> List<Text> { tab.texts(css("td .trust")) }

test "the board shows each place's condition, status and evidence" with test_tabs {
  play(() => {
    (ann, bo, cy) = (joined("ann"), joined("bo"), joined("cy"))
    [ash, birch, cedar, dell, elm, _] =
      ["Ash", "Birch", "Cedar", "Dell", "Elm", "Fir"].map(name => add_place(name)) else never
    _ = retold(cy, ash, retold(bo, ash, saw(ann, ash, :blocked, ago: 2h)))
    _ = (
      saw(ann, birch, :passable, ago: 3h),
      saw(bo, birch, :passable, ago: 1h),
      saw(cy, birch, :blocked, ago: 8h),
    )
    _ = (saw(ann, cedar, :passable, ago: 10m), saw(bo, cedar, :blocked, ago: 4h))
    _ = retold(bo, dell, saw(ann, dell, :passable, ago: 7h))
    _ = (heard(bo, elm, :blocked), heard(cy, elm, :blocked))

    tab = ann.open_tab("/")
    expect tab.texts(css("td strong")) == ["Cedar", "Ash", "Birch", "Dell", "Elm", "Fir"]
    expect statuses(tab)
      == ["Disputed", "Single-source", "Confirmed", "Stale", "No witness", "No witness"]
    expect tab.texts(css("td .condition"))
      == ["Unclear", "Not passable", "Passable", "Was passable", "Unknown", "Unknown"]
    expect tab.texts(css(".evidence .muted")) == [
      "2 current witnesses, 2 reports",
      "1 current witness, 3 reports",
      "2 current witnesses, 3 reports",
      "0 current witnesses, 2 reports",
      "0 current witnesses, 2 reports",
      "0 current witnesses, 0 reports",
    ]
    expect (
      tab.count(css(".dot.blocked")),
      tab.count(css(".dot.passable")),
      tab.count(css(".dot.echo")),
    ) == (2, 3, 7)
    expect tab.texts(css("td time"))
      == ["10 minutes ago", "2 hours ago", "1 hour ago", "7 hours ago"]
    expect tab.texts(css(".answer small"))
      == ["Last seen passable", "2 untraced rumors claim that it's not passable"]
    expect tab.texts(css(".tile b")) == ["1", "1", "1", "1", "2"]

    tab.click(css(".tile.trust-unwitnessed"))
    expect tab.texts(css("td strong")) == ["Elm", "Fir"]
    tab.type("Find a place or report", "fir")
    expect becomes_true(2s, () => tab.texts(css("td strong")) == ["Fir"])
  })
}

fn post_warning(tab: BrowserTab) {
  for button in ["I saw it", "Not passable", "Post"] { tab.click(button) }
}

fn first_row(tab: BrowserTab) -> Text {
  wait(3s)
  tab.texts(css("td :is(.condition, .trust, .evidence .muted)")).join(", ")
}

test "README.md's example goes as it says" with test_tabs {
  play(() => {
    (address, admin) = ("/board/{add_place("Mill Bridge")}", signed_in("admin"))
    (ann, bo) = (joined("Ann").open_tab(address), joined("Bo").open_tab(address))
    (cora, watching) = (admin.open_tab(address), admin.open_tab("/"))
    expect first_row(watching) == "Unknown, No witness, 0 current witnesses, 0 reports"
    post_warning(ann)
    expect first_row(watching) == "Not passable, Single-source, 1 current witness, 1 report"
    for button in ["They told me: #1", "Post"] { bo.click(button) }
    expect first_row(watching) == "Not passable, Single-source, 1 current witness, 2 reports"
    post_warning(cora)
    expect first_row(watching) == "Not passable, Confirmed, 2 current witnesses, 3 reports"
    for button in ["Retract #1", "Retract it"] { ann.click(button) }
    expect first_row(watching) == "Not passable, Single-source, 1 current witness, 3 reports"
    expect bo.texts(css("#report-2 .mark")) == ["Rests on #1, which Ann took back"]
    expect bo.has_text(css(".correction"), "Please tell anyone who heard it from you.")
  })
}

test "the rumor flag says what the rumors claim, and they settle nothing" with test_tabs {
  play(() => {
    bridge = add_place("Mill Bridge")
    [ann, bo, cy, di, ed] = ["Ann", "Bo", "Cy", "Di", "Ed"].map(name => joined(name)) else never
    _ = (saw(ann, bridge, :passable, ago: 1h), saw(bo, bridge, :passable, ago: 1h))
    _ = heard(ed, bridge, :passable)
    tab = ann.open_tab("/")
    expect tab.texts(css(".rumors")) == ["1 untraced rumor claims that it's passable"]

    _ = (heard(cy, bridge, :blocked), heard(di, bridge, :blocked))
    wait(3s)
    expect tab.texts(css("td :is(.condition, .rumors, .trust, .evidence .muted)")) == [
      "Passable",
      "2 untraced rumors claim that it's not passable, and 1 that it's passable",
      "Confirmed",
      "2 current witnesses, 5 reports",
    ]
    for worker in [ann, bo, cy, di, ed] { expect news(worker).is_empty() }
  })
}

test "an open board follows new reports, and goes stale while people are still retelling"
    with test_tabs {
  play(() => {
    (bridge, ann, bo) = (add_place("Mill Bridge"), joined("ann"), joined("bo"))
    tab = ann.open_tab("/")
    _ = (saw(ann, bridge, :blocked, ago: 6h - 1m), saw(bo, bridge, :blocked, ago: 6h - 2m))
    expect becomes_true(5s, () => statuses(tab) == ["Confirmed"])
    wait(65s)
    expect statuses(tab) == ["Single-source"]
    _ = retold(ann, bridge, 2)
    wait(1m)
    expect statuses(tab) == ["Stale"]
  })
}

test "a place that isn't there, and a status that no place has, each say so" with test_tabs {
  play(() => {
    _ = (add_place("Mill Bridge"), add_place("Ash Ford"))
    tab = joined("Ann").open_tab("/board/nowhere")
    expect tab.texts(css("main :is(h1, a)")) == ["There's no such place.", "Go to the board"]
    tab.click("Go to the board")
    tab.click(css(".tile.trust-confirmed"))
    expect tab.is_visible("No place has that status right now.")
  })
}

test "a place goes stale by its own hours, and leaves the board when it's archived" {
  play(() => {
    admin = signed_in("admin")
    ford = admin.send(Server.places.add(rows.PlaceDetails { name: "Ash Ford", fresh_hours: 1 }))
    _ = (saw(admin, ford, :passable), heard(admin, ford, :blocked))
    wait(61m)
    expect summary_of(admin, ford).status is :stale and summary_of(admin, ford).rumor_count == 0
    archive(admin, ford)
    expect admin.send(Server.board.dated()).rows.is_empty()
  })
}

test "a disabled person's sighting keeps their name, and counts until it goes stale" {
  play(() => {
    (bridge, admin, (ann, ann_id)) = (add_place("Mill Bridge"), signed_in("admin"), invited("Ann"))
    _ = saw(ann, bridge, :blocked, ago: 6h - 1m)
    admin.send(Server.people.set_disabled(ann_id, true))
    expect admin.send(Server.people.withdraw(ann_id)) fails _
    expect admin.send(Server.trail.of_place(bridge)).stories[0].origin.author == "Ann"
    expect summary_of(admin, bridge).status is :single_source
    wait(1m)
    expect summary_of(admin, bridge).status is :stale
  })
}

test "the board lasts through a restart, and a visitor can't read it" {
  play(() => {
    (bridge, ann) = (add_place("Mill Bridge"), joined("ann"))
    _ = saw(ann, bridge, :blocked)
    before = summary_of(ann, bridge)
    kill()
    start([])
    expect summary_of(ann, bridge) == before
    expect anonymous().send(Server.board.dated()) fails e and e.kind is :signed_out
  })
}
