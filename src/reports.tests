import tasks
import test_tabs { BrowserTab, css, open_blank_tab }
import time
import server/scenarios { anonymous, kill, start, wait }
import ./helpers {
  TimeButton, add_place, archive, heard, joined, play, retold, saw, seen_at, sign_in_by_form,
  signed_in, summary_of,
}

with scenarios

test "each place numbers its own reports, even those that are posted at once" {
  play(() => {
    (bridge, ford) = (add_place("Mill Bridge"), add_place("Ash Ford"))
    team = ["ann", "bo", "cy"].map(name => joined(name))
    expect tasks.map_index(3, i => saw(team[i], bridge, :blocked)).sorted() == [1, 2, 3]
    expect heard(team[0], ford, :passable) == 1
  })
}

test "a sighting can't be in the future or the distant past" {
  play(() => {
    (bridge, ann) = (add_place("Mill Bridge"), joined("ann"))
    expect saw(ann, bridge, :blocked, ago: -6m) fails e and e.message.contains("hasn't come yet")
    expect saw(ann, bridge, :blocked, ago: 721h) fails e and e.message.contains("over 30 days ago")
    expect saw(ann, bridge, :blocked, ago: -4m) == 1
    expect saw(ann, bridge, :blocked, ago: 719h) == 2
  })
}

test "a retelling needs someone else's report about the same place" {
  play(() => {
    (bridge, ford) = (add_place("Mill Bridge"), add_place("Ash Ford"))
    (ann, bo) = (joined("ann"), joined("bo"))
    sighting = saw(ann, bridge, :blocked)
    expect retold(ann, bridge, sighting) fails e and e.message == "That's your own report."
    expect retold(bo, ford, sighting) fails e and e.message == "There's no such report."
    expect retold(bo, bridge, sighting) == 2
  })
}

test "a visitor can't post, and nobody can about a place that's unlisted or archived" {
  play(() => {
    (bridge, ann, admin) = (add_place("Mill Bridge"), joined("ann"), signed_in("admin"))
    sighting = saw(admin, bridge, :blocked)
    expect saw(anonymous(), bridge, :blocked) fails e and e.kind is :signed_out
    expect saw(ann, "nowhere", :blocked) fails e and e.message == "There's no such place."

    archive(admin, bridge)
    expect saw(ann, bridge, :blocked) fails e and e.message.contains("archived")
    expect heard(ann, bridge, :blocked) fails e and e.message.contains("archived")
    expect retold(ann, bridge, sighting) fails e and e.message.contains("archived")
  })
}

test "a report is saved once, even if it's sent again after a restart" {
  play(() => {
    (bridge, ann) = (add_place("Mill Bridge"), joined("ann"))
    same_call = ann.with_header("idempotency-key", "first")
    expect heard(same_call, bridge, :blocked) == 1
    kill()
    start([])
    expect heard(same_call, bridge, :blocked) == 1
    expect heard(ann, bridge, :blocked) == 2
  })
}

// ## Through the page

test "a worker posts a sighting in their own time zone, and is told of mistakes" with test_tabs {
  play(() => {
    (bridge, _, tab) = (add_place("Mill Bridge"), joined("Ann"), open_blank_tab())
    tab.set_time_zone("Asia/Dhaka")  // It's 3 PM there.
    tab.visit("/board/{bridge}")
    sign_in_by_form(tab, "ann", "a-password")
    tab.click("I saw it")
    expect tab.value("When you saw it") == "2027-03-01T15:00"
    tab.click("Post")
    expect tab.count(css(".field-error")) == 1 and tab.count(css(".who")) == 0

    tab.click("Not passable")
    tab.type("Details (optional)", "The east span is down.")
    tab.type("When you saw it", "2027-03-01T16:00")
    tab.click("Post")
    expect tab.is_visible("That time hasn't come yet. Check it, and your device's clock.")
    tab.click("30 min ago")
    tab.click("Post")
    expect tab.texts(css(".who")) == ["Ann saw it on Mar 1, 2027, 2:30 PM"]
    expect tab.texts(css(".seen")) == ["seen 30 minutes ago"]
    expect tab.texts(css(".note")) == ["“The east span is down.”"]
    expect tab.texts(css(".headline")) == ["Not passable"]
    expect not tab.is_visible("They told me: #1")
  })
}

// Sydney's clocks go back from 3 to 2 AM at this moment.
const clocks_go_back = "2027-04-03T16:00:00Z"

// Lets time pass until `now`, and then opens Ann's page for a place in that zone.
fn opened_in(zone: Str, now: Moment, place_id: Str) -> BrowserTab {
  (_, tab) = (joined("Ann"), open_blank_tab())
  wait(now - Clock.now(), jumps: 1)
  tab.set_time_zone(zone)
  tab.visit("/board/{place_id}")
  sign_in_by_form(tab, "ann", "a-password")
  tab
}

test "a warning replaces its witness's all-clear on the night that the clocks go back"
    with test_tabs {
  play(() => {
    (bridge, change) = (add_place("Mill Bridge"), time.parse(clocks_go_back) else never)
    tab = opened_in("Australia/Sydney", change + 10m, bridge)
    _ = saw(signed_in("ann"), bridge, :passable, ago: 20m)
    tab.click("I saw it")
    tab.click("Not passable")
    tab.click("Post")
    expect tab.texts(css(".headline")) == ["Not passable"]
  })
}

table Zone  | id: Str               | changes_at: Str {
  back      | "Australia/Sydney"    | clocks_go_back
  half_back | "Australia/Lord_Howe" | "2027-04-03T15:00:00Z"
  forward   | "America/St_Johns"    | "2027-03-14T05:30:00Z"
}

test "a time that the form suggests is saved as that moment, whatever the clocks are doing"
    with test_tabs {
  set_time_limit(5m)
  play(() => {
    zone = Zone.all[each(0..Zone.all.size)]
    now = (time.parse(zone.changes_at) else never) + each(-1m, 0m, 20m, 59m, 70m, 119m)
    bridge = add_place("Mill Bridge")
    (tab, ann) = (opened_in(zone.id, now, bridge), signed_in("ann"))
    for i, button in TimeButton.all {
      wait(1s)
      tab.click("I saw it")
      tab.click("Passable")
      if button.label is some(label) { tab.click(label) }
      tab.click("Post")
      expect seen_at(ann, bridge, i + 1) == now - button.ago
    }
  })
}

test "a worker says who told them, or that it was someone off the board" with test_tabs {
  play(() => {
    bridge = add_place("Mill Bridge")
    _ = retold(joined("Bo"), bridge, saw(joined("Ann"), bridge, :blocked))
    tab = joined("Cy").open_tab("/board/{bridge}")
    tab.click("They told me: #2")
    tab.click("Post")
    tab.click("I heard about it")
    tab.type("Who told you?", "Ann: Not passable (#1)")
    tab.click("Post")
    tab.click("I heard about it")
    tab.click("Post")
    expect tab.count(css(".field-error")) == 1
    tab.click("Passable")
    tab.click("Post")
    expect tab.texts(css(".who"))[2..]
      == ["Cy heard it from Bo", "Cy heard it from Ann", "Cy heard it secondhand"]
    expect tab.is_visible("1 current witness, 5 reports")
  })
}

test "what a worker has typed stays while they choose who told them" with test_tabs {
  play(() => {
    bridge = add_place("Mill Bridge")
    _ = saw(joined("Ann"), bridge, :blocked)
    tab = joined("Bo").open_tab("/board/{bridge}")
    tab.click("I heard about it")
    tab.click("Not passable")
    tab.type("Details (optional)", "By radio.")
    tab.type("How can we reach them? (optional)", "Mrs Okafor")
    tab.type("Who told you?", "Ann: Not passable (#1)")
    expect tab.value("Details (optional)") == "By radio." and not tab.is_visible("They said it was")
    tab.type("Who told you?", "Someone who hasn't posted here")
    tab.click("Post")
    expect tab.texts(css(".note, .lead")) == ["“By radio.”", "Private lead: Mrs Okafor"]
  })
}

test "a stray tap doesn't throw away a sighting" with test_tabs {
  play(() => {
    tab = joined("Ann").open_tab("/board/{add_place("Mill Bridge")}")
    tab.click("I saw it")
    tab.type("Details (optional)", "The east span is down.")
    tab.point_at(css("dialog"), -20.0, -20.0)
    tab.pointer_down()
    tab.pointer_up()
    expect tab.count(css("dialog")) == 1
    expect tab.value("Details (optional)") == "The east span is down."
  })
}

test "a sighting is posted once, and no newer, whatever the network does" with test_tabs {
  play(() => {
    (bridge, ann) = (add_place("Mill Bridge"), joined("Ann"))
    (tab, opened_at) = (ann.open_tab("/board/{bridge}"), Clock.now())
    tab.click("I saw it")
    tab.click("Passable")
    wait(2m)
    tab.set_network(each(:lost_request(1), :lost_reply(1), :repeat(5s)))
    tab.click("Post")
    wait(45s)
    expect summary_of(ann, bridge).report_count == 1
    expect summary_of(ann, bridge).last_seen_at == opened_at.round_down(1m)
  })
}

test "an open dialog follows new reports, and closes when its screen is left" with test_tabs {
  play(() => {
    bridge = add_place("Mill Bridge")
    tab = joined("Bo").open_tab("/")
    tab.click("Mill Bridge")
    tab.click("I heard about it")
    _ = saw(joined("Ann"), bridge, :blocked)
    wait(3s)
    tab.type("Who told you?", "Ann: Not passable (#1)")
    tab.back()
    tab.click("Mill Bridge")
    expect tab.is_visible("I saw it") and tab.count(css("dialog")) == 0
  })
}
