import tasks
import test_server
import test_tabs { BrowserTab, css }
import server/scenarios { TestClient, anonymous, becomes_true, kill, start, wait }
import ./helpers {
  add_place, archive, heard, invited, joined, linked, play, retold, saw, take_back,
}

with scenarios

fn find(reader: TestClient, typed: Str) -> Found { reader.send(Server.search.find_reports(typed)) }

// Gives the counts of reports and of places, and each result's place and number.
fn summed_up(reader: TestClient, typed: Str) -> Text {
  found = find(reader, typed)
  listed = found.latest.map(it => " {it.place_name} #{it.number}").join(",")
  "{found.report_count} at {found.place_count}:{listed}"
}

test "case and spacing are ignored, but accents aren't, and nothing is a wildcard" {
  play(() => {
    (bridge, ford, ann) = (add_place("Mill Bridge"), add_place("Ash Ford"), joined("Ann"))
    _ = saw(ann, bridge, :blocked, note: "School bus turned back")
    wait(1s)
    _ = heard(ann, ford, :passable, note: "the SCHOOLBUS got through")
    _ = heard(ann, ford, :passable, note: "Café on Hauptstraße, 50% under", lead: "Mrs Okafor")
    for typed in ["school bus", " S C H ", "sch\u{200B}ool\u{A0}bus"] {
      expect summed_up(ann, typed) == "2 at 2: Ash Ford #1, Mill Bridge #1"
    }

    for typed in ["CAFE\u{301}", "STRASSE", "50%"] {
      expect summed_up(ann, typed) == "1 at 1: Ash Ford #2"
    }

    for typed in [
      "b*s", "b.s", "b?s", "b%s", "b_s", "bus school", "cafe", "under Mrs", "Ann", "Mill",
    ] {
      expect summed_up(ann, typed) == "0 at 0:"
    }

    for too_short in ["", "sc", "s c", "   ", "\u{200B}\u{200B}\u{200B}", "ße", "fé"] {
      expect summed_up(ann, too_short) == "0 at 0:"
    }

    expect find(anonymous(), "school") fails e and e.kind is :signed_out
  })
}

test "a lead is searched only for its writer and for coordinators" {
  play(() => {
    (bridge, ford) = (add_place("Mill Bridge"), add_place("Ash Ford"))
    (ann, bo, cy, (cora, _)) =
      (joined("Ann"), joined("Bo"), joined("Cy"), invited("Cora", :coordinator))
    _ = heard(ann, bridge, :passable, note: "From the baker", lead: "Baker's shop, 07700 900123")
    wait(1s)
    _ = heard(bo, ford, :passable, lead: "07700900123")
    expect summed_up(cora, "900 123") == "2 at 2: Ash Ford #1, Mill Bridge #1"
    expect summed_up(ann, "900 123") == "1 at 1: Mill Bridge #1"
    expect summed_up(bo, "900 123") == "1 at 1: Ash Ford #1"
    expect summed_up(cy, "900 123") == "0 at 0:"
    expect find(cy, "baker").latest.map(it => (it.note, it.lead))
      == [(some("From the baker"), none)]
  })
}

test "the latest 20 go by when they were posted, over all places and however old" {
  play(() => {
    (bridge, ford) = (add_place("Mill Bridge"), add_place("Ash Ford"))
    (ann, (cora, _)) = (joined("Ann"), invited("Cora", :coordinator))
    _ = saw(ann, add_place("Elm Road"), :blocked, note: "Pump running")
    for hours in 1..=22 {
      for place in [ford, bridge] {
        wait(1s)
        _ = saw(ann, place, :blocked, ago: 1h * hours, note: "Pump running")
      }
    }

    archive(cora, ford)
    wait(72h, jumps: 1)
    found = find(ann, "pump")
    expect (found.report_count, found.place_count) == (45, 3)
    expect found.latest.map(it => (it.place_id, it.number))
      == [22, 21, 20, 19, 18, 17, 16, 15, 14, 13].flat_map(it => [(bridge, it), (ford, it)])
  })
}

test "a result is marked by a retraction that doesn't match, even one that races with it" {
  play(() => {
    (bridge, ann, bo) = (add_place("Mill Bridge"), joined("Ann"), joined("Bo"))
    (cora, _) = invited("Cora", :coordinator)
    _ = saw(ann, bridge, :blocked)
    _ = retold(bo, bridge, 1)
    _ = saw(bo, bridge, :blocked, note: "Rail gone")
    simulate(only: [], () => {
      _ = tasks.map_index(4, i => match i {
        0 => take_back(ann, bridge, 1)
        1 => _ = retold(cora, bridge, 2, note: "Rail gone")
        2 => linked(cora, bridge, 3, 2)
        else => {
          found = find(bo, "rail")
          expect found.latest.map(it => it.number)
            == if found.report_count == 1 { [3] } else { [4, 3] }
        }
      })

      expect find(bo, "rail").latest.map(it => (it.number, it.mark?.number))
        == [(4, some(1)), (3, some(1))]
    })
  })
}

// ## Through the page

const box = "Find a place or report"

// Returns the lines above the results.
fn totals(tab: BrowserTab) -> List<Text> { tab.texts(css(".found > p")) }

fn look_for(tab: BrowserTab, typed: Str) -> List<Text> {
  tab.type(box, typed)
  wait(1s)
  totals(tab)
}

fn titles(tab: BrowserTab) -> List<Text> { tab.texts(css(".hit a")) }

fn results(tab: BrowserTab) -> List<Text> {
  tab.texts(css(".hit :is(a, .condition, .who, .note, .lead, .mark)"))
}

test "a remark is found at each place, and a result opens its report" with test_tabs {
  play(() => {
    (bridge, ford) = (add_place("Mill Bridge"), add_place("Ash Ford"))
    _ = saw(joined("Ann"), bridge, :blocked, note: "School bus turned back")
    _ = heard(joined("Bo"), ford, :passable, note: "the SCHOOLBUS got through")
    tab = joined("Cy").open_tab("/")
    for too_short in ["sc", "s c"] {
      expect look_for(tab, too_short).is_empty() and tab.count(css(".found")) == 0
    }

    expect look_for(tab, "b*s") == ["No reports match"]
    expect look_for(tab, "school bus") == ["2 reports at 2 places"]
    expect results(tab) == [
      "Ash Ford #1",
      "Passable",
      "Bo heard it secondhand",
      "“the SCHOOLBUS got through”",
      "Mill Bridge #1",
      "Not passable",
      "Ann saw it on Mar 1, 2027, 9:00 AM",
      "“School bus turned back”",
    ]

    tab.click("Mill Bridge #1")
    expect tab.address() == "/board/{bridge}#report-1"
    expect tab.texts(css("#report-1 .note")) == ["“School bus turned back”"]
  })
}

test "on a phone, a tap on a result brings its report into view" with test_tabs {
  play(() => {
    (bridge, ann) = (add_place("Mill Bridge"), joined("Ann"))
    for note in ["", "", "", "", "School bus", "", "", "", ""] {
      _ = heard(ann, bridge, :passable, note: note)
    }

    tab = ann.open_tab("/")
    tab.resize(390, 800)
    expect look_for(tab, "bus") == ["1 report at 1 place"]
    tab.tap(css(".hit"))
    wait(1s)
    report = tab.bounding_box(css("#report-5"))
    expect 50.0 < report.y < 400.0
  })
}

test "a result has each text that matched, as it was typed" with test_tabs {
  play(() => {
    (bridge, ford, ann) = (add_place("Mill Bridge"), add_place("Ash Ford"), joined("Ann"))
    _ = heard(ann, bridge, :passable, note: "From the baker", lead: "Baker's shop, 07700 900123")
    _ = heard(joined("Bo"), ford, :passable, lead: "07700900123")
    (coras, anns) = (invited("Cora", :coordinator).0.open_tab("/"), ann.open_tab("/"))
    expect look_for(coras, "900 123") == ["2 reports at 2 places"]
    expect coras.texts(css(".hit :is(.note, .lead)"))
      == ["Private lead: 07700900123", "Private lead: Baker's shop, 07700 900123"]
    expect look_for(anns, "baker") == ["1 report at 1 place"]
    expect anns.texts(css(".hit :is(a, .note, .lead)"))
      == ["Mill Bridge #1", "“From the baker”", "Private lead: Baker's shop, 07700 900123"]
    expect look_for(joined("Cy").open_tab("/"), "900 123") == ["No reports match"]
  })
}

test "either apostrophe finds the other, and it's shown as it was typed" with test_tabs {
  play(() => {
    (bridge, _) = (add_place("St Mary's Bridge"), add_place("St Marys Bridge"))
    _ = heard(joined("Ann"), bridge, :passable, note: "Baker’s shop")
    tab = joined("Bo").open_tab("/")
    expect look_for(tab, "baker's") == ["1 report at 1 place"]
    expect tab.texts(css(".hit .note")) == ["“Baker’s shop”"]
    expect look_for(tab, "mary’s") == ["No reports match"]
    expect tab.texts(css("td strong")) == ["St Mary's Bridge"]
  })
}

test "results keep up as people retract, post and link" with test_tabs {
  play(() => {
    (bridge, ann, bo) = (add_place("Mill Bridge"), joined("Ann"), joined("Bo"))
    _ = saw(ann, bridge, :blocked, note: "Rail gone")
    _ = retold(bo, bridge, 1, note: "Ann radioed about the rail")
    tab = joined("Cy").open_tab("/")
    expect look_for(tab, "rail") == ["2 reports at 1 place"] and tab.count(css(".mark")) == 0

    take_back(ann, bridge, 1, reason: "Wrong bridge")
    wait(3s)
    expect tab.texts(css(".hit :is(.who, .mark)")) == [
      "Bo heard it from Ann",
      "Rests on #1, which Ann took back",
      "Ann saw it on Mar 1, 2027, 9:00 AM",
      "Ann took this back: “Wrong bridge”",
    ]

    _ = saw(bo, bridge, :blocked, note: "No rail")
    wait(3s)
    expect totals(tab) == ["3 reports at 1 place"] and tab.count(css(".mark")) == 2
    linked(invited("Cora", :coordinator).0, bridge, 3, 2)
    wait(3s)
    expect tab.texts(css(".hit:first-child :is(a, .who, .mark)")) == [
      "Mill Bridge #3",
      "Bo posted it as seen on Mar 1, 2027, 9:00 AM",
      "Rests on #1, which Ann took back",
    ]

    expect look_for(tab, "wrong bridge") == ["1 report at 1 place"]
    expect tab.texts(css(".hit :is(a, .note, .mark)"))
      == ["Mill Bridge #1", "Ann took this back: “Wrong bridge”"]
  })
}

test "an archived place is searched, even once the board is empty" with test_tabs {
  play(() => {
    (bridge, ford) = (add_place("Mill Bridge"), add_place("Ash Ford"))
    (ann, (cora, _)) = (joined("Ann"), invited("Cora", :coordinator))
    for _ in 0..20 { _ = saw(ann, bridge, :blocked, note: "Pump running") }
    tab = joined("Bo").open_tab("/")
    expect look_for(tab, "pump") == ["20 reports at 1 place"]

    for ago in [0h, 0h, 0h, 0h, 24h] {
      _ = saw(ann, bridge, :blocked, ago: ago, note: "Pump running")
    }

    for place in [bridge, ford] {
      archive(cora, place)
      wait(3s)
      expect totals(tab) == ["25 reports at 1 place", "Showing the latest 20"]
      expect titles(tab) == List.filled_by(20, i => "Mill Bridge #{25 - i}")
    }

    expect tab.value(box) == "pump" and tab.count(css("table")) == 0
  })
}

test "the box still filters places, and a tile filters no reports" with test_tabs {
  play(() => {
    (_, ford) = (add_place("Mill Bridge"), add_place("Ash Ford"))
    _ = saw(joined("Ann"), ford, :blocked, note: "Water up to the old mill")
    tab = joined("Bo").open_tab("/")
    expect look_for(tab, "mill") == ["1 report at 1 place"]
    expect tab.texts(css("td strong, .hit a")) == ["Mill Bridge", "Ash Ford #1"]
    tab.click(css(".tile.trust-disputed"))
    expect tab.texts(css("td strong, .no-rows, .hit a")) == ["No places match", "Ash Ford #1"]
    expect look_for(tab, "old mill") == ["1 report at 1 place"] and not tab.is_visible("No results")
  })
}

// ## With no answer

const cannot_search: List<Text> = ["Can't search reports now. It will try again by itself."]

// Cy has found Ann's retracted report, and Bo's retelling of it.
fn found_the_rail() -> BrowserTab {
  (bridge, ann) = (add_place("Mill Bridge"), joined("Ann"))
  _ = saw(ann, bridge, :blocked, note: "Rail gone")
  _ = retold(joined("Bo"), bridge, 1, note: "Ann radioed about the rail")
  take_back(ann, bridge, 1)
  tab = joined("Cy").open_tab("/")
  expect look_for(tab, "rail") == ["2 reports at 1 place"]
  tab
}

fn last_known(tab: BrowserTab) -> List<Text> {
  tab.texts(css(".found.out-of-touch :is(.total > span, .hit a, .last-known)"))
}

const rail_as_last_known: List<Text> = [
  "2 reports at 1 place",
  "Last known",
  "Mill Bridge #2",
  "Last known",
  "Mill Bridge #1",
  "Last known",
]

test "with no signal results are last known, and a new search waits for it to return"
    with test_tabs {
  play(() => {
    tab = found_the_rail()
    wait(3m)
    expect not tab.is_visible("Last known")
    tab.set_network(:offline)
    wait(2m)
    expect last_known(tab) == rail_as_last_known and tab.count(css(".mark")) == 2

    tab.type(box, "gone")
    expect titles(tab).is_empty()
    for pause in [1s, 10s, 5m] {
      wait(pause)
      expect totals(tab) == cannot_search and titles(tab).is_empty()
    }

    tab.set_network(:ok)
    expect becomes_true(15s, () => totals(tab) == ["1 report at 1 place"])
    expect titles(tab) == ["Mill Bridge #1"] and not tab.is_visible("Last known")
  })
}

table Silence | said_within: Duration {
  no_signal   | 5s
  server_down | 5s
  dead_line   | 35s
}

test "a search that gets no answer says so before the screen is out of touch" with test_tabs {
  play(() => {
    (tab, silence) = (found_the_rail(), Silence.all[each(0..Silence.all.size)])
    expect look_for(tab, "gonx") == ["No reports match"]
    match silence {
      :no_signal => tab.set_network(:offline)
      :server_down => kill()
      :dead_line => tab.set_network(:lost_reply(test_server.every_time), only: "/_calls/")
    }

    tab.type(box, "gone")
    expect becomes_true(silence.said_within, () => {
      expect not tab.is_visible("No reports match") and titles(tab).is_empty()
      totals(tab) == cannot_search
    })

    if silence is :server_down { start([]) } else { tab.set_network(:ok) }
    expect becomes_true(35s, () => titles(tab) == ["Mill Bridge #1"])
  })
}

test "results are last known when only their own answers are lost, until the box is emptied"
    with test_tabs {
  play(() => {
    tab = found_the_rail()
    tab.hide()  // It then asks for each answer by itself.
    tab.set_network(:lost_reply(test_server.every_time), only: "search/find_reports")
    wait(2m)
    expect last_known(tab) == rail_as_last_known
    tab.show()
    expect look_for(tab, "").is_empty() and not tab.is_visible("Last known")
  })
}
