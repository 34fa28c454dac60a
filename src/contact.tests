import test_server
import test_tabs { BrowserTab, css }
import server/scenarios { becomes_true, kill, move_clock, start, wait }
import ./helpers { add_place, heard, joined, on_tuesday, play, retold, saw, signed_in, wait_until }

with scenarios, test_tabs

fn warnings(tab: BrowserTab) -> List<Text> { tab.texts(css(".lost-contact strong")) }

test "a board with no signal says since when, and that it only has what was last known" {
  set_time_limit(25m)
  play(() => {
    (bridge, cy, di) = (add_place("Mill Bridge"), joined("Cy"), joined("Di"))
    witnesses = [joined("Ann"), joined("Bo")]
    wait_until(on_tuesday("09:05"))
    for witness in witnesses { _ = saw(witness, bridge, :passable, at: on_tuesday("09:00")) }
    (cut_off, connected) = (cy.open_tab("/"), di.open_tab("/"))
    wait_until(on_tuesday("09:10") + 5s)
    cut_off.set_network(:offline)

    // A wait of over ten minutes jumps the server's clock, and all of the polls that an open tab
    // would have made meanwhile then reach it at once. So these hours pass in short waits.
    wait(2m)
    while Clock.now() < on_tuesday("17:11") {
      expect warnings(cut_off) == ["Out of touch with the server since Mar 2, 2027, 9:10 AM."]
      expect cut_off.count(css(".lost-contact button")) == 0
      expect cut_off.texts(css(".out-of-touch td :is(.condition, .trust, .last-known)"))
        == ["Passable", "Last known", "Confirmed", "Last known"]
      expect warnings(connected).is_empty() and not connected.is_visible("Last known")
      wait(min(2m, on_tuesday("17:11") - Clock.now()))
    }

    cut_off.set_network(:ok)
    expect becomes_true(10s, () => warnings(cut_off).is_empty())
    expect cut_off.texts(css("td .trust")) == ["Stale"] and not cut_off.is_visible("Last known")
  })
}

table Screen | link: Str      | mark_count: Int {
  board      | "Board"        | 7
  place      | "Mill Bridge"  | 4
  mine       | "My reports"   | 0
  rumors     | "Rumors"       | 0
  places     | "Places"       | 0
  people     | "People"       | 0
  account    | "Your account" | 0
}

type Trouble = no_signal | no_signal_in_pocket | server_down

fn begin(trouble: Trouble, tab: BrowserTab) {
  if trouble is :no_signal_in_pocket { tab.hide() }
  if trouble is :server_down { kill() } else { tab.set_network(:offline) }
}

fn end(trouble: Trouble, tab: BrowserTab) {
  if trouble is :server_down { start([]) } else { tab.set_network(:ok) }
  if trouble is :no_signal_in_pocket { tab.show() }
}

// Either there's a warning, and each status and condition is gray and has a label, or there's none.
fn check_warning(tab: BrowserTab, screen: Screen, is_due: Bool) {
  expect warnings(tab).size == Int(is_due)
  expected = if is_due { screen.mark_count } else { 0 }
  expect tab.count(css(".out-of-touch :is(.tile, .trust, .condition)")) == expected
  expect tab.count(css(".last-known")) == expected
  if screen.mark_count > 0 {
    expect tab.count(css(".tile, .trust, .condition")) == screen.mark_count
  }
}

test "any screen has the warning after two minutes of any trouble, and not in good times" (
  screen: Screen,
  trouble: Trouble,
  seconds: u8,
) {
  set_time_limit(5m)
  play(() => {
    (bridge, admin) = (add_place("Mill Bridge"), signed_in("admin"))
    _ = (
      retold(joined("Bo"), bridge, saw(admin, bridge, :passable)),
      heard(admin, bridge, :blocked),
    )
    tab = admin.open_tab("/")
    tab.click(screen.link)
    wait(1s * Int(seconds))
    check_warning(tab, screen, false)
    begin(trouble, tab)
    wait(100s)
    check_warning(tab, screen, false)
    wait(20s)
    check_warning(tab, screen, true)
    wait(1s * Int(seconds))
    check_warning(tab, screen, true)
    end(trouble, tab)
    expect becomes_true(15s, () => warnings(tab).is_empty())
    check_warning(tab, screen, false)
  })
}

test "a screen that wakes with no signal says so at once, and keeps what's being typed" {
  play(() => {
    (bridge, ann) = (add_place("Mill Bridge"), joined("Ann"))
    tab = ann.open_tab("/board/{bridge}")
    tab.click("I heard about it")
    tab.click("Not passable")
    tab.type("Details (optional)", "By radio.")
    tab.set_network(:offline)
    move_clock(8h)  // No timer runs while a device sleeps.
    wait(1s)
    expect warnings(tab) == ["Out of touch with the server since Mar 1, 2027, 9:00 AM."]

    tab.set_network(:ok)
    expect becomes_true(10s, () => warnings(tab).is_empty())
    tab.click("Post")
    expect tab.texts(css(".note")) == ["“By radio.”"]
  })
}

test "setting the clock back doesn't put off the warning" {
  play(() => {
    tab = joined("Ann").open_tab("/")
    tab.set_network(:offline)
    move_clock(-1h)
    wait(2m)
    expect warnings(tab).size == 1
  })
}

test "a hidden tab with a good signal has no warning, unless its own answers are being lost" {
  play(() => {
    tab = joined("Ann").open_tab("/board/{add_place("Mill Bridge")}")
    is_on_board = each(true, false)
    if is_on_board { tab.click("Board") }
    tab.hide()
    wait(5m)
    expect warnings(tab).is_empty()
    lost = if is_on_board { "board/dated" } else { "trail/of_place" }
    tab.set_network(:lost_reply(test_server.every_time), only: lost)
    wait(2m)
    expect warnings(tab).size == 1 and tab.is_visible("Last known")
  })
}

test "going back to an earlier screen isn't taken for news from the server" {
  play(() => {
    _ = add_place("Mill Bridge")
    tab = joined("Ann").open_tab("/")
    tab.click("Mill Bridge")
    wait(70s)
    tab.set_network(:offline)
    wait(2m)
    tab.back()
    wait(5s)
    expect warnings(tab) == ["Out of touch with the server since Mar 1, 2027, 9:00 AM."]
    expect tab.texts(css("td .last-known")) == ["Last known", "Last known"]
  })
}

test "with no signal, Back shows an old board as last known at once" {
  play(() => {
    (bridge, cy, witnesses) =
      (add_place("Mill Bridge"), joined("Cy"), [joined("Ann"), joined("Bo")])
    wait_until(on_tuesday("09:00") + 1s)
    for witness in witnesses { _ = saw(witness, bridge, :passable) }
    tab = cy.open_tab("/")
    tab.click("Mill Bridge")
    wait_until(on_tuesday("09:01"))
    for witness in witnesses { _ = saw(witness, bridge, :blocked) }
    wait_until(on_tuesday("09:04"))
    tab.set_network(:offline)
    tab.back()
    expect becomes_true(3s, () => tab.is_visible("Can we get through?"))
    expect warnings(tab) == ["Out of touch with the server since Mar 2, 2027, 9:00 AM."]
    expect tab.texts(css(".out-of-touch td :is(.condition, .trust, .last-known)"))
      == ["Passable", "Last known", "Confirmed", "Last known"]

    tab.set_network(:ok)
    expect becomes_true(10s, () => warnings(tab).is_empty())
    expect tab.texts(css("td :is(.condition, .trust, .last-known)"))
      == ["Not passable", "Confirmed"]
  })
}

test "a place's screen that Back or Forward brings up is last known at once, if it's old" {
  play(() => {
    (bridge, ford, ann) = (add_place("Mill Bridge"), add_place("Ash Ford"), joined("Ann"))
    _ = (saw(ann, ford, :passable, ago: 1h), saw(joined("Bo"), ford, :blocked))
    tab = ann.open_tab("/board/{bridge}")
    wait(1m)
    tab.click("See what's known now")
    is_back = each(true, false)
    if not is_back { tab.back() }
    wait(3m)
    expect warnings(tab).is_empty()
    tab.set_network(:offline)
    if is_back { tab.back() } else { tab.forward() }
    expect becomes_true(3s, () => tab.title() == if is_back { "Mill Bridge" } else { "Ash Ford" })
    expect warnings(tab) == ["Out of touch with the server since Mar 1, 2027, 9:01 AM."]
    expect tab.count(css(".out-of-touch .verdict .trust")) == 1

    tab.set_network(:ok)
    expect becomes_true(10s, () => warnings(tab).is_empty() and not tab.is_visible("Last known"))
  })
}

test "what's typed on a screen that Back brought up with no signal is kept when it returns" {
  play(() => {
    tab = joined("Ann").open_tab("/board/{add_place("Mill Bridge")}")
    tab.set_network(:offline)
    tab.click("Board")
    wait(1m)
    tab.back()
    wait(1m)
    tab.click("I saw it")
    tab.click("Not passable")
    tab.type("Details (optional)", "The east span is down.")
    tab.set_network(:ok)
    expect becomes_true(10s, () => warnings(tab).is_empty())
    wait(5s)
    tab.click("Post")
    expect tab.texts(css(".note")) == ["“The east span is down.”"]
  })
}

test "with no signal, nothing covers a phone's bottom bar or the end of its screen" {
  play(() => {
    for name in ["Mill Bridge", "Ash Ford", "Elm Road"] { _ = add_place(name) }
    tab = signed_in("admin").open_tab("/")
    tab.set_network(:offline)
    tab.type("Find a place or report", "ill")
    wait(2m)
    expect tab.has_text(css("#notices"), "This page couldn't be brought up to date")
    for width in [320, 390, 768, 769] {
      tab.resize(width, 600)
      tab.scroll_by(css("h1"), 0.0, 5000.0)
      wait(1s)
      message = tab.bounding_box(css("#notices"))
      expect not message.overlaps(tab.bounding_box(css("header nav")))
      if width <= 768 { expect not message.overlaps(tab.bounding_box(css(".found"))) }
    }
  })
}
