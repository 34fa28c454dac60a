import test_server
import test_tabs { BrowserTab, css }
import server/scenarios { becomes_true, kill, move_clock, start, wait }
import ./helpers {
  add_place, contact_warnings, heard, joined, on_tuesday, play, retold, saw, signed_in, wait_until,
}

with scenarios, test_tabs

test "a board with no signal says since when, and that it only has what was last known" {
  set_time_limit(25m)
  play(() => {
    (bridge, cy, di) = (add_place("Mill Bridge"), joined("Cy"), joined("Di"))
    witnesses = [joined("Ann"), joined("Bo")]
    wait_until(on_tuesday("09:05"))
    for witness in witnesses { _ = saw(witness, bridge, :passable, at: on_tuesday("09:00")) }
    (cut_off, connected) = (cy.open_tab("/"), di.open_tab("/"))
    wait_until(on_tuesday("09:10") + 5s)
    cut_off.set_network(:offline)

    // A wait of over ten minutes jumps the server's clock, and all of the polls that an open tab
    // would have made meanwhile then reach it at once. So these hours pass in short waits.
    wait(2m)
    while Clock.now() < on_tuesday("17:11") {
      expect contact_warnings(cut_off)
        == ["Out of touch with the server since Mar 2, 2027, 9:10 AM."]
      expect cut_off.count(css(".lost-contact button")) == 0
      expect cut_off.texts(css(".out-of-touch td :is(.condition, .trust, .last-known)"))
        == ["Passable", "Last known", "Confirmed", "Last known"]
      expect contact_warnings(connected).is_empty() and not connected.is_visible("Last known")
      wait(min(2m, on_tuesday("17:11") - Clock.now()))
    }

    cut_off.set_network(:ok)
    expect becomes_true(10s, () => contact_warnings(cut_off).is_empty())
    expect cut_off.texts(css("td .trust")) == ["Stale"] and not cut_off.is_visible("Last known")
  })
}

table Screen | link: Str      | mark_count: Int {
  board      | "Board"        | 7
  place      | "Mill Bridge"  | 4
  mine       | "My reports"   | 0
  rumors     | "Rumors"       | 0
  places     | "Places"       | 0
  people     | "People"       | 0
  account    | "Your account" | 0
}

type Trouble = no_signal | no_signal_in_pocket | server_down

fn begin(trouble: Trouble, tab: BrowserTab) {
  if trouble is :no_signal_in_pocket { tab.hide() }
  if trouble is :server_down { kill() } else { tab.set_network(:offline) }
}

fn end(trouble: Trouble, tab: BrowserTab) {
  if trouble is :server_down { start([]) } else { tab.set_network(:ok) }
  if trouble is :no_signal_in_pocket { tab.show() }
}

// Either there's a warning, and each status and condition is gray and has a label, or there's none.
fn check_warning(tab: BrowserTab, screen: Screen, is_due: Bool) {
  expect contact_warnings(tab).size == Int(is_due)
  expected = if is_due { screen.mark_count } else { 0 }
  expect tab.count(css(".out-of-touch :is(.tile, .trust, .condition)")) == expected
  expect tab.count(css(".last-known")) == expected
  if screen.mark_count > 0 {
    expect tab.count(css(".tile, .trust, .condition")) == screen.mark_count
  }
}

test "any screen has the warning after two minutes of any trouble, and not in good times" (
  screen: Screen,
  trouble: Trouble,
  seconds: u8,
) {
  set_time_limit(5m)
  play(() => {
    (bridge, admin) = (add_place("Mill Bridge"), signed_in("admin"))
    _ = (
      retold(joined("Bo"), bridge, saw(admin, bridge, :passable)),
      heard(admin, bridge, :blocked),
    )
    tab = admin.open_tab("/")
    tab.click(screen.link)
    wait(1s * Int(seconds))
    check_warning(tab, screen, false)
    begin(trouble, tab)
    wait(100s)
    check_warning(tab, screen, false)
    wait(20s)
    check_warning(tab, screen, true)
    wait(1s * Int(seconds))
    check_warning(tab, screen, true)
    end(trouble, tab)
    expect becomes_true(15s, () => contact_warnings(tab).is_empty())
    check_warning(tab, screen, false)
  })
}

test "a screen that wakes with no signal says so at once, and keeps what's being typed" {
  play(() => {
    (bridge, ann) = (add_place("Mill Bridge"), joined("Ann"))
    tab = ann.open_tab("/board/{bridge}")
    tab.click("I heard about it")
    tab.click("Not passable")
    tab.type("Details (optional)", "By radio.")
    tab.set_network(:offline)
    move_clock(8h)  // No timer runs while a device sleeps.
    wait(1s)
    expect contact_warnings(tab) == ["Out of touch with the server since Mar 1, 2027, 9:00 AM."]

    tab.set_network(:ok)
    expect becomes_true(10s, () => contact_warnings(tab).is_empty())
    tab.click("Post")
    expect tab.texts(css(".note")) == ["“By radio.”"]
  })
}

test "setting the clock back doesn't put off the warning" {
  play(() => {
    tab = joined("Ann").open_tab("/")
    tab.set_network(:offline)
    move_clock(-1h)
    wait(2m)
    expect contact_warnings(tab).size == 1
  })
}

test "a hidden tab with a good signal has no warning, unless its own answers are being lost" {
  play(() => {
    tab = joined("Ann").open_tab("/board/{add_place("Mill Bridge")}")
    is_on_board = each(true, false)
    if is_on_board { tab.click("Board") }
    tab.hide()
    wait(5m)
    expect contact_warnings(tab).is_empty()
    lost = if is_on_board { "board/dated" } else { "trail/of_place" }
    tab.set_network(:lost_reply(test_server.every_time), only: lost)
    wait(2m)
    expect contact_warnings(tab).size == 1 and tab.is_visible("Last known")
  })
}
