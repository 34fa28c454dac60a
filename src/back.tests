// Back and Forward bring up a screen with the answer that it last had, however old that is.
import test_tabs { css }
import server/scenarios { becomes_true, wait }
import ./devices {
  DeviceError, ErrorSoFar, HoursWrong, Mishap, befall, play_with_device_clock, set_device_clock,
  true_time,
}
import ./helpers { add_place, contact_warnings, heard, joined, on_tuesday, play, saw, wait_until }

with scenarios, test_tabs, DeviceError = ErrorSoFar {}

test "going back to an earlier screen isn't taken for news from the server" {
  play(() => {
    _ = add_place("Mill Bridge")
    tab = joined("Ann").open_tab("/")
    tab.click("Mill Bridge")
    wait(70s)
    tab.set_network(:offline)
    wait(2m)
    tab.back()
    wait(5s)
    expect contact_warnings(tab) == ["Out of touch with the server since Mar 1, 2027, 9:00 AM."]
    expect tab.texts(css("td .last-known")) == ["Last known", "Last known"]
  })
}

test "with no signal, Back shows an old board as last known at once" {
  play(() => {
    (bridge, cy, witnesses) =
      (add_place("Mill Bridge"), joined("Cy"), [joined("Ann"), joined("Bo")])
    wait_until(on_tuesday("09:00") + 1s)
    for witness in witnesses { _ = saw(witness, bridge, :passable) }
    tab = cy.open_tab("/")
    tab.click("Mill Bridge")
    wait_until(on_tuesday("09:01"))
    for witness in witnesses { _ = saw(witness, bridge, :blocked) }
    wait_until(on_tuesday("09:04"))
    tab.set_network(:offline)
    tab.back()
    expect becomes_true(3s, () => tab.is_visible("Can we get through?"))
    expect contact_warnings(tab) == ["Out of touch with the server since Mar 2, 2027, 9:00 AM."]
    expect tab.texts(css(".out-of-touch td :is(.condition, .trust, .last-known)"))
      == ["Passable", "Last known", "Confirmed", "Last known"]

    tab.set_network(:ok)
    expect becomes_true(10s, () => contact_warnings(tab).is_empty())
    expect tab.texts(css("td :is(.condition, .trust, .last-known)"))
      == ["Not passable", "Confirmed"]
  })
}

test "a place's screen that Back or Forward brings up is last known at once, if it's old" {
  play(() => {
    (bridge, ford, ann) = (add_place("Mill Bridge"), add_place("Ash Ford"), joined("Ann"))
    _ = (saw(ann, ford, :passable, ago: 1h), saw(joined("Bo"), ford, :blocked))
    tab = ann.open_tab("/board/{bridge}")
    wait(1m)
    tab.click("See what's known now")
    is_back = each(true, false)
    if not is_back { tab.back() }
    wait(3m)
    expect contact_warnings(tab).is_empty()
    tab.set_network(:offline)
    if is_back { tab.back() } else { tab.forward() }
    expect becomes_true(3s, () => tab.title() == if is_back { "Mill Bridge" } else { "Ash Ford" })
    expect contact_warnings(tab) == ["Out of touch with the server since Mar 1, 2027, 9:01 AM."]
    expect tab.count(css(".out-of-touch .verdict .trust")) == 1

    tab.set_network(:ok)
    expect becomes_true(
      10s,
      () => contact_warnings(tab).is_empty() and not tab.is_visible("Last known"),
    )
  })
}

test "what's typed on a screen that Back brought up with no signal is kept when it returns" {
  play(() => {
    tab = joined("Ann").open_tab("/board/{add_place("Mill Bridge")}")
    tab.set_network(:offline)
    tab.click("Board")
    wait(1m)
    tab.back()
    wait(1m)
    tab.click("I saw it")
    tab.click("Not passable")
    tab.type("Details (optional)", "The east span is down.")
    tab.set_network(:ok)
    expect becomes_true(10s, () => contact_warnings(tab).is_empty())
    wait(5s)
    tab.click("Post")
    expect tab.texts(css(".note")) == ["“The east span is down.”"]
  })
}

type Move = back | forward | befall(Mishap) | linger
type Moves = List<Move> where it.size <= 8

// Bo posts a rumor with each move, so a screen's count of reports gives away its answer's age.
test "however a screen is reached, an answer that's over two minutes old is last known" (
  hours_wrong: HoursWrong,
  moves: Moves,
) {
  set_time_limit(15m)
  play_with_device_clock(() => {
    (bridge, ann, bo) = (add_place("Mill Bridge"), joined("Ann"), joined("Bo"))
    set_device_clock(1h * hours_wrong)
    tab = ann.open_tab("/")
    tab.click("Mill Bridge")
    var is_on_board = false, posted_at = List<Moment>()
    for move in [Move.linger] + moves + [Move.befall(:no_signal), :back, :forward] {
      _ = heard(bo, bridge, :blocked)
      posted_at.push(true_time())
      match move {
        :back => if not is_on_board { tab.back() }
        :forward => if is_on_board { tab.forward() }
        :befall(mishap) => befall(tab, mishap)
        :linger => wait(125s)
      }

      if move is :back | :forward { is_on_board = move is :back }
      for _ in 0..4 {
        wait(1s)
        evidence = tab.texts(css(".evidence .muted")).first() else continue
        count = evidence.words().list()[3].to_int() else never
        if posted_at.get(count) is some(missed_at) and true_time() - missed_at > 2m {
          expect tab.count(css(".out-of-touch .trust")) == 1 and tab.is_visible("Last known")
        }
      }
    }
  })
}
