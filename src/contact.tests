import test_tabs { BrowserTab, css }
import server/scenarios { becomes_true, wait }
import ./account { joined }
import ./main { on_tuesday, play, wait_until }
import ./places { add_place }
import ./reports { saw_at }

with scenarios, test_tabs

fn warnings(tab: BrowserTab) -> List<Text> { tab.texts(css(".lost-contact strong")) }

test "a board with no signal says since when, and that it only has what was last known" {
  set_time_limit(5m)
  play(() => {
    (bridge, cy, di) = (add_place("Mill Bridge"), joined("Cy"), joined("Di"))
    witnesses = [joined("Ann"), joined("Bo")]
    wait_until(on_tuesday("09:05"))
    for witness in witnesses { _ = saw_at(witness, bridge, :passable, on_tuesday("09:00")) }
    (cut_off, connected) = (cy.open_tab("/"), di.open_tab("/"))
    wait_until(on_tuesday("09:10") + 5s)
    cut_off.set_network(:offline)

    for later in [on_tuesday("09:12") + 5s, on_tuesday("17:10")] {
      wait_until(later)
      expect warnings(cut_off) == ["Out of touch with the server since Mar 2, 2027, 9:10 AM."]
      expect cut_off.count(css(".lost-contact button")) == 0
      expect cut_off.texts(css(".out-of-touch td :is(.condition, .trust, .last-known)"))
        == ["Passable", "Last known", "Confirmed", "Last known"]
      expect warnings(connected).is_empty() and not connected.is_visible("Last known")
    }

    wait_until(on_tuesday("17:11"))
    cut_off.set_network(:ok)
    expect becomes_true(10s, () => warnings(cut_off).is_empty())
    expect cut_off.texts(css("td .trust")) == ["Stale"] and not cut_off.is_visible("Last known")
  })
}
