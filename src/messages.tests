// The page's own messages float over the screen, so these check in Chromium what they cover.
import test_tabs { BrowserTab, css }
import server/scenarios { TestClient, wait }
import ./helpers { add_place, joined, play, saw, signed_in, summary_of, take_back }

with scenarios, test_tabs

const out_of_date = "This page couldn't be brought up to date"

// A tap fails if anything else is over its target.
test "with no signal, a phone's Post and Cancel can be pressed with nothing dismissed" {
  set_time_limit(5m)
  play(() => {
    (bridge, cy) = (add_place("Mill Bridge"), joined("Cy"))
    (tab, (width, height)) = (cy.open_tab("/board/{bridge}"), each((360, 740), (390, 664)))
    tab.resize(width, height)
    tab.click("I saw it")
    tab.click("Not passable")
    tab.set_network(:offline)
    wait(25s)
    expect tab.has_text(css("#notices"), out_of_date)
    button = each("Post", "Cancel")
    tab.tap(button)
    tab.set_network(:ok)
    wait(15s)
    expect tab.count(css("dialog")) == 0
    expect summary_of(cy, bridge).report_count == Int(button == "Post")
  })
}

test "the bottom bar takes a tap straight after a post" {
  play(() => {
    tab = joined("Cy").open_tab("/board/{add_place("Mill Bridge")}")
    tab.resize(390, 800)
    tab.click("I saw it")
    tab.click("Not passable")
    tab.click("Post")
    expect tab.has_text(css(".toasts"), "Your sighting is posted as #1.")
    expect not tab.bounding_box(css(".toast")).overlaps(tab.bounding_box(css("header nav")))
    tab.tap("My reports")
    expect tab.address() == "/mine"
  })
}

test "with no signal, nothing covers a phone's bottom bar or the end of its screen" {
  play(() => {
    for name in ["Mill Bridge", "Ash Ford", "Elm Road"] { _ = add_place(name) }
    tab = signed_in("admin").open_tab("/")
    tab.set_network(:offline)
    tab.type("Find a place or report", "ill")
    wait(2m)
    expect tab.has_text(css("#notices"), out_of_date)
    for width in [320, 390, 768, 769] {
      tab.resize(width, 600)
      tab.scroll_by(css("h1"), 0.0, 5000.0)
      wait(1s)
      message = tab.bounding_box(css("#notices"))
      expect not message.overlaps(tab.bounding_box(css("header nav")))
      if width <= 768 { expect not message.overlaps(tab.bounding_box(css(".found"))) }
    }
  })
}

// This leaves a warning that stays until it's dismissed.
fn retell_as_it_is_retracted(tab: BrowserTab, witness: TestClient, place_id: Str) {
  number = saw(witness, place_id, :passable)
  wait(3s)
  tab.click("They told me: #{number}")
  take_back(witness, place_id, number)
  wait(3s)
  tab.click("Post")
  expect tab.has_text(css(".toasts"), "Don't pass it on")
}

test "a warning not to pass it on, the lost signal and the bottom bar can each be read" {
  play(() => {
    bridge = add_place("Mill Bridge")
    tab = joined("Cy").open_tab("/board/{bridge}")
    tab.resize(390, 800)
    retell_as_it_is_retracted(tab, joined("Ann"), bridge)
    tab.set_network(:offline)
    wait(25s)
    expect tab.has_text(css("#notices"), out_of_date)
    [warning, lost, bar] =
      [".toast", "#notices", "header nav"].map(it => tab.bounding_box(css(it))) else never
    expect not warning.overlaps(lost) and not warning.overlaps(bar) and not lost.overlaps(bar)
  })
}

// Phones, one on its side, the widths where the bar moves to the top, and a desktop.
const windows: List<(Int, Int)> = [
  (320, 568), (360, 740), (390, 664), (844, 390), (768, 600), (769, 600), (1280, 800),
]

test "no message covers another, the bar, a form or the screen's end, in any window" {
  set_time_limit(10m)
  play(() => {
    (bridge, ann, cy) = (add_place("Mill Bridge"), joined("Ann"), joined("Cy"))
    (warning_count, has_signal) = each((1, true), (0, false), (1, false), (4, false))
    _ = saw(cy, bridge, :passable)
    tab = cy.open_tab("/board/{bridge}")
    for _ in 0..warning_count { retell_as_it_is_retracted(tab, ann, bridge) }
    if not has_signal {
      tab.set_network(:offline)
      wait(25s)
    }

    for (width, height) in windows {
      tab.resize(width, height)
      tab.scroll_by(css("h1"), 0.0, 9000.0)
      wait(1s)
      check_clear(tab, Int(warning_count > 0) + Int(not has_signal), "main > :last-child")
      for opener in ["I saw it", "I heard about it", "Retract #1"] {
        tab.press_in(opener, "enter")
        wait(1s)
        check_clear(tab, Int(warning_count > 0) + Int(not has_signal), "dialog")
        tab.tap("Cancel")
      }
    }
  })
}

// There should be `count` stacks of messages, all in the window and clear of what has to be seen.
fn check_clear(tab: BrowserTab, count: Int, content: Str) {
  stacks = tab.bounding_boxes(css("#notices, .toasts:has(.toast)"))
  expect stacks.size == count
  for i, stack in stacks {
    expect stack.y >= 0.0 and stack.height >= 40.0
    others = stacks[..i] + tab.bounding_boxes(css("header nav, {content}"))
    expect others.filter(other => stack.overlaps(other)).is_empty()
  }
}
