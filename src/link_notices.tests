import tasks
import test_tabs { BrowserTab, css }
import server/scenarios { TestClient, kill, start, wait }
import ./helpers {
  add_place, heard, invited, joined, linked, marked, on_tuesday, play, saw, summary_of, take_back,
  undo_last_link, wait_until,
}
import ./links

with scenarios, test_tabs

data Team { bridge: Text, ann: TestClient, others: List<TestClient>, cora: TestClient }

// Ann's warning is #3, and Cora links it to hearsay of her own, which is #4.
fn silence_ann() -> Team {
  (bridge, ann, others) = (add_place("Mill Bridge"), joined("Ann"), [joined("Bo"), joined("Cy")])
  (cora, _) = invited("Cora", :coordinator)
  wait_until(on_tuesday("09:00"))
  for other in others { _ = saw(other, bridge, :passable, at: on_tuesday("08:45")) }
  _ = saw(ann, bridge, :blocked, at: on_tuesday("09:00"))
  expect summary_of(ann, bridge).status is :disputed
  wait_until(on_tuesday("09:10"))
  cora.send(Server.links.link(bridge, 3, heard(cora, bridge, :blocked), "Same shopkeeper"))
  Team { bridge, ann, others, cora }
}

const dismiss_button = "Dismiss the link of Mill Bridge #3"

// Returns how many notices of links there are, and how many corrections.
fn counts(tab: BrowserTab) -> (Int, Int) {
  wait(3s)
  (tab.count(css(".link-notice")), tab.count(css(".correction")))
}

test "a witness is told of each link of their sighting, until it's dismissed or undone" {
  play(() => {
    Team { bridge, ann, others, cora } = silence_ann()
    tab = ann.open_tab(each("/", "/mine", "/account"))
    expect tab.texts(css(".link-notice :is(strong, span)")) == [
      "Your sighting at Mill Bridge no longer counts.",
      "Cora linked your report #3 to a report by Cora: “Same shopkeeper”",
      "If you did see it yourself, post it again. Go to Mill Bridge",
    ]
    for other in others + [copy cora] { expect counts(other.open_tab("/")) == (0, 0) }

    tab.click(dismiss_button)
    kill()
    start([])
    tab.reload()
    expect counts(tab) == (0, 0)

    undo_last_link(cora, bridge)
    cora.send(Server.links.link(bridge, 3, 4, "Same shopkeeper"))
    expect counts(tab) == (1, 0)
    undo_last_link(cora, bridge)
    expect counts(tab) == (0, 0)

    linked(cora, bridge, 3, 4)
    expect counts(tab) == (1, 0)
      and tab.is_visible("Cora linked your report #3 to a report by Cora.")
  })
}

test "a link's notice and a correction are dismissed separately, and the witness can post again" {
  play(() => {
    Team { bridge, ann, cora, .. } = silence_ann()
    take_back(cora, bridge, 4)
    tab = ann.open_tab("/")
    expect counts(tab) == (1, 1)
    (button, left) = each((dismiss_button, (0, 1)), ("I've told them about Mill Bridge #3", (1, 0)))
    tab.click(button)
    expect counts(tab) == left

    _ = saw(ann, bridge, :blocked, at: on_tuesday("09:00"))
    expect summary_of(ann, bridge).status is :disputed and marked(ann, bridge) == [3, 4]
  })
}

fn lines(witness: TestClient) -> List<Int> {
  witness.send(Server.link_notices.list()).map(notice => notice.line)
}

test "a dismissal covers only the link that was shown, even if it races a new one" {
  play(() => {
    Team { bridge, ann, cora, .. } = silence_ann()
    expect cora.send(Server.link_notices.dismiss(bridge, 1)) fails e and e.kind is :forbidden
    expect ann.send(Server.link_notices.dismiss(bridge, 3)) fails e and e.kind is :not_found
    simulate(only: [], () => {
      _ = tasks.map_index(2, i => {
        if i == 0 { return ann.send(Server.link_notices.dismiss(bridge, 1)) }
        undo_last_link(cora, bridge)
        linked(cora, bridge, 3, 4)
      })

      expect lines(ann) == [3]
    })
  })
}

test "there's no notice for hearsay, one's own link, or a sighting that was already retracted" {
  play(() => {
    (bridge, ann, (cora, _)) =
      (add_place("Mill Bridge"), joined("Ann"), invited("Cora", :coordinator))
    (early, late) = (saw(ann, bridge, :blocked), saw(ann, bridge, :blocked))
    source = heard(cora, bridge, :blocked)
    take_back(ann, bridge, early)
    for number in [early, late, heard(ann, bridge, :blocked), saw(cora, bridge, :blocked)] {
      linked(cora, bridge, number, source)
    }

    take_back(ann, bridge, late)
    expect lines(ann) == [2] and lines(cora).is_empty()
  })
}
