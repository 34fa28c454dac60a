import test_tabs { css }
import server/scenarios { becomes_true, wait }
import ./account { joined, signed_in }
import ./links { linked }
import ./main { play }
import ./places { add_place }
import ./reports { heard, retold, saw }
import ./retractions { take_back }

with scenarios

test "a worker sees their own reports, newest first, and what became of each" with test_tabs {
  play(() => {
    (bridge, ford, ann, bo) =
      (add_place("Mill Bridge"), add_place("Ash Ford"), joined("Ann"), joined("Bo"))
    _ = retold(bo, bridge, saw(ann, bridge, :blocked))
    take_back(bo, ford, saw(bo, ford, :passable))
    linked(signed_in("admin"), bridge, heard(bo, bridge, :blocked), 1)
    take_back(ann, bridge, 1)

    tab = bo.open_tab("/mine")
    expect tab.texts(css("li strong")) == ["Mill Bridge", "Ash Ford", "Mill Bridge"]
    expect tab.texts(css("li small"))
      == ["Hearsay #3 · posted now", "Sighting #1 · posted now", "Retelling #2 · posted now"]
    expect tab.texts(css("li .condition")) == ["Not passable", "Passable", "Not passable"]
    expect tab.texts(css("li .badge")) == [
      "Traced to #1",
      "Ann took back its source",
      "You took this back",
      "Ann took back its source",
    ]
    expect signed_in("admin").open_tab("/mine").has_text(css("main"), "You haven't posted yet.")
  })
}

test "everyone who passed on a retracted sighting is asked to correct it" with test_tabs {
  play(() => {
    (bridge, ann, bo, cy) = (add_place("Mill Bridge"), joined("Ann"), joined("Bo"), joined("Cy"))
    _ = retold(cy, bridge, retold(bo, bridge, saw(ann, bridge, :passable)))
    tab = cy.open_tab("/")
    expect tab.count(css(".correction")) == 0
    take_back(ann, bridge, 1)
    expect becomes_true(5s, () => tab.is_visible("You passed on that Mill Bridge was passable."))
    expect tab.is_visible("Ann has taken that back")

    wait(1s)
    tab.click("I've told them about Mill Bridge #3")
    expect tab.count(css(".correction")) == 0
    expect bo.send(Server.own_reports.corrections()).map(own => own.number) == [2]
    expect ann.send(Server.own_reports.corrections()).is_empty()
  })
}

test "a correction can't be dismissed in advance, or by someone else" {
  play(() => {
    (bridge, ann, bo) = (add_place("Mill Bridge"), joined("Ann"), joined("Bo"))
    dismissing =
      Server.own_reports.confirm_correction(bridge, retold(bo, bridge, saw(ann, bridge, :passable)))
    expect bo.send(dismissing) fails e and e.kind is :invalid
    take_back(ann, bridge, 1)
    expect ann.send(dismissing) fails e and e.kind is :forbidden
    expect bo.send(Server.own_reports.corrections()).size == 1
  })
}
