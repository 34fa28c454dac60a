// Scenes for correction_notices.stet.
import tasks
import test_tabs { css }
import server/scenarios { TestClient, becomes_true, wait }
import ./helpers {
  add_place, heard, joined, linked, on_tuesday, play, retold, saw, signed_in, take_back,
  undo_last_link, wait_until,
}
import ./own_reports

with scenarios

test "everyone who passed on a retracted sighting is asked to correct it" with test_tabs {
  play(() => {
    (bridge, ann, bo, cy) = (add_place("Mill Bridge"), joined("Ann"), joined("Bo"), joined("Cy"))
    _ = retold(cy, bridge, retold(bo, bridge, saw(ann, bridge, :passable)))
    tab = cy.open_tab("/")
    expect tab.count(css(".correction")) == 0
    take_back(ann, bridge, 1)
    expect becomes_true(5s, () => tab.is_visible("You passed on that Mill Bridge was passable."))
    expect tab.is_visible("Ann has taken that back.")

    wait(1s)
    tab.click("I've told them about Mill Bridge #3")
    expect tab.count(css(".correction")) == 0
    expect bo.send(Server.own_reports.corrections()).map(it => it.number) == [2]
    expect ann.send(Server.own_reports.corrections()).is_empty()
  })
}

test "a correction follows its place's new name" with test_tabs {
  play(() => {
    (bridge, ann, bo) = (add_place("Mill Bridge"), joined("Ann"), joined("Bo"))
    _ = retold(bo, bridge, saw(ann, bridge, :blocked))
    take_back(ann, bridge, 1)
    (tab, desk) = (bo.open_tab("/"), signed_in("admin").open_tab("/places"))
    expect tab.is_visible("You passed on that Mill Bridge was not passable.")
    desk.click("Edit Mill Bridge")
    desk.type("Name", "Old Mill Bridge")
    desk.click("Save")
    wait(3s)
    expect tab.texts(css(".correction strong"))
      == ["You passed on that Old Mill Bridge was not passable."]
    expect tab.texts(css("td :is(strong, .evidence .muted)"))
      == ["Old Mill Bridge", "0 current witnesses, 2 reports"]
  })
}

test "a correction can't be dismissed in advance, or by someone else" {
  play(() => {
    (bridge, ann, bo) = (add_place("Mill Bridge"), joined("Ann"), joined("Bo"))
    dismissing = Server.own_reports.confirm_correction(
      bridge,
      retold(bo, bridge, saw(ann, bridge, :passable)),
      1,
    )
    expect bo.send(dismissing) fails e and e.kind is :invalid
    take_back(ann, bridge, 1)
    expect ann.send(dismissing) fails e and e.kind is :forbidden
    expect bo.send(Server.own_reports.corrections()).size == 1
  })
}

// Gives each report that a worker is asked to correct, with the one that was taken back.
fn owed(worker: TestClient) -> List<(Int, Int)> {
  worker.send(Server.own_reports.corrections()).map(it => (it.number, it.cause.number))
}

test "having passed on one retraction doesn't hide that of a report's true source" {
  play(() => {
    (bridge, admin, ann, bo) =
      (add_place("Mill Bridge"), signed_in("admin"), joined("Ann"), joined("Bo"))
    _ = (saw(ann, bridge, :passable), saw(admin, bridge, :passable), heard(bo, bridge, :passable))
    is_retracted_early = each(true, false)
    if is_retracted_early { take_back(admin, bridge, 2) }
    linked(admin, bridge, 3, 1)
    take_back(ann, bridge, 1)
    bo.send(Server.own_reports.confirm_correction(bridge, 3, 1))

    undo_last_link(admin, bridge)
    linked(admin, bridge, 3, 2)
    if not is_retracted_early { take_back(admin, bridge, 2) }
    expect owed(bo) == [(3, 2)]
    bo.send(Server.own_reports.confirm_correction(bridge, 3, 2))
    expect owed(bo).is_empty()
  })
}

test "a witness's retraction gets past a retelling that was withdrawn" {
  play(() => {
    (bridge, ann, bo, cy) = (add_place("Mill Bridge"), joined("Ann"), joined("Bo"), joined("Cy"))
    _ = retold(cy, bridge, retold(bo, bridge, saw(ann, bridge, :passable)))
    take_back(bo, bridge, 2)
    cy.send(Server.own_reports.confirm_correction(bridge, 3, 2))
    take_back(ann, bridge, 1)
    expect owed(cy) == [(3, 1)] and owed(bo) == [(2, 1)]
  })
}

test "a worker isn't taken to have passed on a retraction that they weren't shown" with test_tabs {
  play(() => {
    (bridge, ann, bo, cy) = (add_place("Mill Bridge"), joined("Ann"), joined("Bo"), joined("Cy"))
    _ = retold(cy, bridge, retold(bo, bridge, saw(ann, bridge, :passable)))
    take_back(bo, bridge, 2)

    // Ann retracts before Cy opens the page, or while Cy's press is on its way.
    is_retracted_early = each(true, false)
    if is_retracted_early { take_back(ann, bridge, 1) }
    tab = cy.open_tab("/")
    (notice, button) = if is_retracted_early {
      ("Bo has taken that back.", "I've told them")
    } else {
      ("Only Bo's report was withdrawn.", "Got it")
    }

    expect tab.is_visible(notice)
    tab.set_network(:late_request(5s))
    tab.click("{button} about Mill Bridge #3")
    if not is_retracted_early { take_back(ann, bridge, 1) }
    wait(10s)
    expect tab.is_visible("Ann has taken that back.")
    tab.click("I've told them about Mill Bridge #3")
    expect becomes_true(10s, () => tab.count(css(".correction")) == 0)
  })
}

test "a withdrawn retelling doesn't call off a warning that its witness stands by" with test_tabs {
  play(() => {
    (bridge, ann, bo, cy) = (add_place("Mill Bridge"), joined("Ann"), joined("Bo"), joined("Cy"))
    wait_until(on_tuesday("09:05"))
    _ = retold(cy, bridge, retold(bo, bridge, saw(ann, bridge, :blocked, at: on_tuesday("09:00"))))
    take_back(bo, bridge, 2, reason: "I misheard.")
    tab = cy.open_tab("/")
    expect tab.texts(css(".correction :is(strong, span, button)")) == [
      "You passed on that Mill Bridge was not passable.",
      "Only Bo's report was withdrawn: “I misheard.”",
      "Ann saw it on Mar 2, 2027, 9:00 AM, and hasn't taken it back. See what's known now",
      "Got it",
    ]

    // Ann retracts after Cy's press, or while it's on its way.
    is_press_late = each(false, true)
    if is_press_late { tab.set_network(:late_request(5s)) }
    tab.click("Got it about Mill Bridge #3")
    expect tab.count(css(".correction")) == Int(is_press_late)
    take_back(ann, bridge, 1)
    wait(10s)
    for asked in [tab, bo.open_tab("/")] {
      expect asked.texts(css(".correction :is(span, button)")) == [
        "Ann has taken that back.",
        "Please tell anyone who heard it from you. See what's known now",
        "I've told them",
      ]
    }
  })
}

test "retelling a withdrawn report doesn't call off its witness's warning either" with test_tabs {
  play(() => {
    (bridge, bo) = (add_place("Mill Bridge"), joined("Bo"))
    take_back(bo, bridge, retold(bo, bridge, saw(joined("Ann"), bridge, :blocked)))
    tab = joined("Cy").open_tab("/board/{bridge}")
    tab.click("I heard about it")
    tab.type("Who told you?", "Bo: Not passable (#2), taken back")
    tab.click("Post")
    expect tab.has_text(css(".toasts"), "Your retelling is posted as #3.")
    expect tab.is_visible("Only Bo's report was withdrawn.")
  })
}

test "\"Got it\" doesn't stand for a correction that an unlink shows to be owed" {
  play(() => {
    (bridge, admin) = (add_place("Mill Bridge"), signed_in("admin"))
    (ann, bo, cy) = (joined("Ann"), joined("Bo"), joined("Cy"))
    _ = saw(ann, bridge, :blocked)
    repeat = if each(true, false) { saw(bo, bridge, :blocked) } else { heard(bo, bridge, :blocked) }
    _ = retold(cy, bridge, repeat)
    linked(admin, bridge, repeat, 1)
    take_back(bo, bridge, repeat)
    cy.send(Server.own_reports.note_withdrawal(bridge, 3, repeat))
    expect owed(cy).is_empty()

    undo_last_link(admin, bridge)
    cy.send(Server.own_reports.note_withdrawal(bridge, 3, repeat))
    expect owed(cy) == [(3, repeat)]
    expect cy.send(Server.own_reports.corrections())[0].witness is none
  })
}

test "a screen that's out of touch doesn't vouch for a witness" with test_tabs {
  play(() => {
    (bridge, ann, bo, cy) = (add_place("Mill Bridge"), joined("Ann"), joined("Bo"), joined("Cy"))
    _ = retold(cy, bridge, retold(bo, bridge, saw(ann, bridge, :blocked)))
    take_back(bo, bridge, 2)
    tab = cy.open_tab("/")
    tab.set_network(:offline)
    wait(2m)
    expect tab.has_text(
      css(".correction"),
      "hadn't taken it back when this screen was last in touch",
    )
  })
}

test "withdrawing a retelling doesn't dismiss its correction" {
  play(() => {
    (bridge, ann, bo) = (add_place("Mill Bridge"), joined("Ann"), joined("Bo"))
    _ = retold(bo, bridge, saw(ann, bridge, :passable))
    take_back(ann, bridge, 1)
    take_back(bo, bridge, 2)
    expect owed(bo) == [(2, 1)]
  })
}

test "a link and a retelling that race a retraction are both asked to pass it on" {
  play(() => {
    (bridge, admin) = (add_place("Mill Bridge"), signed_in("admin"))
    (ann, bo, cy) = (joined("Ann"), joined("Bo"), joined("Cy"))
    _ = (saw(ann, bridge, :passable), heard(bo, bridge, :passable))
    simulate(only: [], () => {
      _ = tasks.map_index(3, i => match i {
        0 => linked(admin, bridge, 2, 1)
        1 => take_back(ann, bridge, 1)
        else => _ = retold(cy, bridge, 2)
      })

      expect owed(bo) == [(2, 1)] and owed(cy) == [(3, 1)]
    })
  })
}
