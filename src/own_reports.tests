import test_tabs { css }
import server/scenarios
import ./helpers { add_place, heard, joined, linked, play, retold, saw, signed_in, take_back }
import ./sample_reports { hour, numbered, report }

with scenarios

test "a worker sees their own reports, newest first, and what became of each" with test_tabs {
  play(() => {
    (bridge, ford, ann, bo) =
      (add_place("Mill Bridge"), add_place("Ash Ford"), joined("Ann"), joined("Bo"))
    _ = retold(bo, bridge, saw(ann, bridge, :blocked))
    take_back(bo, ford, saw(bo, ford, :passable))
    linked(signed_in("admin"), bridge, heard(bo, bridge, :blocked), 1)
    take_back(ann, bridge, 1)

    tab = bo.open_tab("/mine")
    expect tab.texts(css("li strong")) == ["Mill Bridge", "Ash Ford", "Mill Bridge"]
    expect tab.texts(css("li small"))
      == ["Hearsay #3 · posted now", "Sighting #1 · posted now", "Retelling #2 · posted now"]
    expect tab.texts(css("li .condition")) == ["Not passable", "Passable", "Not passable"]
    expect tab.texts(css("li .badge")) == [
      "Traced to #1",
      "Ann took back its source",
      "You took this back",
      "Ann took back its source",
    ]
    expect signed_in("admin").open_tab("/mine").has_text(css("main"), "You haven't posted yet.")
  })
}

test "a correction from the first release doesn't hide a retraction that a later link brings" {
  retraction = rows.Retraction { at: hour(12), reason: "" }
  reports = numbered([
    rows.Report { ..report("ann", :saw(hour(9))), retraction },
    rows.Report { ..report("bo", :heard), linked_to: 1 },
  ])

  done = answered(Correction { at: hour(13), causes: none }, 1, reports[1].basis)
  expect tracing.retraction_behind(reports, tracing.retraction_marks(reports), 2, done) == 1
}
