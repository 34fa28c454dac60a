import server/scenarios { anonymous }
import ./account { joined }
import ./main { play }
import ./places { add_place }
import ./reports { heard, retold, saw }

with scenarios

test "a trail groups reports into stories, and begins with those that count" {
  play(() => {
    (bridge, ann, bo, cy) = (add_place("Mill Bridge"), joined("Ann"), joined("Bo"), joined("Cy"))
    _ = retold(bo, bridge, saw(ann, bridge, :passable, ago: 4h))
    _ = saw(cy, bridge, :passable, ago: 7h)
    _ = saw(bo, bridge, :blocked, ago: 2h)
    _ = heard(cy, bridge, :blocked)
    _ = retold(cy, bridge, retold(bo, bridge, saw(ann, bridge, :blocked, ago: 1h)))

    found = cy.send(Server.trail.of_place(bridge)).stories
    expect found.map(it => (it.origin.number, it.standing))
      == [(6, :current), (4, :current), (5, :untraced), (3, :stale), (1, :superseded)]
    expect found[0].relays.map(it => "{it.teller else ""} told {it.author}")
      == ["Ann told Bo", "Bo told Cy"]
    expect found[0].relays.map(it => it.is_mine) == [false, true]
    expect anonymous().send(Server.trail.of_place(bridge)) fails e and e.kind is :signed_out
  })
}
