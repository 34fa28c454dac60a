// A tab that was opened before an upgrade goes on making the calls of its own release.
import server/scenarios { anonymous }
import ./board
import ./contact
import ./helpers { add_place, heard, joined, on_tuesday, play, retold, saw, take_back, wait_until }

with scenarios

test "an old tab is told the time to the quarter minute, and a visitor isn't" {
  play(() => {
    ann = joined("Ann")
    wait_until(on_tuesday("09:00") + 7s)
    expect ann.send(Server.contact.server_time()) == on_tuesday("09:00")
    expect anonymous().send(Server.contact.server_time()) fails e and e.kind is :signed_out
  })
}

test "an old tab's board has the same rows as today's, and a visitor gets none" {
  play(() => {
    (bridge, ford, ann) = (add_place("Mill Bridge"), add_place("Ash Ford"), joined("Ann"))
    _ = (saw(ann, bridge, :blocked), heard(ann, ford, :passable))
    rows = ann.send(Server.board.list())
    expect rows.size == 2 and rows == ann.send(Server.board.dated()).rows
    expect anonymous().send(Server.board.list()) fails e and e.kind is :signed_out
  })
}

// With each call, a page sends a digest of the names that it expects in the answer. These are from
// a real tab, which would be told to reload if either type lost or changed one.
test "an old tab is still given its own reports and its corrections" {
  play(() => {
    (bridge, ann, bo) = (add_place("Mill Bridge"), joined("Ann"), joined("Bo"))
    take_back(ann, bridge, retold(bo, bridge, saw(ann, bridge, :blocked)) - 1)
    names = "42a021.554942.7b3c11.7e9e5c.87c8d1.8c94bd"
    reply = bo.post("/_calls/own_reports/{each("list", "corrections")}?stet-names={names}", `{}`)
    expect reply.status() == 200 and reply.contains(`"mark":{"number":1,"author":"Ann"`)
    expect not reply.contains("witness")
  })
}
