// A tab that was opened before an upgrade goes on making the calls of its own release.
import server/scenarios { anonymous }
import ./board
import ./contact
import ./helpers { add_place, heard, joined, on_tuesday, play, saw, wait_until }

with scenarios

test "an old tab is told the time to the quarter minute, and a visitor isn't" {
  play(() => {
    ann = joined("Ann")
    wait_until(on_tuesday("09:00") + 7s)
    expect ann.send(Server.contact.server_time()) == on_tuesday("09:00")
    expect anonymous().send(Server.contact.server_time()) fails e and e.kind is :signed_out
  })
}

test "an old tab's board has the same rows as today's, and a visitor gets none" {
  play(() => {
    (bridge, ford, ann) = (add_place("Mill Bridge"), add_place("Ash Ford"), joined("Ann"))
    _ = (saw(ann, bridge, :blocked), heard(ann, ford, :passable))
    rows = ann.send(Server.board.list())
    expect rows.size == 2 and rows == ann.send(Server.board.dated()).rows
    expect anonymous().send(Server.board.list()) fails e and e.kind is :signed_out
  })
}
