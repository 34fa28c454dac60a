import calls { Edit }
import server/access_test { Customer }
import server/scenarios { TestClient, anonymous }
import server/two_worlds
import ./change_notices
import ./helpers {
  add_place, heard, invited, joined, linked, play, retold, saw, signed_in, take_back,
}
import ./link_notices
import ./own_reports
import ./people
import ./places
import ./reopenings
import ./reports
import ./rows { PlaceDetails }
import ./search

// This fails if a user can see or change what's another's, or use what's only for staff. It finds
// each export by itself, and lets off only those that are listed here.
test "each route keeps users apart" with scenarios {
  set_time_limit(5m)
  access_test.run(play, set_up_users, [
    :shared("/_calls/account/join"),
    :shared("/_calls/reset/*"),
    // The whole team reports on the same places.
    :shared("/_calls/board/list"),
    :shared("/_calls/board/dated"),
    :shared("/_calls/trail/of_place"),
    :shared("/_calls/search/find_reports"),
    :shared_input("POST /_calls/reports/*", "place_id"),
  ])
}

// The test above lets a `:shared` route send anything. This one plays a scene twice, changing only
// a secret, and fails if any route then sends an outsider something different.
test "only staff can tell what a member's email address is" with scenarios {
  set_time_limit(5m)
  two_worlds.run(play, worlds => {
    (admin, (bo, _)) = (signed_in("admin"), invited("bo"))
    _ = worlds.secretly_either(
      owner: admin,
      outsiders: [bo, anonymous()],
      () => admin.post_call(Server.people.invite("Ann", "ann@example.com", :worker)),
      () => admin.post_call(Server.people.invite("Ann", "amy@example.com", :worker)),
    )
  })
}

test "another worker can't tell whether a rumor has a lead" with scenarios {
  set_time_limit(5m)
  two_worlds.run(play, worlds => {
    (bridge, ann, bo) = (add_place("Mill Bridge"), joined("ann"), joined("bo"))
    _ = worlds.secretly_either(
      owner: ann,
      outsiders: [bo, anonymous()],
      () => ann.post_call(Server.reports.post_hearsay(bridge, :blocked, "", "Mrs Okafor")),
      () => ann.post_call(Server.reports.post_hearsay(bridge, :blocked, "", "")),
    )

    // The test can't make up this call by itself.
    details = PlaceDetails { name: "Mill Bridge" }
    for outsider in [bo, anonymous()] {
      _ = outsider.post_call(Server.places.update(bridge, Edit.of(details, details)))
    }
  })
}

test "another worker can't try out a lead by searching for it" with scenarios {
  set_time_limit(5m)
  two_worlds.run(play, worlds => {
    (bridge, ann, bo) = (add_place("Mill Bridge"), joined("ann"), joined("bo"))
    _ = worlds.secretly_either(
      owner: ann,
      outsiders: [bo, anonymous()],
      () => ann.post_call(Server.reports.post_hearsay(bridge, :blocked, "Baker", "Baker, 900123")),
      () => ann.post_call(Server.reports.post_hearsay(bridge, :blocked, "Baker", "Baker, 900456")),
    )

    // The test can't make up these calls by itself.
    details = PlaceDetails { name: "Mill Bridge" }
    for outsider in [bo, anonymous()] {
      for typed in ["900123", "baker"] { _ = outsider.post_call(Server.search.find_reports(typed)) }
      _ = outsider.post_call(Server.places.update(bridge, Edit.of(details, details)))
    }
  })
}

// What a coordinator may use follows `except`, so that a route that's added later is refused too.
const only_for_admins = """
  /_calls/people/* except /_calls/people/list /_calls/people/invite /_calls/people/withdraw
  /_calls/people/set_disabled
  """

// This is called for each of two users, on one server. If the test can't make an export work, it
// prints a line to add here, and a release waits for that.
fn set_up_users(name: Str) -> Customer {
  (user, signed_out, admin) = (joined(name), joined("old-{name}"), signed_in("admin"))
  expect signed_out.post("/_calls/sign_out", "").status() == 204
  ((clerk, _), (leaver, leaver_id)) =
    (invited("clerk-{name}", :coordinator), invited("left-{name}", :coordinator))
  post_one_of_each(user, copy admin, add_place("{name}'s bridge"))
  Customer {
    people: [user],
    staff: [copy admin, copy clerk],  // They may see every user's data.
    staff_only: ["/_calls/rumors/*", "/_calls/links/*", "/_calls/people/*", "/_calls/places/*"],
    refused: [(signed_out, "/_calls/account/my_name"), (clerk, only_for_admins)],
    leavers: [(leaver, admin.new_call(Server.people.set_disabled(leaver_id, true)))],
  }
}

// The worker ends up with a sighting, a rumor, a retelling that they have to correct, and the
// notices of a link, of a change and of an undone reopening.
fn post_one_of_each(worker: TestClient, teller: TestClient, place_id: Str) {
  _ = (saw(worker, place_id, :blocked), heard(worker, place_id, :blocked))
  told = saw(teller, place_id, :blocked)
  for _ in 0..2 { _ = retold(worker, place_id, told) }
  take_back(teller, place_id, told)
  worker.send(Server.own_reports.confirm_correction(place_id, told + 1, told))
  worker.send(Server.own_reports.note_withdrawal(place_id, told + 2, told))
  for _ in 0..2 { linked(teller, place_id, saw(worker, place_id, :blocked), 2) }
  worker.send(Server.link_notices.dismiss(place_id, 1))
  worker.send(Server.change_notices.confirm_told(place_id, [1, 2]))
  worker.send(Server.reopenings.confirm_told(place_id, [1]))
  _ = retold(worker, place_id, saw(teller, place_id, :passable))
  _ = saw(teller, place_id, :blocked)
}
