// What the scenes share. A scene runs the real main on a simulated network, disk and clock.
//
// `Server.FILE.NAME(…)` makes the call that the page would. A client's `send` sends it and returns
// the result, or fails as it would on the page. `post_call` returns the whole reply.
import calls { Seen }
import test_tabs { BrowserTab, css }
import time
import server/scenarios {
  Checkpoint, TestClient, anonymous, as_user, becomes_true, checkpoint, last_as_reply, wait,
}
import ../share/terms { Condition, Role, Status }
import ./account
import ./board { Summary }
import ./change_notices
import ./links { LinkRecord }
import ./main
import ./people
import ./places
import ./reports
import ./reset
import ./retractions
import ./rows { PlaceDetails }
import ./trail

// ## The server and the time

// Starts the server and runs a scene.
pub fn play(scene: fn()) { scenarios.run(main.main, settings: scene_settings(), scene) }

pub fn scene_settings() -> List<Text> {
  [
    "ADMIN_EMAIL=admin@example.com",
    "ADMIN_PASSWORD=a-password",
    "SMTP={scenarios.mail_relay_address("smtp")}",
    "MAIL_FROM=app@example.com",
    "SITE_URL=https://app.example",
  ]
}

// Returns this time of day on March 2, which is the day after a scene starts.
pub fn on_tuesday(time_of_day: Str) -> Moment {
  time.parse("2027-03-02T{time_of_day}:00Z") else panic("write it as 09:05")
}

pub fn wait_until(moment: Moment) { wait(moment - Clock.now()) }

// Waits for this time on Tuesday, unless it has come already, and returns it.
pub fn wait_for(time_of_day: Str) -> Moment {
  moment = on_tuesday(time_of_day)
  if Clock.now() < moment { wait_until(moment) }
  moment
}

// ## People

// Returns someone whom the admin has invited, and their account's id.
pub fn invited(name: Str, role: Role = :worker) -> (TestClient, Text) {
  (admin, since) = (signed_in("admin"), checkpoint())
  admin.send(Server.people.invite(name, "{name.lower_ascii()}@example.com", role))
  anonymous().send(Server.reset.set_password(mailed_code(name, since), "a-password"))
  (signed_in(name), id_of(admin, name.lower_ascii()))
}

pub fn id_of(staff: TestClient, name: Str) -> Text {
  everyone = staff.send(Server.people.list())
  copy (everyone.first_where(it => it.email == "{name}@example.com") else panic("not listed")).id
}

// Returns a field worker who has accepted their invitation.
pub fn joined(name: Str) -> TestClient { invited(name).0 }

// Returns the code at the end of the link in the newest mail to them.
pub fn mailed_code(name: Str, since: Checkpoint) -> Text {
  to_them: Text = "MAIL {name.lower_ascii()}@example.com"
  expect becomes_true(20s, () => not since.outgoing_calls(to_them).is_empty())
  link = copy last_as_reply(since.outgoing_calls(to_them)).body.lines()[0]
  Text(link.cut('#').1 else panic("the mail begins with a link"))
}

// The settings in `play` add an admin, who is `signed_in("admin")`.
pub fn signed_in(name: Str) -> TestClient {
  signing_in = Server.account.sign_in("{name}@example.com", "a-password")
  as_user(name).with_login(anonymous().post_call(signing_in))
}

pub fn sign_in_by_form(tab: BrowserTab, name: Str, password: Str) {
  tab.type("Email", "{name}@example.com")
  tab.type("Password", password)
  tab.click("Sign in")
}

// ## Places

// Lists a place whose sightings count for six hours, and returns its id.
pub fn add_place(name: Str) -> Text {
  signed_in("admin").send(Server.places.add(PlaceDetails { name }))
}

pub fn archive(coordinator: TestClient, place_id: Str) {
  place = coordinator.send(Server.places.list()).first_where(it => it.id == place_id)
    else panic("not listed")

  coordinator.send(Server.places.set_archived(Seen.of(place), true))
}

// ## Posting
// Those that post a report return its number.

// It was seen `ago` before `at`, which is now unless it's given.
pub fn saw(
  witness: TestClient,
  place_id: Str,
  condition: Condition,
  at: Moment? = none,
  ago: Duration = 0s,
  note: Str = "",
) -> Int {
  witness.send(Server.reports.post_sighting(place_id, condition, (at else Clock.now()) - ago, note))
}

pub fn retold(worker: TestClient, place_id: Str, source: Int, note: Str = "") -> Int {
  worker.send(Server.reports.retell(place_id, source, note)).number
}

pub fn heard(
  worker: TestClient,
  place_id: Str,
  condition: Condition,
  note: Str = "",
  lead: Str = "",
) -> Int {
  worker.send(Server.reports.post_hearsay(place_id, condition, note, lead))
}

pub fn take_back(author: TestClient, place_id: Str, number: Int, reason: Str = "") {
  author.send(Server.retractions.retract(place_id, number, reason))
}

// The ways to give a sighting's time without typing it.
pub table TimeButton | label: Str?  | ago: Duration {
  suggested          | none         | 0s
  now                | "Just now"   | 0s
  quarter_hour       | "15 min ago" | 15m
  half_hour          | "30 min ago" | 30m
  hour               | "1 hour ago" | 1h
}

// ## Linking

pub fn linked(coordinator: TestClient, place_id: Str, number: Int, source: Int) {
  coordinator.send(Server.links.link(place_id, number, source, ""))
}

pub fn last_link(coordinator: TestClient, place_id: Str) -> Seen<LinkRecord> {
  Seen.of(coordinator.send(Server.trail.of_place(place_id)).links.last() else panic("no links"))
}

pub fn undo_last_link(coordinator: TestClient, place_id: Str) {
  coordinator.send(Server.links.unlink(place_id, last_link(coordinator, place_id)))
}

// ## Reading back

pub fn summary_of(reader: TestClient, place_id: Str) -> Summary {
  listed = reader.send(Server.board.dated()).rows
  copy (listed.first_where(row => row.place.id == place_id) else panic("not on the board")).summary
}

// Gives the status, and how many witnesses saw it passable, saw it not passable and are overtaken.
pub fn tally(reader: TestClient, place_id: Str) -> (Status, Int, Int, Int) {
  summary = summary_of(reader, place_id)
  (summary.status, summary.saw_passable, summary.saw_blocked, summary.overtaken_count)
}

// Returns the time that was saved with a sighting.
pub fn seen_at(reader: TestClient, place_id: Str, number: Int) -> Moment {
  stories = reader.send(Server.trail.of_place(place_id)).stories
  :saw(at) = stories.first_where(it => it.origin.number == number)?.origin.basis
    else panic("it isn't posted")

  at
}

// Returns the numbers of the reports that are shown as taken back, or as resting on one that was.
pub fn marked(reader: TestClient, place_id: Str) -> List<Int> {
  stories = reader.send(Server.trail.of_place(place_id)).stories
  entries = stories.flat_map(story => [story.origin] + story.relays)
  entries.filter(entry => entry.mark is not none).map(entry => entry.number).sorted()
}

// Gives each notice of a change as its reports, who last saw what and when, and the status.
pub fn news(worker: TestClient) -> List<Text> {
  worker.send(Server.change_notices.list()).notices.map(notice => {
    summary = notice.summary
    (seen_as, at) = (summary.last_seen_as else never, summary.last_seen_at else never)
    numbers = notice.numbers.map(number => "#{number}").join(" ")
    "{numbers}: {notice.last_witness} {seen_as.name} {"{at}"[11..16]}, {summary.status.label}"
  })
}

// Gives the page time to catch up, and returns the lines of its notices that match the selector.
pub fn notice_lines(tab: BrowserTab, selector: Str) -> List<Text> {
  wait(3s)
  tab.texts(css("{selector} :is(strong, span, small)"))
}

pub fn contact_warnings(tab: BrowserTab) -> List<Text> { tab.texts(css(".lost-contact strong")) }
