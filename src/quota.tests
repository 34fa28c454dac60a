import tasks
import test_tabs { css }
import server/scenarios { TestClient, kill, start }
import ./helpers {
  add_place, heard, joined, on_tuesday, play, retold, saw, signed_in, take_back, wait_until,
}
import ./own_reports
import ./rows

const limit_reached = "You've reached the limit of 1,000 reports in 24 hours."

// Each place's first report has to be someone else's.
fn post_many(worker: TestClient, place_ids: [Text], count: Int) {
  for i in 0..count {
    place_id = place_ids[i % place_ids.size]
    _ = match i % 50 {
      0 => retold(worker, place_id, 1)
      1..=25 => saw(worker, place_id, :blocked)
      else => heard(worker, place_id, :blocked)
    }
  }
}

// Tries each kind of report through the page, and checks that what was typed is still there.
fn check_refused(worker: TestClient, place_id: Str, until: Str) {
  for button in ["I saw it", "I heard about it", "They told me: #1"] {
    tab = worker.open_tab("/board/{place_id}")
    tab.click(button)
    if button != "They told me: #1" { tab.click("Not passable") }
    tab.type("Details (optional)", "The east span is down.")
    tab.click("Post")
    expect tab.texts(css(".form-error")) == ["{limit_reached} You can post again on {until}."]
    expect tab.value("Details (optional)") == "The east span is down."
    tab.click("Cancel")
    tab.close()
  }
}

test "nobody posts more than 1,000 reports in 24 hours, and nothing else is limited"
    with scenarios, test_tabs {
  set_time_limit(5m)
  play(() => {
    (di, bo) = (joined("Di"), joined("Bo"))
    (bridge, others) = (add_place("Mill Bridge"), [add_place("Ash Ford"), add_place("Low Road")])
    for place_id in others[..] + [copy bridge] { _ = saw(bo, place_id, :blocked) }
    wait_until(on_tuesday("08:00"))
    first = retold(di, bridge, saw(bo, bridge, :blocked))
    first_at = di.send(Server.own_reports.list())[0].posted_at
    wait_until(on_tuesday("10:00"))
    post_many(di, others, 998)

    refusals = tasks.map_index(2, _ => heard(di, bridge, :blocked) fails e and e.kind is :invalid)
    expect refusals.sorted() == [false, true]
    kill()
    start([])
    take_back(di, bridge, first)
    take_back(bo, bridge, first - 1)
    di.send(Server.own_reports.confirm_correction(bridge, first, first - 1))
    _ = saw(bo, bridge, :blocked)
    check_refused(di, bridge, "Mar 3, 2027, 8:00 AM")

    wait_until(on_tuesday("07:59") + 24h)
    expect heard(di, bridge, :blocked) fails e and e.message.starts_with(limit_reached)
    wait_until(first_at + 24h)
    _ = heard(di, bridge, :blocked)
    check_refused(di, bridge, "Mar 3, 2027, 10:00 AM")
    wait_until(on_tuesday("10:00") + 24h + 1s)
    _ = heard(di, bridge, :blocked)
  })
}

test "the time to come back is never too soon" with scenarios, test_tabs {
  set_time_limit(5m)
  play(() => {
    (bridge, di) = (add_place("Mill Bridge"), joined("Di"))
    _ = saw(joined("Bo"), bridge, :blocked)
    ford = add_place("Ash Ford")
    _ = saw(signed_in("admin"), ford, :blocked)
    wait_until(on_tuesday("08:00") + 30s)
    post_many(di, [ford], 1000)
    check_refused(di, bridge, "Mar 3, 2027, 8:01 AM")
  })
}

// Each burst has its author, the hours since the last, and a fifth of its number of reports. They
// needn't keep to the limit, as an earlier release's didn't.
test "a refusal names the first moment at which there's room" (bursts: List<(Bool, u8, u8)>) {
  var db = state.State {}, now = Moment.epoch(), own_times = List<Moment>()
  for (is_own, hours, fifth) in bursts[..min(bursts.size, 6)] {
    now += 1h * (Int(hours) % 13)
    for _ in 0..5 * Int(fifth) {
      author_id = if is_own { "di" } else { "dino" }
      report = rows.Report { author_id, posted_at: now, basis: :heard, condition: :blocked }
      db.reports.insert(("bridge", db.reports.size() + 1), report)
      if is_own { own_times.push(now) }
    }
  }

  var free_at = now
  while own_times.count(at => free_at - at < 24h) >= 1000 { free_at += 1h }
  check_room(db.reports, "di", free_at)
  if free_at == now { return }
  for too_soon in [now, free_at - 1ms] {
    expect check_room(db.reports, "di", too_soon) fails e and e.message.ends_with("{free_at}.")
  }
}
