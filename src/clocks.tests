// Scenes in which a device's clock is wrong, or is set while it sleeps or has no signal.
import test_server
import test_tabs { BrowserTab, css }
import server/scenarios { wait }
import ./devices {
  DeviceError, ErrorSoFar, HoursWrong, Mishap, befall, play_with_device_clock, set_device_clock,
  sleep_for, true_time,
}
import ./helpers {
  TimeButton, add_place, contact_warnings, heard, joined, linked, news, on_tuesday, saw, seen_at,
  signed_in, summary_of,
}

with scenarios, test_tabs, DeviceError = ErrorSoFar {}

const time_field = "When you saw it"

fn clock_warnings(tab: BrowserTab) -> List<Text> { tab.texts(css(".wrong-clock strong")) }

test "a phone that's two hours slow shows true ages, refuses a typed time, and posts its warning" {
  play_with_device_clock(() => {
    (bridge, ann, bo, cy) = (add_place("Mill Bridge"), joined("Ann"), joined("Bo"), joined("Cy"))
    wait(on_tuesday("04:55") - true_time())
    _ = saw(bo, bridge, :passable, at: on_tuesday("04:15"))
    _ = saw(cy, bridge, :passable, at: on_tuesday("04:25"))
    set_device_clock(-2h)
    tab = ann.open_tab("/board/{bridge}")
    expect tab.texts(css(".seen")) == ["seen 30 minutes ago", "seen 40 minutes ago"]

    tab.click("I saw it")
    expect clock_warnings(tab) == ["Your device's clock is wrong."]
    expect tab.value(time_field) == "2027-03-02T04:55"
    tab.click("Not passable")
    tab.type("Details (optional)", "The east span is down.")
    tab.type(time_field, "2027-03-02T02:50")
    tab.click("Post")
    expect tab.texts(css(".field-error"))
      == ["A typed time can't be used while your device's clock is wrong. Press a button below."]
    expect tab.value(time_field) == "2027-03-02T02:50"
    expect tab.value("Details (optional)") == "The east span is down."
    expect summary_of(ann, bridge).report_count == 2

    tab.click("Just now")
    tab.click("Post")
    expect seen_at(ann, bridge, 3) == on_tuesday("04:55")
    expect tab.texts(css(".verdict :is(.trust, .trend)")) == ["Disputed", "Last seen not passable"]
    expect news(ann).is_empty()
  })
}

test "a phone that's an hour fast doesn't make an old sighting new" {
  play_with_device_clock(() => {
    (bridge, ann, bo) = (add_place("Mill Bridge"), joined("Ann"), joined("Bo"))
    wait(on_tuesday("04:55") - true_time())
    _ = saw(bo, bridge, :blocked, at: on_tuesday("04:25"))
    set_device_clock(1h)
    tab = ann.open_tab("/board/{bridge}")
    tab.click("I saw it")
    tab.click("Passable")
    tab.click("1 hour ago")
    tab.click("Post")
    expect seen_at(ann, bridge, 2) == on_tuesday("03:55")
    expect tab.texts(css(".verdict :is(.trust, .trend)")) == ["Disputed", "Last seen not passable"]
  })
}

test "a right clock isn't called wrong after a sleep, and its typed time is saved" {
  play_with_device_clock(() => {
    (bridge, di) = (add_place("Mill Bridge"), joined("Di"))
    tab = di.open_tab("/board/{bridge}")
    tab.set_network(:offline)
    sleep_for(3h)
    wait(each(0s, 10s))
    tab.set_network(:ok)
    tab.click("I saw it")
    expect clock_warnings(tab).is_empty()
    tab.click("Passable")
    tab.type(time_field, "2027-03-01T11:47")
    tab.click("Post")
    wait(5s)
    expect tab.texts(css(".who")) == ["Di saw it on Mar 1, 2027, 11:47 AM"]
  })
}

test "a typed time is refused just while the clock is over five minutes wrong, either way" {
  play_with_device_clock(() => {
    (bridge, ann) = (add_place("Mill Bridge"), joined("Ann"))
    (tab, sign) = (ann.open_tab("/board/{bridge}"), each(-1, 1))
    tab.click("I saw it")
    tab.click("Passable")
    tab.type(time_field, "2027-03-01T08:30")
    set_device_clock(5m * sign + 5s * sign)
    tab.click("Post")
    wait(3s)
    expect clock_warnings(tab).size == 1 and summary_of(ann, bridge).report_count == 0

    set_device_clock(-10s * sign)
    wait(3s)
    expect clock_warnings(tab).is_empty()
    tab.click("Post")
    expect tab.texts(css(".who")) == ["Ann saw it on Mar 1, 2027, 8:30 AM"]
  })
}

test "a clock that's put right with no signal isn't taken for a sleep once the signal is back" {
  set_time_limit(5m)
  play_with_device_clock(() => {
    (bridge, ann) = (add_place("Mill Bridge"), joined("Ann"))
    set_device_clock(-2h)
    tab = ann.open_tab("/board/{bridge}")
    tab.set_network(:offline)
    set_device_clock(2h)
    tab.click("I saw it")
    tab.click("Passable")
    tab.click("1 hour ago")
    wait(10m)
    sleeps_too = each(false, true)
    if sleeps_too { sleep_for(3h) }
    tab.set_network(:ok)
    wait(5s)
    if not sleeps_too { expect tab.value(time_field) == "2027-03-01T08:00" }
    tab.click("Post")
    if sleeps_too {
      expect tab.is_visible("Your device's clock has changed. Choose the time again.")
      expect summary_of(ann, bridge).report_count == 0
    } else {
      expect tab.texts(css(".who")) == ["Ann saw it on Mar 1, 2027, 8:00 AM"]
    }
  })
}

test "the form warns of the clock even if the signal goes as soon as the page has loaded" {
  play_with_device_clock(() => {
    (bridge, ann) = (add_place("Mill Bridge"), joined("Ann"))
    tab = ann.open_tab("/")
    set_device_clock(-2h)
    tab.set_network(:lost_request(test_server.every_time), only: "contact/exact_time")
    tab.visit("/board/{bridge}")
    tab.click("I saw it")
    expect clock_warnings(tab).size == 1 and tab.value(time_field) == "2027-03-01T09:00"
  })
}

test "an answer that was held up for hours sets no clock" {
  play_with_device_clock(() => {
    (bridge, ann) = (add_place("Mill Bridge"), joined("Ann"))
    tab = ann.open_tab("/board/{bridge}")
    tab.set_network(:late_reply(1500ms), only: "contact/exact_time")
    sleep_for(1h)
    wait(1s)
    sleep_for(3h)
    wait(5s)
    tab.click("I saw it")
    expect tab.value(time_field) == "2027-03-01T13:00" and clock_warnings(tab).is_empty()
  })
}

test "the ages on every screen go by the server's clock, with a signal or without" {
  set_time_limit(5m)
  play_with_device_clock(() => {
    (bridge, admin) = (add_place("Rail Bridge"), signed_in("admin"))
    _ = saw(admin, bridge, :blocked, at: true_time())
    for _ in 0..2 { _ = heard(admin, bridge, :blocked, note: "Rail gone") }

    linked(admin, bridge, 3, 1)
    wait(20m + 20s)
    set_device_clock(each(-2h, 1h))
    (address, count) = each(("/", 3), ("/board/{bridge}", 5), ("/mine", 3), ("/rumors", 1))
    tab = admin.open_tab(address)
    if address == "/" { tab.type("Find a place or report", "rail") }
    wait(1s)
    expect tab.texts(css("time")) == List.filled(count, Text("20 minutes ago"))
    tab.set_network(:offline)
    wait(1m)
    expect tab.texts(css("time")) == List.filled(count, Text("21 minutes ago"))
    expect tab.count(css(".lost-contact")) == 0
    wait(1m)
    expect contact_warnings(tab) == ["Out of touch with the server since Mar 1, 2027, 9:20 AM."]
  })
}

type Mishaps = List<Mishap> where it.size <= 4

// This is how the page words an age of under a day.
fn age_text(age: Duration) -> Text {
  if age < 1m { return "now" }
  (count, unit) = if age < 1h { (age / 1m, "minute") } else { (age / 1h, "hour") }
  "{count.with_noun(unit, "{unit}s")} ago"
}

test "whatever befalls a device, its buttons and its ages go by the server's clock" (
  hours_wrong: HoursWrong,
  before_press: Mishaps,
  button: TimeButton,
  before_post: Mishaps,
) {
  set_time_limit(15m)
  play_with_device_clock(() => {
    (bridge, ann) = (add_place("Mill Bridge"), joined("Ann"))
    set_device_clock(1h * hours_wrong)
    tab = ann.open_tab("/board/{bridge}")
    for mishap in before_press { befall(tab, mishap) }
    var meant = true_time() - button.ago
    tab.click("I saw it")
    tab.click("Passable")
    if button.label is some(label) { tab.click(label) }
    for mishap in before_post { befall(tab, mishap) }
    tab.set_network(:ok)
    tab.click("Post")
    wait(35s)

    // Until the server is asked, a sleep looks just like a clock that's set forward. So with a jump
    // on each side of the press, there may be no way to tell when it was.
    if tab.count(css("dialog")) > 0 {
      expect before_press.any(it => it.is_jump) and before_post.any(it => it.is_jump)
      expect (before_press + before_post).any(it => it.sets_clock)
      expect tab.texts(css(".field-error"))
        == ["Your device's clock has changed. Choose the time again."]
      meant = true_time()
      tab.click("Just now")
      tab.click("Post")
    }

    saved = seen_at(ann, bridge, 1)
    expect meant - 2m < saved < meant + 1s
    ages = [0m, 1m].map(slack => "seen {age_text(true_time() - saved + slack)}")
    expect ages.has(tab.texts(css(".seen"))[0])
    tab.click("I saw it")
    expect clock_warnings(tab).size == Int(DeviceError.total().abs() > 5m)
  })
}
