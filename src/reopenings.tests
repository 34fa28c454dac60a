import tasks
import test_server
import test_tabs { css }
import server/scenarios { TestClient, kill, start, wait }
import ../share/terms { Condition }
import ./change_notices
import ./helpers {
  add_place, archive, heard, joined, linked, notice_lines, on_tuesday, play, retold, saw, signed_in,
  take_back, wait_for, wait_until,
}
import ./trail

with scenarios, test_tabs

data Reopened { ford: Text, ann: TestClient, bo: TestClient, cy: TestClient }

// Ann's warning is #1, and Bo's and Cy's sightings since are #2 and #3. It's 11:15.
fn reopened() -> Reopened {
  (ford, ann, bo, cy) = (add_place("Ash Ford"), joined("Ann"), joined("Bo"), joined("Cy"))
  _ = saw(ann, ford, :blocked, at: wait_for("09:00"))
  _ = saw(bo, ford, :passable, at: wait_for("11:00"))
  _ = saw(cy, ford, :passable, at: wait_for("11:10"))
  wait_until(on_tuesday("11:15"))
  Reopened { ford, ann, bo, cy }
}

fn passed_on() -> Reopened {
  scene = reopened()
  scene.ann.send(Server.change_notices.confirm_told(scene.ford, [1]))
  scene
}

const told_button = "I've told them that the reopening of Ash Ford no longer holds"

test "whoever passed on a reopening is told that its witnesses retracted, until they answer" {
  play(() => {
    Reopened { ford, ann, bo, cy } = reopened()
    tab = ann.open_tab(each("/", "/board/{ford}", "/mine", "/account"))
    tab.click("I've told them about the change at Ash Ford")
    expect notice_lines(tab, ".undone-notice").is_empty()
    take_back(bo, ford, 2)
    expect notice_lines(tab, ".undone-notice") == [
      "The reopening of Ash Ford that you passed on no longer holds.",
      "It was last seen passable, by Cy on Mar 2, 2027, 11:10 AM.",
      "Now:",
      "Disputed",
      "Unclear",
      "Please tell the people you told. See what's known now",
    ]

    take_back(cy, ford, 3)
    expect notice_lines(tab, ".undone-notice")[1..] == [
      "It was last seen not passable, by Ann on Mar 2, 2027, 9:00 AM.",
      "Now:",
      "Single-source",
      "Not passable",
      "Please tell the people you told. See what's known now",
    ]

    tab.click(told_button)
    expect notice_lines(tab, ".undone-notice").is_empty()
    kill()
    start([])
    tab.reload()
    expect notice_lines(tab, ".undone-notice").is_empty() and tab.is_visible("Sign out")
  })
}

test "the notice follows the place, even to no witness, and answers only itself" {
  play(() => {
    Reopened { ford, ann, bo, cy } = passed_on()
    _ = retold(ann, ford, 2)
    tab = ann.open_tab("/mine")
    for (witness, number) in [(bo, 2), (cy, 3), (ann, 1)] { take_back(witness, ford, number) }
    expect notice_lines(tab, ".undone-notice")[1..5]
      == ["No firsthand account of it stands.", "Now:", "No witness", "Unknown"]

    _ = saw(bo, ford, :passable, ago: 1m)
    expect notice_lines(tab, ".undone-notice").is_empty()
    _ = (retold(ann, ford, 5), saw(cy, ford, :blocked))
    wait(3s)
    counts = [".correction", ".change-notice", ".undone-notice"]
    expect counts.map(it => tab.count(css(it))) == [1, 1, 1]
    first = each(0..3)
    tab.click(css("{counts[first]} button"))
    expect counts.map(it => tab.count(css(it))) == [0, 1, 2].map(it => Int(it != first))
  })
}

test "an answer covers just the reopenings that were shown, whatever else happens at once" {
  play(() => {
    Reopened { ford, ann, bo, cy } = passed_on()
    later = retold(ann, ford, heard(bo, ford, :blocked))
    expect ann.send(Server.reopenings.confirm_told(ford, [1, later])) fails e and e.kind is :invalid
    expect bo.send(Server.reopenings.confirm_told(ford, [1])) fails e and e.kind is :forbidden
    simulate(only: [], () => {
      _ = tasks.map_index(3, i => match i {
        0 => ann.send(Server.reopenings.confirm_told(ford, [1]))
        1 => ann.send(Server.change_notices.confirm_told(ford, [later]))
        else => take_back(cy, ford, 3)
      })

      expect ann.send(Server.reopenings.undone()).notices.map(it => it.numbers) == [[later]]
    })
  })
}

test "these notices never fold, and are last known once their own answers stop coming" {
  play(() => {
    (ann, bo) = (joined("Ann"), joined("Bo"))
    for name in ["Ash Ford", "Elm Road", "Low Lane"] {
      place = add_place(name)
      _ = (saw(ann, place, :blocked, ago: 2h), saw(bo, place, :passable))
      ann.send(Server.change_notices.confirm_told(place, [1]))
    }

    tab = ann.open_tab("/mine")
    expect tab.texts(css(".undone-notice.warning .trust")) == List.filled(3, Text("Disputed"))
    tab.hide()  // It then asks for each answer by itself.
    tab.set_network(:lost_reply(test_server.every_time), only: "reopenings/undone")
    wait(2m)
    expect tab.texts(css(".undone-notice.out-of-touch:not(.warning) .last-known"))
      == List.filled(3, Text("Last known"))
  })
}

test "someone who never answered the notice of a reopening gets neither once it's retracted" {
  play(() => {
    Reopened { ford, ann, bo, cy } = reopened()
    tab = ann.open_tab("/")
    for (witness, number) in [(bo, 2), (cy, 3)] {
      take_back(witness, ford, number)
      expect notice_lines(tab, ".undone-notice").is_empty()
        and tab.count(css(".change-notice")) == 0
    }
  })
}

table Closing  | at: Str | days_later: Int | is_told: Bool {
  that_noon    | "12:00" | 0               | true
  just_in_time | "11:14" | 1               | true
  too_late     | "11:20" | 1               | false
}

test "a closing is told for a day after the answer, and going stale isn't" {
  play(() => {
    (scene, di, closing) = (passed_on(), joined("Di"), Closing.all[each(0..Closing.all.size)])
    wait_until(on_tuesday(closing.at) + 24h * closing.days_later)
    tab = scene.ann.open_tab("/")
    expect notice_lines(tab, ".undone-notice").is_empty()
    expect tab.texts(css("td .trust"))
      == [if closing is :that_noon { "Confirmed" } else { "Stale" }]
    _ = saw(di, scene.ford, :blocked)
    expect notice_lines(tab, ".undone-notice").is_empty() != closing.is_told
    if closing is :just_in_time {
      wait(1m)
      expect notice_lines(tab, ".undone-notice").is_empty()
    }
  })
}

type Witness = ann | bo | cy
type Number = Int where 1 <= it <= 5

type Event =
  | sighting(who: Witness, condition: Condition)
  | retraction(Number)
  | link(Number)  // to new hearsay
  | archiving
  | hours_pass

type Events = List<Event> where it.size <= 6

fn bring_about(scene: Reopened, event: Event) {
  (ford, admin, team) = (scene.ford, signed_in("admin"), [scene.ann, scene.bo, scene.cy])
  place = admin.send(Server.trail.of_place(ford))
  standing =
    place.stories.map(it => it.origin).filter(it => it.basis is :saw(_) and it.mark is none)
  match event {
    :sighting(who, condition) => {
      if not place.place.is_archived { _ = saw(team[Int(who)], ford, condition) }
    }
    :retraction(number) => {
      entry = standing.first_where(it => it.number == number) else return
      take_back(signed_in(entry.author), ford, number)
    }
    :link(number) => {
      entry = standing.first_where(it => it.number == number) else return
      if not place.place.is_archived {
        linked(admin, ford, number, heard(admin, ford, entry.condition))
      }
    }
    :archiving => archive(admin, ford)
    :hours_pass => wait(3h, jumps: 1)
  }
}

test "whatever happens next, she's left in peace just while the ford's screen bears her out" (
  events: Events,
) {
  set_time_limit(15m)
  play(() => {
    scene = passed_on()
    for event in events {
      bring_about(scene, event)
      tab = scene.ann.open_tab("/board/{scene.ford}")
      is_borne_out = tab.texts(css(".headline"))[0] is "Passable" | "Was passable"
      expect tab.count(css(".undone-notice")) == Int(not is_borne_out)
      tab.close()
    }
  })
}
