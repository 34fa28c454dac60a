// Says when a screen has been out of touch with the server for so long that it may be wrong.
import icons { Icon }
import locale
import tab

const patience = 2m

// Each query is answered separately, and a weak signal may pass a short answer but not a long one.
// So the screens that show a status watch their own answer, as well as the shell's.
pub type Watched = shell | board | place | search

// When each that has fallen silent was last heard, by this device's clock.
var silent_since = Map<Watched, Moment>()

pub live since: Moment? = @silent_since.values().min()
pub live is_out_of_touch = @since is not none

// An answer's time by the server's clock, and when it came by the device's. Those needn't agree.
data Arrival { as_of: Moment, at: Moment }

// An answer may have waited hours for the device to wake, and is then no sign of being in touch.
fn Arrival.is_fresh(self, previous: Arrival) -> Bool {
  @as_of > previous.as_of and (@at - previous.at) - (@as_of - previous.as_of) < 1m
}

// This draws nothing. `as_of` is the time in the latest answer.
pub view Watch(watched: Watched, as_of: Moment) {
  var latest = Arrival { as_of, at: Clock.now() }
  var in_touch_at = Clock.now()

  task hear {
    restart on as_of

    if as_of == @latest.as_of { return }
    arrival = Arrival { as_of, at: Clock.now() }
    if arrival.is_fresh(@latest) { @in_touch_at = arrival.at }
    @latest = arrival
  }

  task warn {
    restart on @in_touch_at

    on_exit(() => { _ = @silent_since.swap_remove(watched) })

    // A timer stops while the device sleeps, and its clock can be set back, so either will do.
    await race(() => await sleep(patience), () => await clock_reaches(@in_touch_at + patience))
    @silent_since[watched] = @in_touch_at
    await until false
  }
}

fn clock_reaches(moment: Moment) {
  while Clock.now() < moment { await sleep(1s) }
}

// A hidden tab stops following changes, and would have the warning when it's shown again.
pub view KeepInTouch() {
  task refresh {
    run while not tab.visible

    loop {
      await sleep(30s)
      Server.refresh()
    }
  }
}

pub view OutOfTouchAlert() {
  at = @since else return

  <div class="alert warning lost-contact" role="alert">
    <Icon name={icons.wifi_off}/>
    <div>
      <strong>"Out of touch with the server since {locale.date_time(at)}."</strong>
      <span>"What you see may have changed. It will catch up by itself when it can."</span>
    </div>
  </div>
}

// Goes beside each status and condition, inside something that has the class `out-of-touch`.
pub view LastKnown() {
  if @is_out_of_touch { <small class="last-known">"Last known"</small> }
}
