// Says when a screen has been out of touch with the server for so long that it may be wrong.
import icons { Icon }
import locale
import tab
import ./server_clock

const patience = 2m

// Each query is answered separately, and a weak signal may pass a short answer but not a long one.
// So the screens that show a status watch their own answer, as well as the shell's.
pub type Watched = shell | board | place | search

// The time in the last answer of each that has fallen silent.
var silent_since = Map<Watched, Moment>()

pub live since: Moment? = @silent_since.values().min()
pub live is_out_of_touch = @since is not none

// This draws nothing. `as_of` is the time in the answer that's shown. It goes by that, and not by
// when the answer came, since Back shows old answers and a sleep can hold one up for hours.
pub view Watch(watched: Watched, as_of: Moment) {
  task warn {
    run while server_clock.is_as_old_as(as_of, patience)
    restart on as_of

    on_exit(() => { _ = @silent_since.swap_remove(watched) })
    @silent_since[watched] = as_of
    await until false
  }
}

// A hidden tab stops following changes, and would have the warning when it's shown again.
pub view KeepInTouch() {
  task refresh {
    run while not tab.visible

    loop {
      await sleep(30s)
      Server.refresh()
    }
  }
}

pub view OutOfTouchAlert() {
  at = @since else return

  <div class="alert warning lost-contact" role="alert">
    <Icon name={icons.wifi_off}/>
    <div>
      <strong>"Out of touch with the server since {locale.date_time(at)}."</strong>
      <span>"What you see may have changed. It will catch up by itself when it can."</span>
    </div>
  </div>
}

// Goes beside each status and condition, inside something that has the class `out-of-touch`.
pub view LastKnown() {
  if @is_out_of_touch { <small class="last-known">"Last known"</small> }
}
