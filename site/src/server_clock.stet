// Keeps the server's time, since a device's clock can be hours wrong, and can be set at any moment.
//
// The page *reckons* a time of its own from its timers. Those stop while the device sleeps, and to
// the page a sleep looks just like a clock that's set forward. So any jump of the device's clock
// begins a new *stretch*. In each, the server is asked its time, which gives a *fix* of how far it
// is ahead of the reckoning.
import browser
import calls
import locale
import tab
import ../../src/contact

const tick_time = 1s

// The clock and the timers never agree exactly, and a gap this small makes no difference to a time
// that's given in minutes. A larger one between two readings is a jump.
const max_drift = 2s

// The time in an answer is rounded down by up to 15 seconds, and this allows as long for its way.
const max_answer_age = 30s

// A fix is in doubt by as long as its call took. The form rounds down by up to a minute more, and
// the two together have to stay within the two minutes that NOTES.md allows.
const max_doubt = 1m

// Stet gives up on a post after this long with no answer, so waiting for a fix does too.
const max_wait = 30s

// A typed time is refused beyond this. It's as much as the server allows a sighting to be ahead.
const max_device_error = 5m

// ## Reading the device's clock

// `reckoned` goes by the timers, and takes each jump forward for a sleep. It never goes back.
pub type Reading { wall: Moment, steady: MonotonicTime, reckoned: Moment, stretch: Int }

var reading = first_reading()

pub live latest_reading: Reading = @reading

pub fn first_reading() -> Reading {
  wall = Clock.now()
  Reading { wall, steady: Clock.monotonic(), reckoned: wall, stretch: 1 }
}

// Nothing else changes the reading. `is_in_doubt` begins a new stretch even if there was no jump.
pub fn take_reading(is_in_doubt: Bool = false) -> Reading {
  (wall, steady) = (Clock.now(), Clock.monotonic())
  (by_wall, by_timers) = (wall - @reading.wall, steady - @reading.steady)
  has_jumped = (by_wall - by_timers).abs() > max_drift
  @reading = Reading {
    wall,
    steady,
    reckoned: @reading.reckoned + if has_jumped { max(by_wall, by_timers) } else { by_timers },
    stretch: @reading.stretch + Int(has_jumped or is_in_doubt),
  }

  @reading
}

pub fn page_age() -> Duration {
  Duration.from_ms(window.performance.now().to_int() else panic("a timer's reading is finite"))
}

// ## Asking the server

// The server's clock is ahead of the reckoning by `least`, or by up to `doubt` more.
data Offset { least: Duration, doubt: Duration }

data Fix { stretch: Int, offset: Offset }

// This comes from the page's first answer, and stands in until there's a fix.
var guess: Offset? = none

var fixes = List<Fix>()  // oldest first

live has_fix = @fixes.last()?.stretch == @reading.stretch

// This draws nothing. `as_of` is the time in the latest answer.
pub view KeepTime(as_of: Moment) {
  task hear {
    restart on as_of

    reckoned = take_reading().reckoned
    if @guess is none {
      // The first answer may have come with the document, and have waited for the script.
      @guess = Offset { least: as_of - reckoned, doubt: page_age() }
    } else if @has_fix and not (0s <= @now - as_of <= max_answer_age) {
      // Either the answer was held up, or the reckoning has gone wrong.
      _ = take_reading(is_in_doubt: true)
    }
  }

  task tick {
    restart on tab.visible

    loop {
      _ = take_reading()
      if not @has_fix { ask() }
      await sleep(tick_time)
    }
  }
}

action ask() {
  skip if running

  sent = take_reading()
  time = await Server.contact.exact_time() catch _ {
    await sleep(tick_time)
    return
  }

  came = take_reading()
  offset = Offset { least: time - came.reckoned, doubt: came.reckoned - sent.reckoned }
  if came.stretch == sent.stretch and offset.doubt <= max_doubt {
    @fixes.push(Fix { stretch: came.stretch, offset })
  }
}

// ## The time now
// These err late, so that nothing seems newer than it is.

live best_offset = @fixes.last()?.offset else @guess else Offset { least: 0s, doubt: 0s }
live now: Moment = @reading.reckoned + @best_offset.least + @best_offset.doubt

pub live is_device_wrong = @guess is not none and (@reading.wall - @now).abs() > max_device_error

// This turns true up to a tick early, and never late.
pub fn is_as_old_as(at: Moment, age: Duration) -> Bool {
  @guess is not none and @now + tick_time - at >= age
}

// Ages are redrawn only this often, since a screen can have thousands.
live ages_at = @now.round_up(15s)

pub view Age(at: Moment) {
  <time datetime="{at}" title={locale.date_time(at)}>
    {locale.relative_time(at, max(at, @ages_at))}
  </time>
}

// ## The time of a reading
// These err early, so that nothing is posted as newer than it is.

// This is the one to trust. It waits for the server, and returns none if the time can't be known.
pub fn Reading.time_to_post(self) -> Moment? {
  await wait_for_fix(self)
  @known_time()
}

// This answers at once, and may be hours wrong until the server has been asked. Never save it.
pub fn Reading.time_to_show(self) -> Moment {
  @known_time() else @reckoned + (@offset_before()?.least else 0s)
}

// Waits until the server has been asked the time, in this reading's stretch or a later one.
pub fn wait_for_fix(taken: Reading) {
  await race(() => await until taken.offset_after() is not none, () => await sleep(max_wait))
  if taken.offset_after() is none { fail calls.refusal(:unreachable) }
}

// If its stretch has a fix, that's both offsets. Otherwise the reckoning has to have held from one
// to the other, so that they differ by no more than a fix's doubt.
fn Reading.known_time(self) -> Moment? {
  (before, after) = (try @offset_before(), try @offset_after())
  if (after.least - before.least).abs() > max_doubt { return none }
  @reckoned + min(before.least, after.least)
}

fn Reading.offset_before(self) -> Offset? {
  server_clock.fixes.last_where(it => it.stretch <= @stretch)?.offset else server_clock.guess
}

fn Reading.offset_after(self) -> Offset? {
  server_clock.fixes.first_where(it => it.stretch >= @stretch)?.offset
}
