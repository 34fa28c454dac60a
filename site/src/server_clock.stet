// Keeps the server's time, since a device's clock can be hours wrong, and can be set at any moment.
//
// A page's timers stop while the device sleeps, so to the page a sleep looks just like a clock
// that's set forward. Either one begins a new *stretch*, and the server is asked the time in each.
import browser
import calls
import locale
import tab
import ../../src/contact

// `reckoned` goes by the timers, and takes each jump forward for a sleep. It never goes back.
pub type Reading { wall: Moment, steady: MonotonicTime, reckoned: Moment, stretch: Int }

// In this stretch the server's clock is ahead of `reckoned` by `offset`, or by up to `doubt` more.
data Fix { stretch: Int, offset: Duration, doubt: Duration }

var reading = first_reading()

// Oldest first. Until the server has been asked, there's a guess, from before the first stretch.
var fixes = List<Fix>()

pub live latest_reading: Reading = @reading
live fix = @fixes.last() else Fix { stretch: 0, offset: 0s, doubt: 0s }
live is_sure = @fix.stretch == @reading.stretch

const tick_time = 1s

// This errs late, so that nothing seems newer than it is.
live now: Moment = @reading.reckoned + @fix.offset + @fix.doubt

pub live is_device_wrong = not @fixes.is_empty() and (@reading.wall - @now).abs() > 5m

// This turns true up to a tick early, and never late.
pub fn is_as_old_as(at: Moment, age: Duration) -> Bool {
  not @fixes.is_empty() and @now + tick_time - at >= age
}

pub fn first_reading() -> Reading {
  wall = Clock.now()
  Reading { wall, steady: Clock.monotonic(), reckoned: wall, stretch: 1 }
}

pub fn take_reading() -> Reading {
  (wall, steady) = (Clock.now(), Clock.monotonic())
  (by_wall, by_timers) = (wall - @reading.wall, steady - @reading.steady)
  has_jumped = (by_wall - by_timers).abs() > 2s
  @reading = Reading {
    wall,
    steady,
    reckoned: @reading.reckoned + if has_jumped { max(by_wall, by_timers) } else { by_timers },
    stretch: @reading.stretch + Int(has_jumped),
  }

  @reading
}

pub fn page_age() -> Duration {
  Duration.from_ms(window.performance.now().to_int() else panic("a timer's reading is finite"))
}

// This draws nothing. `as_of` is the time in the latest answer.
pub view KeepTime(as_of: Moment) {
  task hear {
    restart on as_of

    reckoned = take_reading().reckoned
    if @fixes.is_empty() {
      // The first answer may have come with the document, and have waited for the script.
      @fixes.push(Fix { stretch: 0, offset: as_of - reckoned, doubt: page_age() })
    } else if @is_sure and not (0s <= @now - as_of <= 30s) {
      @reading.stretch += 1  // Either the answer was held up, or the reckoning has gone wrong.
    }
  }

  task tick {
    restart on tab.visible

    loop {
      _ = take_reading()
      if not @is_sure { ask() }
      await sleep(tick_time)
    }
  }
}

action ask() {
  skip if running

  sent = take_reading()
  time = await Server.contact.exact_time() catch _ {
    await sleep(1s)
    return
  }

  came = take_reading()
  trip = came.reckoned - sent.reckoned
  if came.stretch == sent.stretch and trip <= 1m {
    @fixes.push(Fix { stretch: came.stretch, offset: time - came.reckoned, doubt: trip })
  }
}

// Waits until the server has been asked the time since this reading's stretch began. It waits as
// long as a post would.
pub fn hear_since(taken: Reading) {
  await race(() => await until @fix.stretch >= taken.stretch, () => await sleep(30s))
  if @fix.stretch < taken.stretch { fail calls.refusal(:unreachable) }
}

// Returns the server's time at this reading, and errs early. If the server wasn't asked in its
// stretch, that's only known if the reckoning held from the fix before it to the fix after.
pub fn Reading.time(self) -> Moment? {
  before = try server_clock.fixes.last_where(it => it.stretch <= @stretch)
  after = try server_clock.fixes.first_where(it => it.stretch >= @stretch)
  if (after.offset - before.offset).abs() > 1m { return none }
  @reckoned + min(before.offset, after.offset)
}

// This is for showing while the time isn't known.
pub fn Reading.likely_time(self) -> Moment {
  @time()
    else @reckoned + (server_clock.fixes.last_where(it => it.stretch <= @stretch)?.offset else 0s)
}

// Ages are redrawn only this often, since a screen can have thousands.
live ages_at = @now.round_up(15s)

pub view Age(at: Moment) {
  <time datetime="{at}" title={locale.date_time(at)}>
    {locale.relative_time(at, max(at, @ages_at))}
  </time>
}
