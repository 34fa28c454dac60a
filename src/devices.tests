// Helpers for scenes in which the devices' clock is wrong. A scene has just one clock, which its
// tabs go by, so the server is given another that leaves out whatever the first has been set wrong
// by. Such a scene needs `with DeviceError = ErrorSoFar {}`.
import test_tabs { BrowserTab }
import server/scenarios { move_clock, wait }
import ./helpers { scene_settings }
import ./main

pub port DeviceError {
  add(by: Duration)
  total() -> Duration
}

pub shared type ErrorSoFar { pub sum: Duration = 0s }

pub ErrorSoFar is DeviceError {
  fn add(edit self, by: Duration) { @sum += by }
  fn total(self) -> Duration { @sum }
}

type TrueClock {}

TrueClock is Clock {
  fn now(self) -> Moment { true_time() }
  fn monotonic(self) -> MonotonicTime { Clock.monotonic() }
  fn monotonic_micros(self) -> Int { Clock.monotonic_micros() }
}

pub fn true_time() -> Moment { Clock.now() - DeviceError.total() }

pub fn play_with_device_clock(scene: fn()) {
  scenarios.run(() => {
    with Clock = TrueClock {} { main.main() }
  }, settings: scene_settings(), scene)
}

pub fn set_device_clock(by: Duration) {
  DeviceError.add(by)
  move_clock(by)
}

// No timer runs while a device sleeps.
pub fn sleep_for(time: Duration) { move_clock(time) }

pub type HoursWrong = Int where -2 <= it <= 2

pub table Mishap | sets_clock: Bool | is_jump: Bool {
  set_back       | true             | true
  set_forward    | true             | true
  nudged         | true             | true
  sleep          | false            | true
  pause          | false            | false
  no_signal      | false            | false
  signal         | false            | false
  slow_line      | false            | false
}

// No changes here cancel out. A clock that's set forward, and set back as far while the device
// sleeps, looks to any page just like two sleeps.
pub fn befall(tab: BrowserTab, mishap: Mishap) {
  match mishap {
    :set_back => set_device_clock(-2h)
    :set_forward => set_device_clock(50m)
    :nudged => set_device_clock(4m)
    :sleep => sleep_for(3h)
    :pause => wait(20s)
    :no_signal => tab.set_network(:offline)
    :signal => tab.set_network(:ok)
    :slow_line => tab.set_network(:lost_reply(4), only: "/_calls/", optional: true)
  }
}
