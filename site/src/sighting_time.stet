// When a sighting was, which is chosen with a button or typed.
import calls
import locale
import ./layout { Field }
import ./server_clock { Reading }

table Shortcut | label: Str   | ago: Duration {
  now          | "Just now"   | 0s
  quarter_hour | "15 min ago" | 15m
  half_hour    | "30 min ago" | 30m
  hour         | "1 hour ago" | 1h
}

// The last press of a time button. Opening the form counts as "Just now".
pub data Press { reading: Reading, ago: Duration = 0s }

// Returns the time that it stands for, given the server's time at the press.
fn Press.meant(self, pressed_at: Moment) -> Moment { pressed_at.round_down(1m) - @ago }

fn Press.suggestion(self) -> Text { field_text(@meant(@reading.time_to_show())) }

pub view SeenAtField(edit press: Press) {
  var press_count = 0

  task suggest_now { @press.reading = server_clock.take_reading() }

  if server_clock.is_device_wrong {
    <div class="alert warning wrong-clock" role="alert">
      <span>
        <strong>"Your device's clock is wrong."</strong>
        " Use the buttons to say when you saw it. They go by the server's clock."
      </span>
    </div>
  }

  // Each press draws the field afresh, which replaces anything that was typed in it.
  <Field
    key={@press_count}
    label="When you saw it"
    name="seen_at"
    type="datetime-local"
    value={@press.suggestion()}
    required
  />
  <div class="row shortcuts">
    for shortcut in Shortcut.all {
      <button
        type="button"
        class="small"
        on.click={
          @press = Press { reading: server_clock.take_reading(), ago: shortcut.ago }
          @press_count += 1
        }
      >
        {shortcut.label}
      </button>
    }
  </div>
}

// When the clocks go back, the field's text fits two moments, and is read as the earlier. So if it
// still shows what was suggested, the press is what counts.
pub fn to_post(press: Press, in_field: Moment) -> Moment {
  if field_text(in_field) != press.suggestion() { return await typed_time(in_field) }
  pressed_at = await press.reading.time_to_post() else fail calls.invalid(
    "Your device's clock has changed. Choose the time again.",
    field: "seen_at",
  )

  press.meant(pressed_at)
}

// Nobody can know which clock a typed time came from, so the two have to agree.
fn typed_time(typed: Moment) -> Moment {
  await server_clock.wait_for_fix(server_clock.take_reading())
  if server_clock.is_device_wrong {
    fail calls.invalid(
      "A typed time can't be used while your device's clock is wrong. Press a button below.",
      field: "seen_at",
    )
  }

  typed
}

// Writes a time as a datetime-local field holds it, which is in the device's zone.
fn field_text(at: Moment) -> Text {
  offset = locale.utc_offset(at) else return ""
  "{at + offset}".first_bytes("2027-03-01T09:00".size)
}
