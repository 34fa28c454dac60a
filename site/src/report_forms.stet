// The forms for posting what you saw, and what you were told.
import calls { CallError }
import locale
import widgets/dialog { AlertDialog }
import widgets/toasts
import ../../share/over_quota
import ../../share/terms { Condition }
import ../../src/places { ListedPlace }
import ../../src/reports
import ../../src/rows { Note }
import ../../src/trail { Entry }
import ./layout { Field, FormButtons }
import ./marks { ConditionMark }
import ./server_clock { Reading }

table Shortcut | label: Str   | ago: Duration {
  now          | "Just now"   | 0s
  quarter_hour | "15 min ago" | 15m
  half_hour    | "30 min ago" | 30m
  hour         | "1 hour ago" | 1h
}

// This sends a time and not "now", so that a report which is held up on its way gets no newer.
pub view SightingDialog(place: ListedPlace, on.close) {
  var pressed = server_clock.latest_reading
  var ago = 0s
  var press_count = 0
  live suggested = @pressed.likely_time().round_down(1m) - @ago

  task suggest_now { @pressed = server_clock.take_reading() }

  // When the clocks go back, the field's text fits two moments, and is read as the earlier. So if
  // it still shows what was suggested, that's what is sent.
  fn post(condition: Condition, seen_at: Moment, note: Note) {
    is_typed = field_text(seen_at) != field_text(@suggested)
    meant = if is_typed { await typed_time(seen_at) } else { await button_time(@pressed, @ago) }
    number = await Server.reports.post_sighting(place.id, condition, meant, note) catch refusal {
      fail in_local_time(refusal)
    }

    toasts.show("Your sighting is posted as #{number}.", kind: :success)
    await on.close()
  }

  <AlertDialog aria-label="Post a sighting" on.close={on.close()}>
    // allow(unchecked-edit): It only suggests the time, and replaces nothing.
    <form on.submit={await post(form)}>
      <hgroup>
        <h2>"What did you see at {place.details.name}?"</h2>
        <p>"This is only for what you saw with your own eyes."</p>
      </hgroup>
      <ConditionChoice legend="It was"/>
      if server_clock.is_device_wrong {
        <div class="alert warning wrong-clock" role="alert">
          <span>
            <strong>"Your device's clock is wrong."</strong>
            " Use the buttons to say when you saw it. They go by the server's clock."
          </span>
        </div>
      }

      // Each press draws the field afresh, which replaces anything that was typed in it.
      <Field
        key={@press_count}
        label="When you saw it"
        name="seen_at"
        type="datetime-local"
        value={field_text(@suggested)}
        required
      />
      <div class="row shortcuts">
        for shortcut in Shortcut.all {
          <button
            type="button"
            class="small"
            on.click={
              (@pressed, @ago) = (server_clock.take_reading(), shortcut.ago)
              @press_count += 1
            }
          >
            {shortcut.label}
          </button>
        }
      </div>
      <NoteField placeholder="How deep, how fast, and what could get through"/>
      <FormButtons accept="Post" on.cancel={on.close()}/>
    </form>
  </AlertDialog>
}

// Nobody can know which clock a typed time came from, so the two have to agree.
fn typed_time(typed: Moment) -> Moment {
  await server_clock.hear_since(server_clock.take_reading())
  if server_clock.is_device_wrong {
    fail calls.invalid(
      "A typed time can't be used while your device's clock is wrong. Press a button below.",
      field: "seen_at",
    )
  }

  typed
}

fn button_time(pressed: Reading, ago: Duration) -> Moment {
  await server_clock.hear_since(pressed)
  at = pressed.time() else fail calls.invalid(
    "Your device's clock has changed. Choose the time again.",
    field: "seen_at",
  )

  at.round_down(1m) - ago
}

// Writes a time as a datetime-local field holds it, which is in the device's zone.
fn field_text(at: Moment) -> Text {
  offset = locale.utc_offset(at) else return ""
  "{at + offset}".first_bytes("2027-03-01T09:00".size)
}

// `tellers` are the reports that this person could have been told, and `source` is the one to start
// with.
pub view HeardDialog(place: ListedPlace, tellers: List<Entry>, source: Int?, on.close) {
  var chosen: Int? = source

  fn post(condition: Condition?, note: Note, lead: Note?) {
    if @chosen is some(number) {
      await retell(place.id, number, note)
    } else {
      said = condition else panic("the form requires it")
      number = await Server.reports.post_hearsay(place.id, said, note, lead else "") catch refusal {
        fail in_local_time(refusal)
      }

      toasts.show("That's posted as #{number}, for a coordinator to trace.", kind: :success)
    }

    await on.close()
  }

  // The fields that only hearsay needs are hidden and not removed, so that they keep their entries.
  <AlertDialog aria-label="Post what you heard" on.close={on.close()}>
    // allow(unchecked-edit): It only suggests the teller, and replaces nothing.
    <form on.submit={await post(form)}>
      <hgroup>
        <h2>"What did you hear about {place.details.name}?"</h2>
        <p>"This shows how the news has spread. It doesn't add a witness."</p>
      </hgroup>
      <label>
        "Who told you?"
        <select value={edit @chosen}>
          <option value="">"Someone who hasn't posted here"</option>
          for teller in tellers {
            <option value="{teller.number}">
              "{teller.author}: {teller.condition.label} (#{teller.number})"
              if teller.mark is not none { ", taken back" }
            </option>
          }
        </select>
      </label>
      <div hidden={@chosen is not none}>
        <ConditionChoice legend="They said it was" disabled={@chosen is not none}/>
      </div>
      <NoteField
        placeholder={if @chosen is none { "What they said" } else { "Where or how they told you" }}
      />
      <div hidden={@chosen is not none}>
        <Field
          label="How can we reach them? (optional)"
          hint="Only you and the coordinators will see this."
          name="lead"
          disabled={@chosen is not none}
          autocomplete="off"
          data-never-store=""
        />
      </div>
      <FormButtons accept="Post" on.cancel={on.close()}/>
    </form>
  </AlertDialog>
}

fn retell(place_id: Text, source: Int, note: Note) {
  posted = await Server.reports.retell(place_id, source, note) catch refusal {
    fail in_local_time(refusal)
  }

  if posted.rests_on_retraction and not posted.has_witness {
    toasts.show(
      "What you were told has been taken back. Don't pass it on.",
      kind: :warning,
      duration: 0s,
    )
  } else {
    toasts.show("Your retelling is posted as #{posted.number}.", kind: :success)
  }
}

// This rounds up, so that nobody comes back too soon.
fn in_local_time(refusal: CallError) -> CallError {
  room_at = over_quota.room_at(refusal) else return refusal
  over_quota.refusal(room_at, locale.date_time(room_at.round_down(1s).round_up(1m)))
}

// Neither is chosen at first, so that nobody posts one by accident.
view ConditionChoice(legend: Str, ...fieldset) {
  <fieldset name="condition" class="choices" ...>
    <legend>{legend}</legend>
    for condition in Condition.all {
      <label class="choice {condition.name}">
        <input type="radio" name="condition" value={condition.name} required/>
        <ConditionMark condition={condition}/>
      </label>
    }
  </fieldset>
}

view NoteField(placeholder: Str) {
  <div>
    <label>
      "Details (optional)" <textarea name="note" rows="2" placeholder={placeholder}></textarea>
    </label>
  </div>
}
