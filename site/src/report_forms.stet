// The forms for posting what you saw, and what you were told.
import calls { CallError }
import locale
import widgets/dialog { AlertDialog }
import widgets/toasts
import ../../share/over_quota
import ../../share/terms { Condition }
import ../../src/places { ListedPlace }
import ../../src/reports
import ../../src/rows { Note }
import ../../src/trail { Entry }
import ./layout { Field, FormButtons }
import ./marks { ConditionMark }
import ./server_clock
import ./sighting_time { Press, SeenAtField }

// This sends a time and not "now", so that a report which is held up on its way gets no newer.
pub view SightingDialog(place: ListedPlace, on.close) {
  var press = Press { reading: server_clock.latest_reading }

  fn post(condition: Condition, seen_at: Moment, note: Note) {
    meant = await sighting_time.to_post(@press, seen_at)
    number = await send(() => await Server.reports.post_sighting(place.id, condition, meant, note))
    toasts.show("Your sighting is posted as #{number}.", kind: :success)
    await on.close()
  }

  <AlertDialog aria-label="Post a sighting" on.close={on.close()}>
    <form on.submit={await post(form)}>
      <hgroup>
        <h2>"What did you see at {place.details.name}?"</h2>
        <p>"This is only for what you saw with your own eyes."</p>
      </hgroup>
      <ConditionChoice legend="It was"/>
      <SeenAtField press={edit @press}/>
      <NoteField placeholder="How deep, how fast, and what could get through"/>
      <FormButtons accept="Post" on.cancel={on.close()}/>
    </form>
  </AlertDialog>
}

// `tellers` are the reports that this person could have been told, and `source` is the one to start
// with.
pub view HeardDialog(place: ListedPlace, tellers: List<Entry>, source: Int?, on.close) {
  var chosen: Int? = source

  fn post(condition: Condition?, note: Note, lead: Note?) {
    if @chosen is some(number) {
      await retell(place.id, number, note)
    } else {
      said = condition else panic("the form requires it")
      number =
        await send(() => await Server.reports.post_hearsay(place.id, said, note, lead else ""))
      toasts.show("That's posted as #{number}, for a coordinator to trace.", kind: :success)
    }

    await on.close()
  }

  // The fields that only hearsay needs are hidden and not removed, so that they keep their entries.
  <AlertDialog aria-label="Post what you heard" on.close={on.close()}>
    // allow(unchecked-edit): It only suggests the teller, and replaces nothing.
    <form on.submit={await post(form)}>
      <hgroup>
        <h2>"What did you hear about {place.details.name}?"</h2>
        <p>"This shows how the news has spread. It doesn't add a witness."</p>
      </hgroup>
      <label>
        "Who told you?"
        <select value={edit @chosen}>
          <option value="">"Someone who hasn't posted here"</option>
          for teller in tellers {
            <option value="{teller.number}">
              "{teller.author}: {teller.condition.label} (#{teller.number})"
              if teller.mark is not none { ", taken back" }
            </option>
          }
        </select>
      </label>
      <div hidden={@chosen is not none}>
        <ConditionChoice legend="They said it was" disabled={@chosen is not none}/>
      </div>
      <NoteField
        placeholder={if @chosen is none { "What they said" } else { "Where or how they told you" }}
      />
      <div hidden={@chosen is not none}>
        <Field
          label="How can we reach them? (optional)"
          hint="Only you and the coordinators will see this."
          name="lead"
          disabled={@chosen is not none}
          autocomplete="off"
          data-never-store=""
        />
      </div>
      <FormButtons accept="Post" on.cancel={on.close()}/>
    </form>
  </AlertDialog>
}

fn retell(place_id: Text, source: Int, note: Note) {
  posted = await send(() => await Server.reports.retell(place_id, source, note))
  if posted.rests_on_retraction and not posted.has_witness {
    toasts.show(
      "What you were told has been taken back. Don't pass it on.",
      kind: :warning,
      duration: 0s,
    )
  } else {
    toasts.show("Your retelling is posted as #{posted.number}.", kind: :success)
  }
}

// Posts a report. If that's over the limit, the refusal is worded again in the device's time zone,
// and rounded up so that nobody comes back too soon.
fn send<T: Owned>(post: fn() -> T fails CallError) -> T {
  await post() catch refusal {
    room_at = over_quota.room_at(refusal) else fail refusal
    fail over_quota.refusal(room_at, locale.date_time(room_at.round_down(1s).round_up(1m)))
  }
}

// Neither is chosen at first, so that nobody posts one by accident.
view ConditionChoice(legend: Str, ...fieldset) {
  <fieldset name="condition" class="choices" ...>
    <legend>{legend}</legend>
    for condition in Condition.all {
      <label class="choice {condition.name}">
        <input type="radio" name="condition" value={condition.name} required/>
        <ConditionMark condition={condition}/>
      </label>
    }
  </fieldset>
}

view NoteField(placeholder: Str) {
  <div>
    <label>
      "Details (optional)" <textarea name="note" rows="2" placeholder={placeholder}></textarea>
    </label>
  </div>
}
