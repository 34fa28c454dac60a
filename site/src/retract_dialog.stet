// Asks before someone takes back their report, since that can't be undone.
import widgets/dialog { AlertDialog }
import ../../src/retractions
import ../../src/trail { Entry }
import ./layout { Field, FormButtons }

// Only a sighting is retracted. Someone who passed it on can withdraw just their own telling.
pub fn verb_for(entry: Entry) -> Str {
  if entry.basis is :saw(_) { "Retract" } else { "Withdraw" }
}

pub view RetractDialog(place_id: Text, entry: Entry, on.close) {
  <AlertDialog aria-label="Take back a report" on.close={on.close()}>
    <form
      on.submit={
        await Server.retractions.retract(place_id, entry.number, form)
        on.close()
      }
    >
      <hgroup>
        <h2>"{verb_for(entry)} your report #{entry.number}?"</h2>
        <p>
          "It will be marked for all to see, and so will every report that rests on it. You can't undo this."
        </p>
      </hgroup>
      if entry.basis is :saw(_) {
        <p class="alert">
          "If you were right at the time and things have changed, post a new sighting instead."
        </p>
      }
      <Field label="What was wrong? (optional)" name="reason" autocomplete="off"/>
      <FormButtons accept="{verb_for(entry)} it" is_destructive={true} on.cancel={on.close()}/>
    </form>
  </AlertDialog>
}
