// The dialogs of a place's screen. They're drawn by a layout around it, so that one stays open when
// someone else's change moves a report's row. It also stays when a screen that Back brought up with
// no signal starts over, as that does once its fresh answer comes.
import ../../src/trail { Entry, Trail }
import ./layout { Shell }
import ./linking { LinkDialog }
import ./report_forms { HeardDialog, SightingDialog }
import ./retract_dialog { RetractDialog }

// What the person has asked to do.
pub type Intent = post_sighting | post_heard(source: Int?) | retract(Entry) | link(Entry)

var open: (Trail, Intent)? = none

pub fn begin(shown: Trail, intent: Intent) { @open = (shown, intent) }

// Gives an open dialog the screen's latest answer.
pub fn follow(shown: Trail) {
  if @open is some((_, intent)) { begin(shown, intent) }
}

pub view WithDialogs(id: Text, children: view()) at "/board/{id}" in Shell {
  task close_on_leaving {
    on_exit(() => { @open = none })
    await until false
  }

  children()
  if @open is some((shown, intent)) and shown.place.id == id {
    <TrailDialog shown={shown} intent={intent} on.close={@open = none}/>
  }
}

view TrailDialog(shown: Trail, intent: Intent, on.close) {
  match intent {
    :post_sighting => <SightingDialog place={shown.place} on.close={on.close()}/>
    :post_heard(source) => {
      <HeardDialog
        place={shown.place}
        tellers={entries(shown).filter(entry => not entry.is_mine)}
        source={source}
        on.close={on.close()}
      />
    }
    :link(entry) => <LinkDialog
      place_id={shown.place.id}
      entry={entry}
      others={entries(shown)}
      on.close={on.close()}
    />
    :retract(entry) => <RetractDialog
      place_id={shown.place.id}
      entry={entry}
      on.close={on.close()}
    />
  }
}

fn entries(shown: Trail) -> List<Entry> {
  shown.stories.flat_map(story => [story.origin] + story.relays)
}
