// The dialogs of a place's screen. They're drawn by the screen and not by a report's row, so that
// one stays open when someone else's change moves that row.
import ../../src/trail { Entry, Trail }
import ./linking { LinkDialog }
import ./report_forms { HeardDialog, SightingDialog }
import ./retract_dialog { RetractDialog }

// What the person has asked to do.
pub type Intent = post_sighting | post_heard(source: Int?) | retract(Entry) | link(Entry)

pub view TrailDialog(shown: Trail, intent: Intent, on.close) {
  match intent {
    :post_sighting => <SightingDialog place={shown.place} on.close={on.close()}/>
    :post_heard(source) => {
      <HeardDialog
        place={shown.place}
        tellers={entries(shown).filter(entry => not entry.is_mine)}
        source={source}
        on.close={on.close()}
      />
    }
    :link(entry) => <LinkDialog
      place_id={shown.place.id}
      entry={entry}
      others={entries(shown)}
      on.close={on.close()}
    />
    :retract(entry) => <RetractDialog
      place_id={shown.place.id}
      entry={entry}
      on.close={on.close()}
    />
  }
}

fn entries(shown: Trail) -> List<Entry> {
  shown.stories.flat_map(story => [story.origin] + story.relays)
}
