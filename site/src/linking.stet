// Making, undoing and showing the links between reports.
import calls
import icons { Icon }
import widgets/dialog { AlertDialog }
import ../../src/links { LinkRecord }
import ../../src/trail { Entry }
import ./layout { Field, FormButtons }
import ./server_clock { Age }
import ./wording { how_they_know, with_reason }

pub view LinkDialog(place_id: Text, entry: Entry, others: List<Entry>, on.close) {
  live possible = Server.links.possible_sources(place_id, entry.number)

  <AlertDialog aria-label="Link a report to its source" on.close={on.close()}>
    <div class="stack">
      <hgroup>
        <h2>"Where did {entry.author}'s report #{entry.number} come from?"</h2>
        <p>
          "It will count as a retelling of the report that you choose. You can unlink it later."
        </p>
      </hgroup>
      if @possible is some(numbers) and not numbers.is_empty() {
        <LinkForm
          place_id={place_id}
          number={entry.number}
          sources={others.filter(other => numbers.has(other.number))}
          on.close={on.close()}
        />
      } else {
        <p class="empty">
          if @possible is none {
            "Looking for possible sources…"
          } else {
            "No other report could be its source. That has to say the same, and can't have been seen after this one was posted."
          }
        </p>
        <button on.click={on.close()}>"Close"</button>
      }
    </div>
  </AlertDialog>
}

view LinkForm(place_id: Text, number: Int, sources: List<Entry>, on.close) {
  <form
    on.submit={
      await Server.links.link(place_id, number, form)
      on.close()
    }
  >
    <fieldset name="source" class="sources">
      <legend>"Its source"</legend>
      for source in sources {
        <label class="choice">
          <input type="radio" name="source" value="{source.number}" required/>
          <span>
            <span class="source">
              "#{source.number} "
              <strong>{source.author}</strong>
              " {how_they_know(source.basis, source.teller)}"
            </span>
            <small class="muted">{source.note}</small>
            if source.mark is not none {
              <small class="warning">"This has been taken back."</small>
            }
          </span>
        </label>
      }
    </fieldset>
    <Field
      label="How do you know? (optional)"
      hint="The whole team can read this."
      name="reason"
      autocomplete="off"
    />
    <FormButtons accept="Link them" on.cancel={on.close()}/>
  </form>
}

pub view UnlinkButton(place_id: Text, link: LinkRecord) {
  live decision = calls.deciding_on(link)

  <button
    class="ghost small"
    aria-label="Unlink #{link.number}"
    on.click={
      detail = "It will stand on its own again. If it's a sighting, that may add a witness."
      if await dialog.confirm(
        "Unlink report #{link.number}?",
        detail: detail,
        accept: "Unlink it",
      ) {
        await Server.links.unlink(place_id, @decision.seen)
      }
    }
  >
    <Icon name={icons.unlink}/>"Unlink"
  </button>
}

pub view LinkHistory(records: List<LinkRecord>) {
  <h2>"Record of links"</h2>
  <ul class="list link-history">
    for i, record in records key i {
      <li>
        <div>
          <span>{describe(record)}</span>
          <small><Age at={record.at}/></small>
        </div>
      </li>
    }
  </ul>
}

pub fn describe(record: LinkRecord) -> Text {
  source = record.source else return "{record.coordinator} unlinked #{record.number}"
  with_reason("{record.coordinator} traced #{record.number} to #{source}", record.reason)
}
