// One story: the report that it began with, and each telling of it.
import avatar { Avatar }
import icons { Icon }
import locale
import ../../src/links { LinkRecord }
import ../../src/trail { Entry, Story, Trail }
import ./last_known { LastKnown }
import ./linking { UnlinkButton }
import ./marks { ConditionMark, LeadLine }
import ./rails { Rail }
import ./retract_dialog
import ./server_clock { Age }
import ./trail_dialogs { Intent }
import ./wording { how_they_know, mark_text }

pub view StoryCard(shown: Trail, story: Story, on.intend: Intent) {
  live entries: List<Entry> = [story.origin] + story.relays
  live lines = rails.for_outline(@entries.map(entry => entry.depth))

  <article class="story {story.standing.name} {story.origin.condition.name}">
    <header>
      <ConditionMark condition={story.origin.condition}/>
      <LastKnown/>
      if story.origin.basis is :saw(at) {
        <span class="seen">"seen " <Age at={at}/></span>
      }
      <span
        class="badge standing"
        class.primary={story.standing is :current and not last_known.is_out_of_touch}
      >
        {story.standing.label}
      </span>
      if story.standing is :overtaken {
        <p class="overtakers">
          <span>
            "{locale.list(story.overtaken_by)} each saw it "
            "{story.origin.condition.opposite().label.lower_ascii()} later."
          </span>
          <LastKnown/>
        </p>
      }
    </header>
    <ol>
      for i, entry in @entries {
        <li
          id="report-{entry.number}"
          class.has-listeners={(@lines.get(i + 1)?.size else 0) > @lines[i].size}
        >
          <Rails line={@lines[i]}/>
          <div class="face"><Avatar name={entry.author}/></div>
          <Telling shown={shown} entry={entry} on.intend={on.intend(value)}/>
        </li>
      }
    </ol>
  </article>
}

view Rails(line: [Rail]) {
  for level, rail in line key level { <span class="rail {rail.name}"></span> }
}

view Telling(shown: Trail, entry: Entry, on.intend: Intent) {
  live link = current_link(shown, entry)

  <div class="telling">
    <Words entry={entry} link={@link}/>
    <div class="buttons">
      if shown.may_link and @link is some(link) {
        <UnlinkButton place_id={shown.place.id} link={link}/>
      } else if shown.may_link and entry.teller is none {
        <button
          class="ghost small"
          aria-label="Link to source: #{entry.number}"
          on.click={on.intend(:link(entry))}
        >
          <Icon name={icons.link}/>"Link to source"
        </button>
      }
      <WorkerButtons shown={shown} entry={entry} on.intend={on.intend(value)}/>
    </div>
  </div>
}

fn current_link(shown: Trail, entry: Entry) -> LinkRecord? {
  latest = try shown.links.last_where(record => record.number == entry.number)
  if latest.source is none { none } else { latest }
}

view Words(entry: Entry, link: LinkRecord?) {
  <div class="words" class.marked={entry.mark is not none}>
    <p class="who"><strong>{entry.author}</strong> " {how_they_know(entry.basis, entry.teller)}"</p>
    if not entry.note.is_blank() { <p class="note">"“{entry.note}”"</p> }
    if entry.lead is some(lead) { <LeadLine lead={lead}/> }
    if link is some(record) {
      <p class="traced"><Icon name={icons.link}/>{linking.describe(record)}</p>
    }
    if entry.mark is some(mark) {
      <p class="mark"><Icon name={icons.undo_2}/>{mark_text(entry.number, mark)}</p>
    }
    <small class="muted posted">
      "#{entry.number} · posted " <Age at={entry.posted_at}/>
    </small>
  </div>
}

view WorkerButtons(shown: Trail, entry: Entry, on.intend: Intent) {
  if not entry.is_mine and entry.mark is none and not shown.place.is_archived {
    <button
      class="small"
      aria-label="They told me: #{entry.number}"
      on.click={on.intend(:post_heard(entry.number))}
    >
      "They told me"
    </button>
  }
  if entry.is_mine and entry.mark?.number != entry.number {
    verb = retract_dialog.verb_for(entry)
    <button class="small" aria-label="{verb} #{entry.number}" on.click={on.intend(:retract(entry))}>
      <Icon name={icons.undo_2}/>{verb}
    </button>
  }
}
