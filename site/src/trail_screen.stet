// One place: what's known about it, and who told whom.
import icons { Icon }
import locale
import ../../share/terms { Condition }
import ../../src/trail { Trail }
import ./last_known { LastKnown, Watch }
import ./linking { LinkHistory }
import ./marks { Answer, Evidence, StatusBadge, Trend }
import ./story_card { StoryCard }
import ./timeline { Timeline }
import ./trail_dialogs { WithDialogs }

view TrailScreen(id: Text) at "/board/{id}" in WithDialogs {
  live shown = await Server.trail.of_place(id)
  live details = @shown.place.details

  task update_dialog {
    restart on @shown

    trail_dialogs.follow(@shown)
  }

  <title>{@details.name}</title>
  <Watch watched={:place} as_of={@shown.as_of}/>
  <a class="back" href="/"><Icon name={icons.arrow_left}/>"All places"</a>
  <header>
    <hgroup>
      <h1>{@details.name}</h1>
      <p>
        {@details.kind.label}
        if not @details.area.is_blank() { " · {@details.area}" }
      </p>
    </hgroup>
    if not @shown.place.is_archived {
      <div class="row posting">
        <button class="primary" on.click={trail_dialogs.begin(@shown, :post_sighting)}>
          <Icon name={icons.eye}/>"I saw it"
        </button>
        <button on.click={trail_dialogs.begin(@shown, :post_heard(none))}>
          <Icon name={icons.ear}/>"I heard about it"
        </button>
      </div>
    }
  </header>
  if @shown.place.is_archived {
    <p class="alert warning">"This place is archived, so it takes no new reports."</p>
  }
  <div class="trail" class.out-of-touch={last_known.is_out_of_touch}>
    <aside class="stack">
      <VerdictCard shown={@shown}/>
      if not @shown.stories.is_empty() { <Timeline shown={@shown}/> }
    </aside>
    <div class="stack">
      <h2>"Who told whom"</h2>
      if @shown.stories.is_empty() {
        <p class="empty">"Nobody has reported on this place yet."</p>
      }
      for story in @shown.stories key story.origin.number {
        <StoryCard shown={@shown} story={story} on.intend={trail_dialogs.begin(@shown, value)}/>
      }
      if not @shown.links.is_empty() { <LinkHistory records={@shown.links}/> }
    </div>
  </div>
}

view VerdictCard(shown: Trail) {
  <section class="card verdict trust-{shown.summary.status.name}" aria-label="What's known">
    <div class="row"><StatusBadge status={shown.summary.status}/><LastKnown/></div>
    <div class="row"><p class="headline"><Answer summary={shown.summary}/></p><LastKnown/></div>
    <p class="reasoning">{reasoning(shown)}</p>
    <Trend summary={shown.summary} as_of={shown.as_of}/>
    <Evidence summary={shown.summary}/>
    <small class="muted">
      "A sighting here counts for {shown.place.details.fresh_hours.with_noun("hour", "hours")} from when it was seen."
    </small>
  </section>
}

fn reasoning(shown: Trail) -> Text {
  (blocked, passable) = (witnesses(shown, :blocked), witnesses(shown, :passable))
  everyone = locale.list(blocked + passable)
  match shown.summary.status {
    :confirmed => "{everyone} each saw this for themselves."
    :single_source => "This rests on {everyone} alone. It takes a second witness to confirm it."
    :disputed => "{locale.list(passable)} found it passable, but {locale.list(blocked)} didn't."
    :stale => "Nobody has seen it lately. Someone needs to go and look."
    :unwitnessed => "No firsthand account stands. Someone needs to go and look."
  }
}

fn witnesses(shown: Trail, condition: Condition) -> List<Text> {
  shown.stories
    .filter(story => story.standing is :current and story.origin.condition == condition)
    .map(story => story.origin.author)
}
