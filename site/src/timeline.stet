// Draws each story along a line of time. Its retellings may be recent, but it only counts while its
// sighting is in the shaded band.
import locale
import ../../src/trail { Story, Trail }
import ./last_known

const max_lanes = 8

// The band is the last three quarters of the line, which leaves room for what has just gone stale.
const band_start = 25

data Scale { now: Moment, fresh_for: Duration }

// Anything that's too old for the line is drawn at its start.
fn Scale.percent(self, at: Moment) -> Int {
  (100 - (@now - at) * (100 - band_start) / @fresh_for).clamp(0, 100)
}

pub view Timeline(shown: Trail) {
  live hours = shown.place.details.fresh_hours
  live scale = Scale { now: shown.as_of, fresh_for: 1h * @hours }

  <figure class="card timeline">
    <figcaption>"When it was seen, and when it was repeated"</figcaption>
    <div class="lanes">
      for story in shown.stories[..min(shown.stories.size, max_lanes)] key story.origin.number {
        <Lane story={story} scale={@scale}/>
      }
      <small class="axis muted" style.margin-left="{band_start}%">
        if last_known.is_out_of_touch {
          <span>"{@hours}h before"</span><span>"Last known"</span>
        } else {
          <span>"{@hours}h ago"</span><span>"Now"</span>
        }
      </small>
    </div>
    <small class="legend muted">
      <span><i class="dot unknown"></i>"Seen"</span>
      <span><i class="dot echo"></i>"Repeated"</span>
      <span><i class="swatch"></i>"Recent enough"</span>
    </small>
    if shown.stories.size > max_lanes {
      <small class="muted">
        "These are the first {max_lanes} of {shown.stories.size} accounts."
      </small>
    }
  </figure>
}

view Lane(story: Story, scale: Scale) {
  live origin = story.origin
  live began_at = if @origin.basis is :saw(at) { at } else { @origin.posted_at }
  live start = scale.percent(@began_at)
  live repeats = story.relays.map(relay => scale.percent(relay.posted_at))

  <small
    class="name"
    class.dimmed={story.standing is :overtaken}
    class.void={story.standing is :retracted | :superseded}
  >
    "#{@origin.number} {@origin.author}"
  </small>
  <div
    class="lane {if story.standing is :current { @origin.condition.name } else { "unknown" }}"
    class.dimmed={story.standing is :overtaken}
    role="img"
    aria-label="From {locale.date_time(@began_at)}, with {@repeats.size.with_noun("retelling", "retellings")}"
  >
    <span class="band" style.left="{band_start}%"></span>
    for i, at in @repeats key i {
      <span
        class="thread"
        style.left="{min(@start, at)}%"
        style.width="{(at - @start).abs()}%"
      ></span>
      <i class="dot echo" style.left="{at}%"></i>
    }
    <i class="dot" class.echo={@origin.basis is :heard} style.left="{@start}%"></i>
  </div>
}
