// The small marks that say the same thing on every screen. None of them relies on color alone.
import icons { Drawing, Icon }
import ../../share/terms { Condition, PlaceKind, Status }
import ../../src/board { Summary }
import ./last_known { LastKnown }
import ./wording { time_of_day }

pub table status_icon(status: Status) -> Drawing {
  :disputed      => icons.split
  :single_source => icons.user
  :confirmed     => icons.check_check
  :stale         => icons.history
  :unwitnessed   => icons.eye_off
}

pub view KindIcon(kind: PlaceKind) {
  match kind {
    :bridge => <ArchOverWater/>
    :road => <Icon name={icons.route}/>
    :ford => <Icon name={icons.waves}/>
    :underpass => <Icon name={icons.train_front_tunnel}/>
    :path => <Icon name={icons.footprints}/>
    :other => <Icon name={icons.map_pin}/>
  }
}

// At this size, the posts and cables of icons.bridge look like a fence too.
view ArchOverWater() {
  <svg
    viewBox="0 0 24 24"
    fill="none"
    stroke="currentColor"
    stroke-width="1.75"
    stroke-linecap="round"
    stroke-linejoin="round"
    aria-hidden="true"
  >
    <path d="M1 7q11-5 22 0v9h-4a7 7 0 0 0-14 0H1z"/>
    <path d="M2 21q2.5-2 5 0t5 0t5 0t5 0"/>
  </svg>
}

pub view StatusBadge(status: Status) {
  <span class="badge trust trust-{status.name}">
    <Icon name={status_icon(status)}/>{status.label}
  </span>
}

pub view ConditionMark(condition: Condition) {
  <span class="condition {condition.name}">
    <Icon name={if condition is :passable { icons.circle_check } else { icons.octagon_x }}/>
    {condition.label}
  </span>
}

// Answers "Can I get through?" It only says "Passable" if every current witness does.
pub view Answer(summary: Summary) {
  match (summary.status, summary.last_seen_as) {
    (_, none) => <span class="condition unknown"><Icon name={icons.circle_dashed}/>"Unknown"</span>
    (:disputed, _) => <span class="condition unclear">
      <Icon name={icons.triangle_alert}/>"Unclear"
    </span>
    (:stale, some(condition)) => {
      <span class="condition unknown">
        <Icon name={icons.circle_dashed}/>"Was {condition.label.lower_ascii()}"
      </span>
    }
    (_, some(condition)) => <ConditionMark condition={condition}/>
  }
}

// Goes under the answer, and says which way the water has gone. `as_of` is the time of the summary.
pub view Trend(summary: Summary, as_of: Moment) {
  last = summary.last_seen_as else return
  words = if summary.status is :disputed {
    "Last seen {last.label.lower_ascii()}"
  } else {
    at = summary.opposite_seen_at else return
    "Was {last.opposite().label.lower_ascii()} at {time_of_day(at, as_of)}"
  }

  <div class="trend"><small class="muted">{words}</small><LastKnown/></div>
}

pub view LeadLine(lead: Str) {
  <span class="lead muted"><Icon name={icons.lock}/>"Private lead: {lead}"</span>
}

const max_dots = 12

// A solid dot for each current witness, and a hollow one for each other report.
pub view Evidence(summary: Summary) {
  live witnesses = summary.saw_blocked + summary.saw_passable

  <div class="evidence">
    <div class="dots" aria-hidden="true">
      <Dots count={summary.saw_blocked} tone="blocked"/>
      <Dots count={summary.saw_passable} tone="passable"/>
      <Dots count={summary.report_count - @witnesses} tone="echo"/>
    </div>
    <small class="muted">
      "{@witnesses.with_noun("current witness", "current witnesses")}, "
      if summary.overtaken_count > 0 { "{summary.overtaken_count.with_commas()} overtaken, " }
      "{summary.report_count.with_noun("report", "reports")}"
    </small>
    if summary.overtaken_count > 0 { <LastKnown/> }
  </div>
}

view Dots(count: Int, tone: Literal) {
  for i in 0..min(count, max_dots) key i { <i class="dot {tone}"></i> }
  if count > max_dots { <small>"+{count - max_dots}"</small> }
}
