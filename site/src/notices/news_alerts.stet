// The two notices that have news of a place to pass on: that the water has changed since a worker's
// report, and that a reopening which they passed on is undone.
import locale
import ../../../src/board { Summary }
import ../../../src/change_notices { ChangeNotice }
import ../../../src/reopenings { UndoneNotice }
import ../last_known { LastKnown }
import ../marks { Answer, StatusBadge }
import ./frame { Frame, LastLine }

const fold_from = 3

pub view ChangeAlerts(notices: List<ChangeNotice>) {
  if notices.size >= fold_from {
    <FoldedChanges notices={notices}/>
  } else {
    <EachChange notices={notices}/>
  }
}

// The button stays put when it's opened, so that a second tap can't land on "I've told them".
view FoldedChanges(notices: List<ChangeNotice>) {
  var is_open = false

  <Frame
    kind="folded-changes"
    tone={:news}
    title="The water may have changed at {notices.size} places."
  >
    <LastKnown/>
    for notice in notices key notice.place.id {
      seen_as = notice.summary.last_seen_as else continue
      <span>"{notice.place.details.name} was last seen {seen_as.label.lower_ascii()}."</span>
    }
    view button() {
      <button aria-expanded={@is_open} on.click={@is_open = not @is_open}>
        if @is_open { "Fold the notices" } else { "Show each notice" }
      </button>
    }
  </Frame>
  if @is_open { <EachChange notices={notices}/> }
}

view EachChange(notices: List<ChangeNotice>) {
  for notice in notices key (notice.place.id, notice.reported) { <ChangeAlert notice={notice}/> }
}

view ChangeAlert(notice: ChangeNotice) {
  name = notice.place.details.name

  <NewsAlert
    kind="change-notice"
    title="The water may have changed at {name}."
    place_id={notice.place.id}
    summary={notice.summary}
    told_label="I've told them about the change at {name}"
    on.told={await Server.change_notices.confirm_told(notice.place.id, notice.numbers)}
  >
    "You reported that it was {notice.reported.label.lower_ascii()}. "
    {last_seen(notice.summary, notice.last_witness)}
  </NewsAlert>
}

pub view UndoneAlert(notice: UndoneNotice) {
  name = notice.place.details.name

  <NewsAlert
    kind="undone-notice"
    title="The reopening of {name} that you passed on no longer holds."
    place_id={notice.place.id}
    summary={notice.summary}
    told_label="I've told them that the reopening of {name} no longer holds"
    on.told={await Server.reopenings.confirm_told(notice.place.id, notice.numbers)}
  >
    {last_seen(notice.summary, notice.last_witness)}
  </NewsAlert>
}

// The status has its condition beside it, so that "Confirmed" isn't read as being of their report.
view NewsAlert(
  kind: Literal,
  title: Str,
  place_id: Text,
  summary: Summary,
  told_label: Str,
  children: view(),
  on.told,
) {
  <Frame kind={kind} tone={:news} title={title}>
    <span>children()</span>
    <div class="status-now">
      if last_known.is_out_of_touch { <LastKnown/> } else { <span>"Now:"</span> }
      <StatusBadge status={summary.status}/>
      <Answer summary={summary}/>
    </div>
    <LastLine words="Please tell the people you told." place_id={place_id}/>
    view button() {
      <button aria-label={told_label} on.click={await on.told()}>"I've told them"</button>
    }
  </Frame>
}

fn last_seen(summary: Summary, witness: Text?) -> Text {
  (some(seen_as), some(at), some(name)) = (summary.last_seen_as, summary.last_seen_at, witness)
    else return "No firsthand account of it stands."

  "It was last seen {seen_as.label.lower_ascii()}, by {name} on {locale.date_time(at)}."
}
