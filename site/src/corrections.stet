// Tells a worker, on every screen, that something they've passed on has been taken back, that
// their sighting has been linked, that the water has changed since their report, or that a
// reopening which they passed on no longer holds.
import locale
import ../../src/board { Summary }
import ../../src/change_notices { ChangeNotice }
import ../../src/link_notices { LinkNotice }
import ../../src/own_reports { CorrectionNotice, Witness }
import ../../src/reopenings { UndoneNotice }
import ./last_known { LastKnown }
import ./marks { Answer, StatusBadge }
import ./wording { as_sentence }

pub view CorrectionAlert(notice: CorrectionNotice) {
  if notice.witness is some(witness) {
    <WithdrawalNotice notice={notice} witness={witness}/>
  } else {
    <CorrectionRequest notice={notice}/>
  }
}

view CorrectionRequest(notice: CorrectionNotice) {
  <div class="alert warning correction" role="alert">
    <div>
      <strong>{what_was_passed_on(notice)}</strong>
      <span>{as_sentence("{notice.cause.author} has taken that back", notice.cause.reason)}</span>
      <span>
        "Please tell anyone who heard it from you. "
        <a href="/board/{notice.place_id}">"See what's known now"</a>
      </span>
    </div>
    <button
      aria-label="I've told them about {notice.place_name} #{notice.number}"
      on.click={
        await Server.own_reports.confirm_correction(
          notice.place_id, notice.number, notice.cause.number,
        )
      }
    >
      "I've told them"
    </button>
  </div>
}

view WithdrawalNotice(notice: CorrectionNotice, witness: Witness) {
  <div class="alert correction" role="alert">
    <div>
      <strong>{what_was_passed_on(notice)}</strong>
      <span>
        {as_sentence("Only {notice.cause.author}'s report was withdrawn", notice.cause.reason)}
      </span>
      <span>
        "{witness.name} saw it on {locale.date_time(witness.seen_at)}, and "
        if last_known.is_out_of_touch {
          "hadn't taken it back when this screen was last in touch. "
        } else {
          "hasn't taken it back. "
        }
        <a href="/board/{notice.place_id}">"See what's known now"</a>
      </span>
    </div>
    <button
      aria-label="Got it about {notice.place_name} #{notice.number}"
      on.click={
        await Server.own_reports.note_withdrawal(
          notice.place_id, notice.number, notice.cause.number,
        )
      }
    >
      "Got it"
    </button>
  </div>
}

fn what_was_passed_on(notice: CorrectionNotice) -> Text {
  "You passed on that {notice.place_name} was {notice.condition.label.lower_ascii()}."
}

pub view LinkAlert(notice: LinkNotice) {
  deed =
    "{notice.coordinator} linked your report #{notice.number} to a report by {notice.source_author}"

  <div class="alert warning link-notice" role="alert">
    <div>
      <strong>"Your sighting at {notice.place_name} no longer counts."</strong>
      <span>{as_sentence(deed, notice.reason)}</span>
      <span>
        "If you did see it yourself, post it again. "
        <a href="/board/{notice.place_id}">"Go to {notice.place_name}"</a>
      </span>
    </div>
    <button
      aria-label="Dismiss the link of {notice.place_name} #{notice.number}"
      on.click={await Server.link_notices.dismiss(notice.place_id, notice.line)}
    >
      "Dismiss"
    </button>
  </div>
}

const fold_from = 3

pub view ChangeAlerts(notices: List<ChangeNotice>) {
  if notices.size >= fold_from {
    <FoldedChanges notices={notices}/>
  } else {
    <EachChange notices={notices}/>
  }
}

// The button stays put when it's opened, so that a second tap can't land on "I've told them".
view FoldedChanges(notices: List<ChangeNotice>) {
  var is_open = false

  <div
    class="alert folded-changes"
    class.warning={not last_known.is_out_of_touch}
    class.out-of-touch={last_known.is_out_of_touch}
    role="alert"
  >
    <div>
      <strong>"The water may have changed at {notices.size} places."</strong>
      <LastKnown/>
      for notice in notices key notice.place.id {
        seen_as = notice.summary.last_seen_as else continue
        <span>"{notice.place.details.name} was last seen {seen_as.label.lower_ascii()}."</span>
      }
    </div>
    <button aria-expanded={@is_open} on.click={@is_open = not @is_open}>
      if @is_open { "Fold the notices" } else { "Show each notice" }
    </button>
  </div>
  if @is_open { <EachChange notices={notices}/> }
}

view EachChange(notices: List<ChangeNotice>) {
  for notice in notices key (notice.place.id, notice.reported) { <ChangeAlert notice={notice}/> }
}

view ChangeAlert(notice: ChangeNotice) {
  (name, is_last_known) = (notice.place.details.name, last_known.is_out_of_touch)

  <div
    class="alert change-notice"
    class.warning={not is_last_known}
    class.out-of-touch={is_last_known}
    role="alert"
  >
    <div>
      <strong>"The water may have changed at {name}."</strong>
      <span>
        "You reported that it was {notice.reported.label.lower_ascii()}. "
        {last_seen(notice.summary, notice.last_witness)}
      </span>
      <NewsToPassOn place_id={notice.place.id} summary={notice.summary}/>
    </div>
    <button
      aria-label="I've told them about the change at {name}"
      on.click={await Server.change_notices.confirm_told(notice.place.id, notice.numbers)}
    >
      "I've told them"
    </button>
  </div>
}

pub view UndoneAlert(notice: UndoneNotice) {
  (name, is_last_known) = (notice.place.details.name, last_known.is_out_of_touch)

  <div
    class="alert reopening-notice"
    class.warning={not is_last_known}
    class.out-of-touch={is_last_known}
    role="alert"
  >
    <div>
      <strong>"The reopening of {name} that you passed on no longer holds."</strong>
      <span>{last_seen(notice.summary, notice.last_witness)}</span>
      <NewsToPassOn place_id={notice.place.id} summary={notice.summary}/>
    </div>
    <button
      aria-label="I've told them that the reopening of {name} no longer holds"
      on.click={await Server.reopenings.confirm_told(notice.place.id, notice.numbers)}
    >
      "I've told them"
    </button>
  </div>
}

fn last_seen(summary: Summary, witness: Text?) -> Text {
  (some(seen_as), some(at), some(name)) = (summary.last_seen_as, summary.last_seen_at, witness)
    else return "No firsthand account of it stands."

  "It was last seen {seen_as.label.lower_ascii()}, by {name} on {locale.date_time(at)}."
}

// The status has its condition beside it, so that "Confirmed" isn't read as being of their report.
view NewsToPassOn(place_id: Text, summary: Summary) {
  <div class="status-now">
    if last_known.is_out_of_touch { <LastKnown/> } else { <span>"Now:"</span> }
    <StatusBadge status={summary.status}/>
    <Answer summary={summary}/>
  </div>
  <span>
    "Please tell the people you told. "
    <a href="/board/{place_id}">"See what's known now"</a>
  </span>
}
