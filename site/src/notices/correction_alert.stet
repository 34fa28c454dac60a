// Tells a worker that something they've passed on has been taken back.
import locale
import ../../../src/own_reports { CorrectionNotice, Witness }
import ../last_known
import ../wording { as_sentence }
import ./frame { Frame, LastLine }

pub view CorrectionAlert(notice: CorrectionNotice) {
  if notice.witness is some(witness) {
    <OnlyWithdrawn notice={notice} witness={witness}/>
  } else {
    <TakenBack notice={notice}/>
  }
}

view TakenBack(notice: CorrectionNotice) {
  (place_id, number, cause) = (notice.place_id, notice.number, notice.cause)

  <Frame kind="correction" tone={:warning} title={what_was_passed_on(notice)}>
    <span>{as_sentence("{cause.author} has taken that back", cause.reason)}</span>
    <LastLine words="Please tell anyone who heard it from you." place_id={place_id}/>
    view button() {
      <button
        aria-label="I've told them about {notice.place_name} #{number}"
        on.click={await Server.own_reports.confirm_correction(place_id, number, cause.number)}
      >
        "I've told them"
      </button>
    }
  </Frame>
}

view OnlyWithdrawn(notice: CorrectionNotice, witness: Witness) {
  (place_id, number, cause) = (notice.place_id, notice.number, notice.cause)

  <Frame kind="correction" tone={:calm} title={what_was_passed_on(notice)}>
    <span>{as_sentence("Only {cause.author}'s report was withdrawn", cause.reason)}</span>
    <LastLine words={stands_by_it(witness, last_known.is_out_of_touch)} place_id={place_id}/>
    view button() {
      <button
        aria-label="Got it about {notice.place_name} #{number}"
        on.click={await Server.own_reports.note_withdrawal(place_id, number, cause.number)}
      >
        "Got it"
      </button>
    }
  </Frame>
}

fn what_was_passed_on(notice: CorrectionNotice) -> Text {
  "You passed on that {notice.place_name} was {notice.condition.label.lower_ascii()}."
}

fn stands_by_it(witness: Witness, is_out_of_touch: Bool) -> Text {
  sighting = "{witness.name} saw it on {locale.date_time(witness.seen_at)}"
  if is_out_of_touch {
    "{sighting}, and hadn't taken it back when this screen was last in touch."
  } else {
    "{sighting}, and hasn't taken it back."
  }
}
