// Tells a worker, on every screen, that something they've passed on has been taken back.
import ../../src/own_reports { OwnReport }
import ./wording { with_reason }

pub view CorrectionAlert(own: OwnReport) {
  mark = own.mark else return

  <div class="alert warning correction" role="alert">
    <div>
      <strong>
        "You passed on that {own.place_name} was {own.condition.label.lower_ascii()}."
      </strong>
      <span>{with_reason("{mark.author} has taken that back", mark.reason)}</span>
      <span>
        "Please tell anyone who heard it from you. "
        <a href="/board/{own.place_id}">"See what's known now"</a>
      </span>
    </div>
    <button
      aria-label="I've told them about {own.place_name} #{own.number}"
      on.click={await Server.own_reports.confirm_correction(own.place_id, own.number, mark.number)}
    >
      "I've told them"
    </button>
  </div>
}
