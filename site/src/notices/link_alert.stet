// Tells a witness that their sighting has been linked.
import ../../../src/link_notices { LinkNotice }
import ../wording { as_sentence }
import ./frame { Frame, LastLine }

pub view LinkAlert(notice: LinkNotice) {
  (name, number) = (notice.place_name, notice.number)
  deed = "{notice.coordinator} linked your report #{number} to a report by {notice.source_author}"

  <Frame kind="link-notice" tone={:warning} title="Your sighting at {name} no longer counts.">
    <span>{as_sentence(deed, notice.reason)}</span>
    <LastLine
      words="If you did see it yourself, post it again."
      place_id={notice.place_id}
      link="Go to {name}"
    />
    view button() {
      <button
        aria-label="Dismiss the link of {name} #{number}"
        on.click={await Server.link_notices.dismiss(notice.place_id, notice.line)}
      >
        "Dismiss"
      </button>
    }
  </Frame>
}
