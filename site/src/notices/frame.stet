// The frame that every kind of notice is drawn in.
import ../last_known

// News gives a place's status, so it's a warning that turns gray while the screen is out of touch.
pub type Tone = calm | warning | news

// `kind` is a class that tells the kinds apart.
pub view Frame(kind: Literal, tone: Tone, title: Str, children: view(), button: view()) {
  live is_gray = tone is :news and last_known.is_out_of_touch

  <div
    class="alert notice-frame {kind}"
    class.warning={tone is not :calm and not @is_gray}
    class.out-of-touch={@is_gray}
    role="alert"
  >
    <div>
      <strong>{title}</strong>
      children()
    </div>
    button()
  </div>
}

// A notice's last line, which ends with a link to its place.
pub view LastLine(words: Str, place_id: Text, link: Str = "See what's known now") {
  <span>"{words} " <a href="/board/{place_id}">{link}</a></span>
}
