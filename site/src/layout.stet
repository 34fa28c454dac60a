// What the screens share.
import avatar { Avatar }
import icons { Icon }
import router
import widgets/dialog
import widgets/toasts
import ../../src/account
import ../../src/change_notices
import ../../src/link_notices
import ../../src/own_reports
import ../../src/reopenings
import ./last_known { KeepInTouch, OutOfTouchAlert, Watch }
import ./notices/correction_alert { CorrectionAlert }
import ./notices/link_alert { LinkAlert }
import ./notices/news_alerts { ChangeAlerts, UndoneAlert }
import ./server_clock { KeepTime }
import ./sign_in { SignInAgain }

// Goes around every screen, including the sign-in form.
pub view Layout(children: view()) {
  <title>"Who Saw It Firsthand"</title>
  if Server.session_ended { <SignInAgain/> }

  // An invisible screen keeps its typing and its scroll position.
  <div class.signed-out={Server.session_ended}>children()</div>

  // The last title wins, and the screen's may be private.
  if Server.session_ended { <title>"Sign in again"</title> }
}

// Goes around the screens that need an account.
pub view Shell(children: view()) in Layout {
  live name = await Server.account.my_name()
  live is_coordinator = await Server.account.is_coordinator()
  live owed = await Server.own_reports.corrections()
  live links = await Server.link_notices.list()
  live changes = await Server.change_notices.list()
  live undone = await Server.reopenings.undone()

  task live { await Server.follow_changes() }

  <KeepInTouch/>
  <KeepTime as_of={@changes.as_of}/>

  // These notices have a status, so it's their answers that have to keep coming.
  <Watch watched={:shell} as_of={min(@changes.as_of, @undone.as_of)}/>
  <div class="shell">
    <header>
      <a class="brand" href="/"><Icon name={icons.eye}/>"Firsthand"</a>
      <nav>
        <a href="/" aria-current={current("board")}><Icon name={icons.signpost}/>"Board"</a>
        <a href="/mine" aria-current={current("mine")}>
          <Icon name={icons.notebook_pen}/>"My reports"
        </a>
        if @is_coordinator {
          <a href="/rumors" aria-current={current("rumors")}><Icon name={icons.ear}/>"Rumors"</a>
          <a href="/places" aria-current={current("places")}>
            <Icon name={icons.map_pin}/>"Places"
          </a>
          <a href="/people" aria-current={current("people")}><Icon name={icons.users}/>"People"</a>
        }
      </nav>
      <div class="row">
        <a class="me" href="/account" aria-label="Your account">
          <Avatar name={@name}/>
          <span class="wide-only">{@name}</span>
        </a>
        <button class="ghost" on.click={Server.sign_out("/")}>"Sign out"</button>
      </div>
    </header>
    <main class="flow">
      <OutOfTouchAlert/>
      for notice in @links key (notice.place_id, notice.line) { <LinkAlert notice={notice}/> }
      for notice in @owed key (notice.place_id, notice.number, notice.cause.number) {
        <CorrectionAlert notice={notice}/>
      }
      for notice in @undone.notices key notice.place.id { <UndoneAlert notice={notice}/> }
      <ChangeAlerts notices={@changes.notices}/>
      children()
    </main>
  </div>
  <dialog.ConfirmDialog/>
  <toasts.ToastList/>
}

fn current(section: Str) -> Literal? {
  if (router.segments().first() else "board") == section { "page" } else { none }
}

// An input and its label. If what's typed is refused, Stet puts the reason after the label, inside
// the div.
pub view Field(label: Str, hint: Str = "", ...input) {
  <div class="field">
    <label>{label} <input .../></label>
    if not hint.is_empty() { <small class="muted">{hint}</small> }
  </div>
}

// The buttons at the foot of a form that's in a dialog.
pub view FormButtons(accept: Str, is_destructive: Bool = false, on.cancel) {
  <footer>
    <button type="button" on.click={on.cancel()}>"Cancel"</button>
    <button class={if is_destructive { "danger" } else { "primary" }}>
      {accept}
    </button>
  </footer>
}
