// The rumors that coordinators have still to trace, from every place.
import icons { Icon }
import ../../src/rumors { Rumor }
import ./layout { Shell }
import ./marks { LeadLine }
import ./server_clock { Age }

view RumorsScreen() at "/rumors" in Shell {
  live untraced = await Server.rumors.untraced()

  <title>"Rumors"</title>
  <hgroup>
    <h1>"Rumors to trace"</h1>
    <p>"These have no known witness. Find out where each came from, and link it to that report."</p>
  </hgroup>
  if @untraced.is_empty() { <p class="empty">"There are no recent rumors to trace."</p> }
  <ul class="list prose-rows">
    for rumor in @untraced key (rumor.place_id, rumor.number) { <RumorRow rumor={rumor}/> }
  </ul>
}

view RumorRow(rumor: Rumor) {
  <li>
    <div>
      <strong>"{rumor.place_name} is said to be {rumor.condition.label.lower_ascii()}"</strong>
      if not rumor.note.is_blank() { <span>"“{rumor.note}”"</span> }
      if rumor.lead is some(lead) { <LeadLine lead={lead}/> }
      <small>
        "#{rumor.number} · posted by {rumor.author} "
        <Age at={rumor.posted_at}/>
      </small>
    </div>
    <a
      class="button"
      href="/board/{rumor.place_id}#report-{rumor.number}"
      aria-label="Trace {rumor.place_name} #{rumor.number}"
    >
      "Trace"<Icon name={icons.arrow_right}/>
    </a>
  </li>
}
