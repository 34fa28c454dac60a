// What a worker has posted, and what has become of it.
import ../../src/own_reports { OwnReport }
import ../../src/rows { Basis }
import ./layout { Shell }
import ./marks { ConditionMark }
import ./server_clock { Age }

view OwnReportsScreen() at "/mine" in Shell {
  live posted = await Server.own_reports.list()

  <title>"My reports"</title>
  <hgroup>
    <h1>"My reports"</h1>
    <p>"Open one to see how far it has spread, or to take it back."</p>
  </hgroup>
  if @posted.is_empty() {
    <p class="empty">"You haven't posted yet. To begin, choose a place on the board."</p>
  }
  <ul class="list prose-rows">
    for own in @posted key (own.place_id, own.number) { <OwnRow own={own}/> }
  </ul>
}

view OwnRow(own: OwnReport) {
  <li>
    <div>
      <a href="/board/{own.place_id}#report-{own.number}"><strong>{own.place_name}</strong></a>
      <small>
        "{basis_label(own.basis)} #{own.number} · posted "
        <Age at={own.posted_at}/>
      </small>
      if own.linked_to is not none or own.mark is not none { <Outcome own={own}/> }
    </div>
    <ConditionMark condition={own.condition}/>
  </li>
}

view Outcome(own: OwnReport) {
  <div class="row">
    if own.linked_to is some(source) { <span class="badge primary">"Traced to #{source}"</span> }
    if own.mark is some(mark) {
      <span class="badge warning">
        if mark.number == own.number {
          "You took this back"
        } else {
          "{mark.author} took back its source"
        }
      </span>
    }
  </div>
}

table basis_label(basis: Basis) -> Str {
  :saw(_)    => "Sighting"
  :retold(_) => "Retelling"
  :heard     => "Hearsay"
}
