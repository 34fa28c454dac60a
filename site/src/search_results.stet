// The reports that have what's typed in the board's box.
import icons { Icon }
import ../../src/search { Found, Hit }
import ./last_known { LastKnown, Watch }
import ./marks { ConditionMark, LeadLine }
import ./server_clock { Age }
import ./wording { how_they_know, mark_text }

// The answer is none again whenever the words change, so it's never that of earlier ones.
pub view SearchResults(typed: Text) {
  live answer = Server.search.find_reports(typed)

  <section class="found" class.out-of-touch={last_known.is_out_of_touch} aria-label="Reports">
    <h2>"Reports"</h2>
    <p class="total" role="status">
      if @answer is some(found) {
        <span>{total(found)}</span>
        <LastKnown/>
      } else if @answer.failure is not none or last_known.is_out_of_touch {
        <span>"Can't search reports now. It will try again by itself."</span>
      } else {
        <span>"Searching…"</span>
      }
    </p>
    if @answer is some(found) {
      <Watch watched={:search} as_of={found.as_of}/>
      if found.report_count > found.latest.size {
        <p class="muted">"Showing the latest {found.latest.size}"</p>
      }
      <ul class="list prose-rows">
        for hit in found.latest key (hit.place_id, hit.number) { <HitRow hit={hit}/> }
      </ul>
    }
  </section>
}

fn total(found: Found) -> Text {
  if found.report_count == 0 { return "No reports match" }
  "{found.report_count.with_noun("report", "reports")} at {found.place_count.with_noun("place", "places")}"
}

view HitRow(hit: Hit) {
  <li class="hit" class.marked={hit.mark is not none}>
    <div>
      <div class="title">
        <a href="/board/{hit.place_id}#report-{hit.number}">
          <strong>"{hit.place_name} #{hit.number}"</strong>
        </a>
        <span class="said">"Reported" <ConditionMark condition={hit.condition}/></span>
        <LastKnown/>
      </div>
      <span class="who">"{hit.author} {how_they_know(hit.basis, hit.teller)}"</span>
      if hit.note is some(note) { <span class="note">"“{note}”"</span> }
      if hit.lead is some(lead) { <LeadLine lead={lead}/> }
      if hit.mark is some(mark) {
        <span class="mark"><Icon name={icons.undo_2}/>{mark_text(hit.number, mark)}</span>
      }
      <small>"Posted " <Age at={hit.posted_at}/></small>
    </div>
  </li>
}
