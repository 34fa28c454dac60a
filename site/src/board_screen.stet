// The first screen has every place, with how far its reports can be trusted.
import icons { Icon }
import extra/data_table { column }
import ../../share/searching
import ../../share/terms { Status }
import ../../src/account
import ../../src/board { BoardRow, Summary }
import ./last_known { LastKnown, Watch }
import ./layout { Shell }
import ./marks { Answer, Evidence, KindIcon, StatusBadge, Trend }
import ./search_results { SearchResults }
import ./server_clock { Age }

view BoardScreen(edit only: Status? = none) at "/" in Shell {
  live shown = await Server.board.dated()
  live rows = @shown.rows
  live is_coordinator = await Server.account.is_coordinator()

  <title>"Board · Who Saw It Firsthand"</title>
  <Watch watched={:board} as_of={@shown.as_of}/>
  <hgroup>
    <h1>"Can we get through?"</h1>
    <p class="wide-only">"Each witness counts once, however many people repeat what they said."</p>
  </hgroup>
  if @rows.is_empty() {
    <div class="empty">
      <p>"No places are listed yet. Coordinators keep the list."</p>
      if @is_coordinator {
        <a class="button primary" href="/places">"List the first place"</a>
      }
    </div>
  } else {
    <div
      class="tiles"
      class.out-of-touch={last_known.is_out_of_touch}
      role="group"
      aria-label="Show one status"
    >
      for status in Status.all {
        <button
          class="plain tile trust-{status.name}"
          aria-pressed={@only == status}
          on.click={@only = if @only == status { none } else { status }}
        >
          <b>"{@rows.count(row => row.summary.status == status)}"</b>
          <span><Icon name={marks.status_icon(status)}/>{status.label}</span>
          <small class="meaning">{status.meaning}</small>
          <LastKnown/>
        </button>
      }
    </div>
  }
  <BoardTable
    rows={@rows.filter(row => @only is none or @only == row.summary.status)}
    has_places={not @rows.is_empty()}
    as_of={@shown.as_of}
  />
}

// With no places the box stays, since archived ones may have reports to find.
view BoardTable(rows: List<BoardRow>, has_places: Bool, as_of: Moment) {
  live columns = [
    column("place.details.name", "Place", cell_class: "wrap", also_shows: ["place.details.area"]),
    column("answer", "Condition", has_data: false),
    column("summary.status", "Status"),
    column("evidence", "Evidence", has_data: false),
    column("summary.last_seen_at", "Last seen"),
  ]
  live table = data_table.table(
    rows,
    row => row.place.id,
    @columns,
    default_sort: "summary.status,place.details.name",
  )
  live typed = @table.shown_query.search
  live finds_reports = searching.is_long_enough(@typed)

  <data_table.Search table={@table} label="Find a place or report"/>
  if @finds_reports and @table.total == 0 {
    // The table's own "No results" would fill a phone, and seem to be about the reports too.
    <p class="muted no-rows">"No places match"</p>
  } else if has_places {
    <data_table.Table
      table={@table}
      label="Conditions"
      class={if last_known.is_out_of_touch { "board out-of-touch" } else { "board" }}
      empty="No place has that status right now."
    >
      view cell(row, field) { <BoardCell row={row} field={field} as_of={as_of}/> }
    </data_table.Table>
    <data_table.Footer table={@table}/>
  }
  if @finds_reports { <SearchResults typed={@typed}/> }
}

view BoardCell(row: BoardRow, field: Str, as_of: Moment) {
  (details, summary) = (row.place.details, row.summary)

  match field {
    "place.details.name" => {
      <div class="place-name">
        <KindIcon kind={details.kind}/>
        <div>
          <a class="row-link" href="/board/{row.place.id}"><strong>{details.name}</strong></a>
          <small class="muted">{details.area}</small>
        </div>
      </div>
    }
    "answer" => {
      <div class="answer">
        <Answer summary={summary}/>
        <LastKnown/>
        <Trend summary={summary} as_of={as_of}/>
        if summary.rumor_count > 0 { <small class="muted rumors">{rumor_flag(summary)}</small> }
      </div>
    }
    "summary.status" => <div class="standing">
      <StatusBadge status={summary.status}/><LastKnown/>
    </div>
    "evidence" => <Evidence summary={summary}/>
    else => {
      if summary.last_seen_at is some(at) {
        <Age at={at}/>
      } else {
        <span class="muted">"Never"</span>
      }
    }
  }
}

// The warning comes first, since this may be under "Passable".
fn rumor_flag(summary: Summary) -> Text {
  blocked = summary.warning_rumor_count
  passable = summary.rumor_count - blocked
  if blocked == 0 { return "{rumors_claim(passable)} that it's passable" }
  warning = "{rumors_claim(blocked)} that it's not passable"
  if passable == 0 { warning } else { "{warning}, and {passable.with_commas()} that it's passable" }
}

fn rumors_claim(count: Int) -> Text {
  count.with_noun("untraced rumor claims", "untraced rumors claim")
}
