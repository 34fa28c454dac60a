// Makes up reports for the tests that need no server.
import ../share/terms { Condition }
import ./rows { Basis, Report, Reports }

pub fn hour(number: Int) -> Moment { Moment.epoch() + 1h * number }

// Every report here is posted at noon.
pub fn report(author_id: Str, basis: Basis, condition: Condition = :blocked) -> Report {
  Report { author_id, posted_at: hour(12), basis, condition }
}

pub fn numbered(reports: [Report]) -> Reports {
  var by_number = Map<Int, Report>()
  for i, posted in reports { by_number[i + 1] = posted }
  by_number
}
