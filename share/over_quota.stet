// The refusal for posting too much. The server doesn't know the reader's time zone, so it also puts
// the time in the refusal's code, and the page words it again.
import calls { CallError }
import time

pub const max_reports = 1000

const code_start = "over_quota "

pub fn refusal(room_at: Moment, shown_as: Str) -> CallError {
  limit = "You've reached the limit of {max_reports.with_commas()} reports in 24 hours."
  calls.invalid("{limit} You can post again on {shown_as}.").with_code("{code_start}{room_at}")
}

// Returns none for any other refusal.
pub fn room_at(error: CallError) -> Moment? {
  time.parse(try (try error.code).strip_prefix(code_start))
}
