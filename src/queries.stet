// The messages that only read. Each returns the lines that follow the reply's "OK".
import ./rejection { Rejection }
import ./reports
import ./state { State }
import ./units { id_of, Name }

const batches_per_page = 100

pub fn look_up(state: State, caller: Name, name: Name) -> List<Text> {
  (_, batch) = state.find_batch(id_of(caller, name)) else fail Rejection.missing
  reports.in_full(batch)
}

pub fn has_news(state: State, caller: Name, cursor: Int) -> Bool {
  not state.batches_after(caller, cursor, 1).is_empty()
}

// The caller's batches that are new or replanned since the cursor, after a line with the next one.
pub fn news(state: State, caller: Name, cursor: Int) -> List<Text> {
  // We never gave out this cursor, and following it would skip news.
  if cursor > state.last_revision { fail Rejection.bad }

  batches = state.batches_after(caller, cursor, batches_per_page)
  ["CURSOR {batches.last()?.revision else cursor}"] + batches.flat_map(reports.in_full)
}
