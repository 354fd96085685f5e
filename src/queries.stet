// The messages that only read. Each returns the lines that follow the reply's "OK".
import ./batches { Batch }
import ./rejection { Rejection }
import ./reports
import ./state { State }
import ./units { Id, id_of, Name }

pub const batches_per_page = 100

pub fn look_up(state: State, caller: Name, name: Name) -> List<Text> {
  id = id_of(caller, name)
  match state.named(id) {
    :batch(_, batch) => reports.in_full(batch)
    :shipment(shipment) => reports.shipment_in_full(state, id, shipment)
    :unused => fail Rejection.missing
  }
}

pub fn has_news(state: State, caller: Name, cursor: Int) -> Bool {
  not state.batches_after(caller, cursor, 1).is_empty()
}

// The caller's batches that are new or replanned since the cursor, after a line with the next one.
// The summaries of their shipments come last.
pub fn news(state: State, caller: Name, cursor: Int) -> List<Text> {
  // We never gave out this cursor, and following it would skip news.
  if cursor > state.last_revision { fail Rejection.bad }

  batches = state.batches_after(caller, cursor, batches_per_page)
  summaries = shipments_of(batches).map(id => {
    reports.summary(state, id, state.shipments.get(id) else panic("a piece's shipment is stored"))
  })

  ["CURSOR {batches.last()?.revision else cursor}"] + batches.flat_map(reports.in_full) + summaries
}

// The shipments that have a piece among these batches, in the order of their first pieces there.
fn shipments_of(batches: [Batch]) -> List<Id> {
  var ids = List<Id>()
  for batch in batches {
    if batch.piece is not none { ids.push_unique(batch.id) }
  }

  ids
}
