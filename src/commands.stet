// The commands that write. Each one edits a draft of the State, which is discarded if the command
// is rejected, so a command doesn't have to undo its earlier edits.
import ./batches { Batch, Request }
import ./contacts { Contact, Window }
import ./planner { Planner }
import ./protocol { Command }
import ./quotas { Quotas }
import ./rejection { Rejection }
import ./reports
import ./state { State }
import ./units { Id, id_of, Name, Time }

// Returns the lines that follow the reply's "OK".
pub fn run(
  edit state: State,
  caller: Name,
  command: Command,
  now: Time,
  quotas: Quotas,
) -> List<Text> {
  claim if succeeds and (old state).is_valid() { state.is_valid() }

  match command {
    :advertise(name, window) => {
      advertise(edit state, id_of(caller, name), window, now, quotas)
      []
    }
    :cancel(name) => cancel(edit state, id_of(caller, name), now, quotas)
    :route(name, request) => route(edit state, id_of(caller, name), request, now, quotas)
    :drop(name) => {
      drop(edit state, id_of(caller, name), now)
      []
    }
  }
}

fn advertise(edit state: State, id: Id, window: Window, now: Time, quotas: Quotas) {
  claim if succeeds and (old state).is_valid() { state.is_valid() }

  if state.contacts.get(id) is some(known) {
    if known.withdrawn_at is not none { fail Rejection.withdrawn }
    if known.window != window { fail Rejection.exists }
    return  // The station is repeating a request whose reply it didn't get.
  }

  if window.end <= now { fail Rejection.past }
  if state.contacts.size() >= quotas.contacts { fail Rejection.full }
  state.contacts.insert(id, Frozen.of(Contact(window)))
}

fn cancel(edit state: State, id: Id, now: Time, quotas: Quotas) -> List<Text> {
  claim if succeeds and (old state).is_valid() { state.is_valid() }

  contact = state.contacts.get(id) else fail Rejection.missing
  if contact.withdrawn_at is not none { return [] }

  var planner = Planner(state, now, quotas)
  planner.withdraw(state, id)
  planner.finish(edit state).map(reports.outcome)
}

fn route(edit state: State, id: Id, request: Request, now: Time, quotas: Quotas) -> List<Text> {
  claim if succeeds and (old state).is_valid() { state.is_valid() }

  if state.find_batch(id) is some((_, known)) {
    if known.request != request { fail Rejection.exists }
    return reports.in_full(known)  // A repeated request doesn't book a second route.
  }

  if state.batches.size() >= quotas.batches { fail Rejection.full }

  var planner = Planner(state, now, quotas), batch = Batch(id, request)
  number = state.new_batch_number()
  planner.route(state, number, edit batch, quotas.hops_to_admit)
  if batch.is_over_quota { fail Rejection.full }
  if not batch.is_routed() { fail Rejection.undeliverable }

  state.save_batch(number, batch)
  reports.in_full(batch) + planner.finish(edit state).map(reports.outcome)
}

fn drop(edit state: State, id: Id, now: Time) {
  claim if succeeds and (old state).is_valid() { state.is_valid() }

  (number, _) = state.find_batch(id) else fail Rejection.missing
  var planner = Planner(state, now)
  planner.forget(edit state, number)
  _ = planner.finish(edit state)
}
