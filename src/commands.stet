// The commands that write. Each one edits a draft of the State, which is discarded if the command
// is rejected, so a command doesn't have to undo its earlier edits.
import ./batches { Batch, Hop, Request }
import ./contacts { Cargo, Contact, RightOfWay, sticks_out, Times, Window }
import ./eraser { Eraser }
import ./planner { Planner }
import ./promises { accounts_for_batches, changes_only_below, keeps_begun_hops, replans_those_hit }
import ./protocol { Command }
import ./quotas { Quotas }
import ./rejection { Rejection }
import ./reports
import ./shipments { Order, Shipment }
import ./state { none_is_left_out, State, withdrawn_is_unused }
import ./units { BatchNumber, horizon_of, Id, id_of, Name, Notice, Priority, Time }
import ./ways { would_deliver }

// Returns the lines that follow the reply's "OK".
pub fn run(
  edit state: State,
  caller: Name,
  command: Command,
  now: Time,
  notice: Notice,
  quotas: Quotas,
) -> List<Text> {
  // A window's times change only when its owner corrects it.
  spec corrected = if command is :retime(name, _) { some(id_of(caller, name)) } else { none }
  claim if succeeds { state.may_follow_correcting(old state, corrected) }

  // **Notice.** No hop is booked with less, or lost with less unless it's cut off or dropped.
  claim if succeeds and (old state).is_valid() {
    every hop: Hop {
      every cargo: Cargo {
        spec was_planned = (old state).is_planned(hop, cargo)
        if hop.slot.depart < now + notice and state.is_planned(hop, cargo) != was_planned {
          was_planned and match command {
            :cancel(name) => (old state).is_cut_off(hop, cargo, id_of(caller, name), now)
            :drop(name) => (old state).batches.row(cargo.batch)?.id == id_of(caller, name)
            :advertise(_, _) | :retime(_, _) | :route(_, _) | :ship(_, _) => false
          }
        }
      }
    }
  }

  horizon = horizon_of(now, notice)
  match command {
    :advertise(name, window) => {
      advertise(edit state, id_of(caller, name), window, now, quotas)
      []
    }
    :cancel(name) => cancel(edit state, id_of(caller, name), now, horizon, quotas)
    :retime(name, times) => retime(edit state, id_of(caller, name), times, now, horizon, quotas)
    :route(name, request) => route(edit state, id_of(caller, name), request, horizon, quotas)
    :ship(name, order) => ship(edit state, id_of(caller, name), order, horizon, quotas)
    :drop(name) => {
      drop(edit state, id_of(caller, name))
      []
    }
  }
}

fn advertise(edit state: State, id: Id, window: Window, now: Time, quotas: Quotas) {
  claim if succeeds { state.may_follow(old state) }
  claim if (old state).contacts.row(id) is none and window.end > now {
    succeeds == ((old state).contacts.size() < quotas.contacts)
  }

  claim if succeeds {
    state.contacts.row(id) is some(contact)
      and contact.window == window
      and contact.withdrawn_at is none
  }

  if state.contacts.get(id) is some(known) {
    if known.withdrawn_at is not none { fail Rejection.withdrawn }
    if known.window != window { fail Rejection.exists }
    return  // The station is repeating a request whose reply it didn't get.
  }

  if window.end <= now { fail Rejection.past }
  if state.contacts.size() >= quotas.contacts { fail Rejection.full }
  state.contacts.insert(id, Frozen.of(Contact(window)))
}

fn cancel(edit state: State, id: Id, now: Time, horizon: Time, quotas: Quotas) -> List<Text> {
  proved require now <= horizon
  spec is_withdrawal = (old state).is_valid()
    and (old state).contacts.row(id) is some(open)
    and open.withdrawn_at is none
  claim if succeeds { state.may_follow(old state) }

  // **Cancellation.** It's refused only if there's no such window, and leaves no route on it.
  claim fails == ((old state).contacts.row(id) is none)
  claim if succeeds and is_withdrawal {
    state.contacts.row(id)?.withdrawn_at == now and every number: BatchNumber {
      if state.batches.row(number) is some(batch) { not batch.relies_on(id, now) }
    }
  }

  claim if succeeds and is_withdrawal {
    accounts_for_batches(old state, state, result, horizon)
      and replans_those_hit(old state, state, result, horizon, batch => batch.relies_on(id, now))
  }

  // Before the horizon, it takes away just the hops that it cuts off, and adds none.
  claim if succeeds and (old state).is_valid() {
    every hop: Hop {
      every cargo: Cargo {
        spec is_lost = is_withdrawal and (old state).is_cut_off(hop, cargo, id, now)
        if hop.slot.depart < horizon {
          state.is_planned(hop, cargo) == ((old state).is_planned(hop, cargo) and not is_lost)
        }
      }
    }
  }

  contact = state.contacts.get(id) else fail Rejection.missing
  if contact.withdrawn_at is not none { return [] }

  var planner = Planner(state, horizon, quotas)
  planner.withdraw(state, id, now)
  replanned = planner.finish(edit state)
  proof if is_withdrawal { withdrawn_is_unused(state, id, now) }
  outcomes(state, replanned)
}

fn retime(
  edit state: State,
  id: Id,
  times: Times,
  now: Time,
  horizon: Time,
  quotas: Quotas,
) -> List<Text> {
  spec was_valid = (old state).is_valid()
  claim if succeeds { state.may_follow_correcting(old state, id) }

  // It's refused for just these reasons. A refusal changes nothing, and nor does a repeat.
  claim if fails { identical(state, old state) }
  claim if (old state).contacts.row(id) is some(was) {
    if was.withdrawn_at is not none {
      fails :withdrawn
    } else if was.window.start == times.start and was.window.end == times.end {
      succeeds and result.is_empty() and identical(state, old state)
    } else if times.end <= now {
      fails :past
    } else if any lost in was.bookings {
      sticks_out(lost.slot, times) and lost.slot.depart < horizon
    } {
      fails :begun
    } else {
      succeeds
    }
  } else {
    fails :missing
  }

  // **Correction.** The window is then open at the new times.
  claim if succeeds and was_valid {
    state.contacts.row(id) is some(open)
      and open.window.start == times.start
      and open.window.end == times.end
      and open.withdrawn_at is none
  }

  claim if succeeds and was_valid {
    accounts_for_batches(old state, state, result, horizon)
      and replans_those_hit(
        old state,
        state,
        result,
        horizon,
        batch => batch.is_left_out(id, times),
      )
      and keeps_begun_hops(old state, state, horizon)
  }

  contact = state.contacts.get(id) else fail Rejection.missing
  if contact.withdrawn_at is not none { fail Rejection.withdrawn }
  proof if was_valid { none_is_left_out(state, id, contact.window.times()) }
  if contact.window.times() == times { return [] }
  if times.end <= now { fail Rejection.past }

  // Only a cancellation may take a hop with less than the notice.
  if contact.outside(times).any(booking => booking.slot.depart < horizon) { fail Rejection.begun }

  var planner = Planner(state, horizon, quotas)
  planner.retime(state, id, times)
  replanned = planner.finish(edit state)
  outcomes(state, replanned)
}

fn route(edit state: State, id: Id, request: Request, horizon: Time, quotas: Quotas) -> List<Text> {
  spec is_new = (old state).is_valid() and (old state).is_unused(id)
  spec asked = Batch(id, request)
  claim if succeeds { state.may_follow(old state) }

  // The reply begins with the route that's saved, and that one had room.
  claim if succeeds and is_new {
    state.newest() is some(batch)
      and batch.is_same_job_as(asked)
      and batch.is_routed()
      and reports.in_full(batch).is_prefix_of(result)
      and (old state).has_room(
        batch.hops,
        asked.cargo(state.newest_number()),
        asked.right_of_way(horizon),
      )
      and every hop in batch.hops { hop.slot.depart >= horizon }
  }

  // **Earliest arrival.** If any way has room, only a quota can refuse it, and it arrives no later.
  claim every hops: List<Hop> {
    every arrival: Time {
      if is_new
          and would_deliver(hops, asked, horizon, arrival)
          and (old state).has_room(
            hops,
            asked.cargo(state.newest_number()),
            asked.right_of_way(horizon),
          ) {
        fails :full or (succeeds and state.newest() is some(batch) and batch.arrival() <= arrival)
      }
    }
  }

  // **Priority.** It displaces only lower priorities, and no hop that has begun.
  claim if succeeds and (old state).is_valid() { keeps_begun_hops(old state, state, horizon) }
  claim if succeeds and is_new {
    changes_only_below(old state, state, request.priority)
      and accounts_for_batches(old state, state, result, horizon)
  }

  // It displaces nobody if a free route arrives as early, and only bulk if that's enough.
  claim every right: RightOfWay {
    every hops: List<Hop> {
      if succeeds
          and is_new
          and right.is_plain(horizon)
          and state.newest() is some(batch)
          and would_deliver(hops, asked, horizon, batch.arrival())
          and (old state).has_room(hops, asked.cargo(state.newest_number()), right) {
        changes_only_below(old state, state, right.priority)
      }
    }
  }

  match state.named(id) {
    // A repeated request doesn't book a second route.
    :batch(_, known) if known.request == request => return reports.in_full(known)
    :batch(_, _) | :shipment(_) => fail Rejection.exists
    :unused => {}
  }

  limits = quotas.to_admit(request.priority)
  if state.batches.size() >= limits.batches { fail Rejection.full }

  var planner = Planner(state, horizon, quotas)
  batch = Batch(id, request)
  number = state.new_batch_number()
  prove every right: RightOfWay {
    every hops: List<Hop> {
      planner.network.has_room(hops, batch.cargo(number), right)
        == (old state).has_room(hops, batch.cargo(number), right)
    }
  }

  admit(edit state, edit planner, number, batch, limits.hops)
  spec booked = planner
  replanned = planner.finish(edit state)
  prove if is_new { not replanned.has(number) }
  prove every priority: Priority {
    if is_new and booked.backlog.is_below(priority) {
      changes_only_below(old state, state, priority)
    }
  }

  reports.in_full(state.batch(number)) + outcomes(state, replanned)
}

fn ship(edit state: State, id: Id, order: Order, horizon: Time, quotas: Quotas) -> List<Text> {
  spec is_new = (old state).is_valid() and (old state).is_unused(id)
  claim if succeeds { state.may_follow(old state) }

  // **Whole.** The reply begins with the shipment that's saved, and every piece of it has a route.
  claim if succeeds and is_new {
    state.shipments.row(id) is some(shipment)
      and shipment.order == order
      and state.is_complete(shipment)
      and reports.shipment_in_full(state, id, shipment).is_prefix_of(result)
  }

  // **Priority.** It displaces only lower priorities, and no hop that has begun.
  claim if succeeds and (old state).is_valid() { keeps_begun_hops(old state, state, horizon) }
  claim if succeeds and is_new {
    changes_only_below(old state, state, order.request.priority)
      and accounts_for_batches(old state, state, result, horizon)
  }

  // A name that's in use books nothing.
  claim if not (old state).is_unused(id) { identical(state, old state) }

  match state.named(id) {
    :shipment(known) if known.order == order => return reports.shipment_in_full(state, id, known)
    :batch(_, _) | :shipment(_) => fail Rejection.exists
    :unused => {}
  }

  limits = quotas.to_admit(order.request.priority)
  if state.batches.size() + order.piece_count() > limits.batches { fail Rejection.full }

  var planner = Planner(state, horizon, quotas)
  shipment = admit_pieces(edit state, edit planner, id, order, limits.hops)
  state.shipments.insert(id, shipment)
  replanned = planner.finish(edit state)
  reports.shipment_in_full(state, id, shipment) + outcomes(state, replanned)
}

// Books each piece in turn. The batches that they displace are left in the planner's backlog.
fn admit_pieces(
  edit state: State,
  edit planner: Planner,
  id: Id,
  order: Order,
  max_hops: Size,
) -> Shipment {
  spec own = RightOfWay { priority: order.request.priority, horizon: old planner.horizon }
  proved require if planner.began_valid {
    planner.agrees_with(state, none) and state.has_fresh_numbers()
  }

  claim if succeeds {
    result.order == order
      and result.pieces.size == order.piece_count()
      and planner.spares(old planner, own)
  }

  claim if succeeds and planner.began_valid {
    planner.agrees_with(state, none) and has_added(state, old state, id, result)
  }

  var shipment = Shipment { order, pieces: [] }
  for done in 0..order.piece_count() {
    invariant shipment.order == order
      and shipment.pieces.size == done
      and planner.spares(old planner, own)
    invariant if planner.began_valid {
      planner.agrees_with(state, none) and has_added(state, old state, id, shipment)
    }

    number = state.new_batch_number()
    piece = Batch(id, order.request_for(done + 1), piece: done + 1)
    admit(edit state, edit planner, number, piece, max_hops)
    shipment.pieces.push(number)
  }

  shipment
}

// Whether the shipment's pieces are new and routed, and no other batch has been saved since
// `before`.
spec fn has_added(state: State, before: State, id: Id, shipment: Shipment) -> Bool {
  state.has_fresh_numbers()
    and state.has_pieces(id, shipment)
    and state.is_complete(shipment)
    and state.announces_changes(before)
    and every number: BatchNumber {
      if shipment.pieces.has(number) {
        before.batches.row(number) is none
      } else {
        state.batches.row(number) == before.batches.row(number)
      }
    }
}

// Routes and saves a new batch, or else rejects the command.
fn admit(
  edit state: State,
  edit planner: Planner,
  number: BatchNumber,
  take batch: Batch,
  max_hops: Size,
) {
  proved require if planner.began_valid { planner.agrees_given(state, number, batch) }

  planner.route(state, number, edit batch, max_hops)
  if batch.is_over_quota { fail Rejection.full }
  if not batch.is_routed() { fail Rejection.undeliverable }

  state.save_batch(number, batch)
}

// The outcomes are read from the saved batches, so they can't be out of date.
fn outcomes(state: State, numbers: [BatchNumber]) -> List<Text> {
  claim result.size == numbers.size
  claim every i, number in numbers {
    state.batches.row(number) is some(batch) and result[i] == reports.outcome(batch)
  }

  numbers.map(number => reports.outcome(state.batch(number)))
}

fn drop(edit state: State, id: Id) {
  claim if succeeds { state.may_follow(old state) }
  claim if (old state).is_valid() {
    every n: BatchNumber {
      state.batches.row(n) == (old state).batches.row(n) or (old state).batches.row(n)?.id == id
    }
  }

  claim if (old state).find_batch(id) is some((number, _)) {
    succeeds and (not (old state).is_valid() or state.batches.row(number) is none)
  }

  claim if (old state).is_valid() and (old state).shipments.row(id) is not none {
    succeeds and state.shipments.row(id) is none
  }

  match state.named(id) {
    :batch(number, _) => {
      var eraser = Eraser(state)
      eraser.forget_batch(edit state, number)
      eraser.finish(edit state)
    }
    :shipment(shipment) => {
      var eraser = Eraser(state)
      eraser.forget_shipment(edit state, id, shipment)
      eraser.finish(edit state)
    }
    :unused => fail Rejection.missing
  }
}
