// How much memory has to be free before a reply is built.
import runtime
import ./protocol { Message }
import ./queries { batches_per_page }
import ./quotas { Quotas }
import ./shipments { Order }
import ./state { State }
import ./units { Id, id_of, Name, Stop }

const per_line = 400  // The longest line takes about half of that, and is held twice.

// The listener lets replies fill memory right up to where a cancellation would be refused any, and
// never makes a small one wait. So a reply about a shipment or a correction asks for this much more
// than it needs.
fn left_for_canceling() -> Int {
  limit = runtime.read(:memory_limit) else return 0
  min(256 << 20, limit / 4)  // The first is enough to replan a full node.
}

pub fn to_reserve(state: State, caller: Name, message: Message, quotas: Quotas) -> Int {
  match message {
    :look_up(name) => {
      id = id_of(caller, name)
      for_saved_batch(state, id) + for_saved_shipment(state, id)
    }
    :command(:route(name, _)) => for_saved_batch(state, id_of(caller, name))
    // A repeat may be new again by the time that its turn comes.
    :command(:ship(name, order)) =>
      max(for_saved_shipment(state, id_of(caller, name)), for_new_shipment(state, order, quotas))
    // It may list every piece of every shipment, and can be sent again and again.
    :command(:retime(_, _)) => per_line * state.batches.size() + left_for_canceling()
    :watch(cursor) => for_news(state, caller, cursor)
    :command(:advertise(_, _) | :cancel(_) | :drop(_)) => 0
  }
}

fn for_saved_batch(state: State, id: Id) -> Int {
  (_, batch) = state.find_batch(id) else return 0
  per_line * batch.hops.size
}

fn for_saved_shipment(state: State, id: Id) -> Int {
  shipment = state.shipments.get(id) else return 0
  lines = shipment.pieces.sum(number => 1 + state.read_batch(number, piece => piece.hops.size))
  per_line * lines + left_for_canceling()
}

// Its routes aren't known yet. But none leaves a stop twice, and no batch is replanned twice.
fn for_new_shipment(state: State, order: Order, quotas: Quotas) -> Int {
  var stops = Set<Stop>()
  for row in state.contacts.all() { stops.add(row.value().window.from) }

  pieces = order.piece_count()
  hops = min(pieces * stops.size, quotas.to_admit(order.request.priority).hops)
  per_line * (pieces + hops + state.batches.size()) + left_for_canceling()
}

fn for_news(state: State, caller: Name, cursor: Int) -> Int {
  page = state.numbers_after(caller, cursor, batches_per_page)
  hops = page.sum(number => state.read_batch(number, batch => batch.hops.size))
  has_piece = page.any(number => state.read_batch(number, batch => batch.piece is not none))
  per_line * hops + if has_piece { left_for_canceling() } else { 0 }
}
