// How much memory a reply may take, and which of its caller's shares that comes out of.
import runtime
import ./batches { Batch }
import ./protocol { Command, Message }
import ./queries { batches_per_page }
import ./quotas { Quotas }
import ./state { State }
import ./units { Id, id_of, Name }

const longest_line = 168  // It's a HOP, with the longest names and the latest times.

// A caller has a share for each kind of reply. So a read never waits for a change, and only other
// cancellations can hold up a cancellation.
pub type Kind = look_up | news | cancellation | other_change

pub fn kind_of(message: Message) -> Kind {
  match message {
    :look_up(_) => :look_up
    :watch(_) => :news
    :command(:cancel(_)) => :cancellation
    :command(_) => :other_change
  }
}

fn limit() -> Int { runtime.read(:memory_limit) else (1 << 30) }  // A scene has none.

// A caller's four shares come to a quarter of the limit. The rest is for the plan, the change
// that's running and the other callers.
pub fn share_size() -> Int { limit() / 16 }

// The runtime stops a large change at three quarters of the limit, so this leaves it a quarter.
pub fn is_short_of(bytes: Int) -> Bool {
  runtime.read(:memory) is some(in_use) and in_use + bytes > limit() / 2
}

// A reply's single lines have names, so that the sums below say what they count.
const ok_line = 1
const cursor_line = 1
const summary_line = 1
const outcome_line = 1

// The most bytes that the reply can have.
pub fn largest_reply(state: State, caller: Name, message: Message, quotas: Quotas) -> Int {
  longest_line * (ok_line + most_lines(state, caller, message, quotas))
}

// The most lines that can follow its "OK".
pub fn most_lines(state: State, caller: Name, message: Message, quotas: Quotas) -> Int {
  match message {
    :look_up(name) => lines_to_look_up(state, id_of(caller, name))
    :watch(cursor) => most_lines_of_news(state, caller, cursor)
    :command(command) => most_lines_of_change(command, quotas)
  }
}

fn lines_to_look_up(state: State, id: Id) -> Int {
  match state.named(id) {
    :batch(_, batch) => lines_of_batch(batch)
    :shipment(shipment) =>
      summary_line + shipment.pieces.sum(number => state.read_batch(number, lines_of_batch))
    :unused => 0
  }
}

// At most, each batch on the page is a piece of a different shipment, and brings its summary.
fn most_lines_of_news(state: State, caller: Name, cursor: Int) -> Int {
  page = state.rows_after(caller, cursor, batches_per_page)
  cursor_line + page.map(row => row.read(lines_of_batch) + summary_line).sum()
}

// These go by the quotas, since other changes may fill the node before this one has its turn. No
// route crosses a window twice, and no batch is listed twice.
fn most_lines_of_change(command: Command, quotas: Quotas) -> Int {
  every_outcome = quotas.urgent.batches * outcome_line
  hops_of_route = quotas.contacts
  match command {
    :advertise(_, _) | :drop(_) => 0
    :cancel(_) | :retime(_, _) => every_outcome
    :route(_, _) => every_outcome + hops_of_route
    :ship(_, order) => {
      hops_of_pieces = min(order.piece_count() * hops_of_route, quotas.hops_to_replan)
      summary_line + every_outcome + hops_of_pieces
    }
  }
}

fn lines_of_batch(batch: Batch) -> Int { outcome_line + batch.hops.size }
