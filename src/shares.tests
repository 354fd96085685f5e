type Number = Int where 0 <= it < 5
type Step = ask(number: Number, is_memory_short: Bool) | finish(Number)

const share_size = 1 << 20
const reply_sizes = [100, 400 << 10, 624 << 10, 1 << 20, 30 << 20]

fn size_of(ticket: Ticket) -> Int { reply_sizes[Int(ticket)] }

fn key_of(caller: Name, kind: Kind) -> Key { Key { caller, kind } }

// Bob has left a large reply to WATCH unread, and there's an empty share for this key.
fn ledger_with(key: Key) -> Ledger {
  news = key_of("bob", :news)
  var ledger = Ledger { shares: Map.of([news, key], it => (it, Share { size: share_size })) }
  ledger.start_sending(news, Ticket(9), 400 << 10)
  ledger
}

test "a reply waits only for a full share or an older reply, and each gets its turn" (
  steps: List<Step>,
) {
  key = key_of("bob", :look_up)
  var ledger = ledger_with(key), held = List<Ticket>(), line = List<Ticket>()
  for step in steps {
    match step {
      :ask(number, is_memory_short) => {
        ticket = Ticket(number)
        if held.has(ticket) { continue }

        has_turn = held.sum(size_of) < share_size and (line.is_empty() or line[0] == ticket)
        is_admitted = ledger.admit(key, ticket, size_of(ticket), is_memory_short)
        expect is_admitted == ((has_turn and not is_memory_short) or size_of(ticket) == 100)
        if is_admitted {
          held.push(ticket)
          line.retain(other => other != ticket)
        } else {
          line.push_unique(ticket)
        }
      }
      :finish(number) => {
        ledger.release(key, Ticket(number))
        held.retain(other => other != Ticket(number))
        line.retain(other => other != Ticket(number))
      }
    }
  }

  for ticket in held { ledger.release(key, ticket) }
  for ticket in line {
    expect ledger.shares[key].waiting.first() == ticket
    expect ledger.admit(key, ticket, size_of(ticket), is_memory_short: false)
    ledger.release(key, ticket)
  }
}

test "while memory is short, an unread reply holds up its caller's large ones, but not a cancellation" {
  key = key_of(each("ann", "bob"), each(Kind.all))
  var ledger = ledger_with(key)
  expect ledger.must_wait(key, Ticket(1), 400 << 10, is_memory_short: true)
    == (key.caller == "bob" and key.kind is not :cancellation)

  ledger.release(key_of("bob", :news), Ticket(9))
  expect not ledger.must_wait(key, Ticket(1), 400 << 10, is_memory_short: true)
}
