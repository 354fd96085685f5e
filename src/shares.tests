type Number = Int where 0 <= it < 5
type Step = ask(number: Number, is_paused: Bool) | finish(Number)

const share_size = 1 << 20
const reply_sizes = [100, 400 << 10, 624 << 10, 1 << 20, 30 << 20]

fn size_of(ticket: Ticket) -> Int { reply_sizes[Int(ticket)] }

test "a reply waits only for a full share or an older reply, and each gets its turn" (
  steps: List<Step>,
) {
  var share = Share { size: share_size }, held = List<Ticket>(), line = List<Ticket>()
  for step in steps {
    match step {
      :ask(number, is_paused) => {
        ticket = Ticket(number)
        if held.has(ticket) { continue }

        has_turn = held.sum(size_of) < share_size and (line.is_empty() or line[0] == ticket)
        is_admitted = share.admit(ticket, size_of(ticket), is_paused)
        expect is_admitted == ((has_turn and not is_paused) or size_of(ticket) == 100)
        if is_admitted {
          held.push(ticket)
          line.retain(other => other != ticket)
        } else {
          line.push_unique(ticket)
        }
      }
      :finish(number) => {
        share.release(Ticket(number))
        held.retain(other => other != Ticket(number))
        line.retain(other => other != Ticket(number))
      }
    }
  }

  for ticket in held { share.release(ticket) }
  for ticket in line {
    expect share.next() == ticket and share.admit(ticket, size_of(ticket))
    share.release(ticket)
  }
}
