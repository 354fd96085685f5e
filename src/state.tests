// These tests break `State.rules` on purpose, which the commands never do.
import ./contacts { RightOfWay, Slot }
import ./node { follows_rules, node_after }

const first = BatchNumber(1)

// Returns whether the rules allow this edit, starting from one batch on one contact.
fn is_allowed(make_edit: fn(edit State)) -> Bool {
  node = node_after(["CONTACT pass sat oslo 100 200 1000", "ROUTE a sat oslo 10 bulk 0 900"])
  var after = copy node.state
  make_edit(edit after)
  follows_rules(node.state, after)
}

fn withdraw_pass(edit state: State) {
  _ = state.contacts.update("me/pass", row => {
    _ = row.edit_value(contact => contact.withdraw(0))
  })
}

fn cut_route(edit state: State) {
  _ = state.batches.update(first, batch => { _ = batch.cut_from(0) })
}

test "a window can't be withdrawn or removed while a route still uses it" {
  expect not is_allowed(state => withdraw_pass(edit state))
  expect not is_allowed(state => state.contacts.remove("me/pass"))
  expect is_allowed(state => {
    withdraw_pass(edit state)
    cut_route(edit state)
  })
}

test "a batch can't leave a booking behind" {
  expect not is_allowed(state => cut_route(edit state))
  expect not is_allowed(state => state.batches.remove(first))
}

test "a hop can't be added without its booking, or a booking without its hop" {
  expect not is_allowed(state => {
    slot = Slot { depart: 110, arrive: 120 }
    hop = Hop { contact: "me/pass", from: "oslo", to: "nome", slot }
    _ = state.batches.update(first, batch => batch.add_hop(hop))
  })

  expect not is_allowed(state => {
    cargo = state.batch(first).cargo(first)
    _ = state.contacts.update("me/pass", row => {
      _ = row.edit_value(contact => contact.book(cargo, 0, RightOfWay {
        priority: :bulk,
        horizon: 0,
      }))
    })
  })
}
