// The commands that write. Each one edits a draft of the State, which is discarded if the command
// is rejected, so a command doesn't have to undo its earlier edits.
import ./contacts { Contact, Window }
import ./protocol { Command }
import ./rejection { Rejection }
import ./state { State }
import ./units { Id, id_of, Name, Time }

// Returns the lines that follow the reply's "OK".
pub fn run(edit state: State, caller: Name, command: Command, now: Time) -> List<Text> {
  match command {
    :advertise(name, window) => {
      advertise(edit state, id_of(caller, name), window, now)
      []
    }
  }
}

fn advertise(edit state: State, id: Id, window: Window, now: Time) {
  if state.contacts.get(id) is some(known) {
    if known.window != window { fail Rejection.exists }
    return  // The station is repeating a request whose reply it didn't get.
  }

  if window.end <= now { fail Rejection.past }
  state.contacts.insert(id, Frozen.of(Contact(window)))
}
