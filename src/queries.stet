// The messages that only read. Each returns the lines that follow the reply's "OK".
import ./rejection { Rejection }
import ./reports
import ./state { State }
import ./units { id_of, Name }

pub fn look_up(state: State, caller: Name, name: Name) -> List<Text> {
  (_, batch) = state.find_batch(id_of(caller, name)) else fail Rejection.missing
  reports.in_full(batch)
}
