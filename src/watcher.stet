// Finds out whether the peer of a waiting WATCH has gone, so that its place can be freed.
//
// A peer that's gone looks just like one that has only closed its sending side, and is still owed
// its news. Only a write tells them apart, by drawing a reset from one that's gone, and the
// protocol has nothing to write but the reply. So when the caller has no free place, the reply's
// "OK" goes ahead as a probe. The rest follows as usual, and a peer that's still there reads the
// same bytes.
import server/listener
import ./places { Places }
import ./replies { send_now }
import ./state { database, State }
import ./units { Name }

pub table Watcher | pause: Duration {
  // News or a close ends a pause, but a shutdown doesn't, so it has to be well within the
  // listener's `shutdown_timeout`.
  connected       | 1s

  // After a close, neither a reset nor the taking of the caller's last place ends a pause. So it's
  // short, since a caller that's turned away as busy may be waiting for this place.
  may_be_gone     | 100ms
  probed          | 100ms
}

// Waits until `is_due` may have become true, or for one pause. It fails if the peer has gone.
pub fn Watcher.wait(
  edit self,
  edit connection: listener.Connection,
  caller: Name,
  is_due: pure fn(State) -> Bool,
) {
  if self is :may_be_gone and not Places.has_free_place(caller) {
    send_now(edit connection, replies.ok_word)
    self = :probed
  }

  watch = database.watch(state => is_due(state)) catch e {
    if self is :probed { fail listener.EndReason.aborted }  // It's too late to reply with an error.
    fail e
  }

  ending = connection.wait_for(watch.key, @pause, () => watch.is_due())
  if ending is :peer_closed and self is :connected { self = :may_be_gone }
  if Net.peek(connection.socket) is :broken { fail listener.EndReason.aborted }
}

// What's still to be sent of the reply that has these lines.
pub fn Watcher.rest_of_reply(self, take lines: List<Text>) -> Text {
  if self is :probed { replies.after_ok_word(lines) } else { replies.ok(lines) }
}
