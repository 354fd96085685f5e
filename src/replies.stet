// The two forms of a reply, and how one is sent.
import server/listener
import ./rejection { Rejection }

pub const ok_word = "OK"

pub fn ok(take lines: List<Text>) -> Text { counted(ok_word, lines) }

// The rest of an `ok`, for a peer that has been sent `ok_word` already.
pub fn after_ok_word(take lines: List<Text>) -> Text { counted("", lines) }

// Joining leaves no spare capacity, which a share wouldn't count.
fn counted(first_word: Str, take lines: List<Text>) -> Text {
  lines.insert(0, "{first_word} {lines.size}")
  lines.push("")
  lines.join("\n")
}

pub fn refuse(edit connection: listener.Connection, reason: Rejection) {
  send_now(edit connection, "ERR {reason.name}\n")
}

// `send` alone holds a reply back while more requests are waiting, and those may take seconds.
pub fn send_now(edit connection: listener.Connection, reply: Str) {
  connection.send(reply)
  connection.flush()
}
