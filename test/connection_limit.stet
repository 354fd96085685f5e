// A caller may have 256 connections signed in, and each frees its place however it ends.
import tasks
import ./harness { Client, confirm, connect, Server, sign_in, take_every_place, try_sign_in }
import ./requests { contact, route }

type Ending =
  | closed
  | reset
  | closed_while_watching
  | reset_while_watching
  | unknown_command
  | long_line

fn end_connection(take client: Client, ending: Ending) {
  match ending {
    :closed => client.close()
    :reset => client.reset()
    :closed_while_watching => {
      start_watching(edit client)
      client.close()
    }
    :reset_while_watching => {
      start_watching(edit client)
      client.reset()
    }
    :unknown_command =>
      confirm(client.status_of("HELLO") == "ERR unknown" and client.is_closed(), "it's closed")
    :long_line => {
      client.send("x".repeat(2_000))
      confirm(client.is_closed(), "it's closed")
    }
  }
}

fn start_watching(edit client: Client) {
  client.send("WATCH 0")
  _ = tasks.sleep(200ms)
}

fn refuse_one_more(edit signed_in: Client) {
  var extra = connect(), stranger = connect()
  status = extra.status_of("AUTH token-for-bob-0000\n{contact("p", "sat", "gs")}")
  confirm(status == "ERR busy" and extra.is_closed(), "one more connection is refused")
  confirm(signed_in.status_of("CANCEL p") == "ERR missing", "its later line isn't run")
  confirm(try_sign_in("ann") is not none, "another caller can sign in")
  confirm(stranger.status_of("AUTH wrong") == "ERR auth", "a wrong token is told so")
}

// If a refused connection left anything behind, it would add up.
fn refuse_thousands_more() {
  for _ in 0..12_000 {
    confirm(try_sign_in("bob") is none, "each further connection is refused")
  }
}

fn watch_half_closed(edit watcher: Client, edit sender: Client) {
  watcher.send("WATCH 0")
  watcher.close_sending_side()
  _ = tasks.sleep(1s)
  confirm(try_sign_in("bob") is none, "a connection that's still reading keeps its place")

  _ = sender.ask(contact("p", "sat", "gs"))
  booked = sender.ask(route("b", "sat", "gs"))
  confirm(watcher.reply_to("WATCH 0") == ["CURSOR 1"] + booked, "it gets its news")
}

fn main() {
  Server(memory: "1G").run(() => {
    var clients = take_every_place("bob")
    refuse_one_more(edit clients[0])
    refuse_thousands_more()
    for ending in Ending.all {
      end_connection(clients.remove(0), ending)
      ended_at = Clock.monotonic()
      clients.push(sign_in("bob"))
      confirm(Clock.monotonic() - ended_at < 10s, "a place is soon free after {ending.name}")
      confirm(try_sign_in("bob") is none, "only one place is free after {ending.name}")
    }

    watch_half_closed(edit clients[0], edit clients[1])
  })
}
