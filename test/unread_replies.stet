// One caller asks for its longest routes on hundreds of connections, and reads none of the replies.
// That mustn't use up the memory that another caller's cancellation needs.
import exec
import tasks
import ./harness { confirm, flood, send_all, sign_in, with_server }

const epoch = 4_000_000_000_000
const end = epoch + 1_000_000
const chain_size = 2_000
const batch_count = 3_000

fn stop(i: Int) -> Text { i.zero_pad(32) }
fn long_route(i: Int) -> Text { "ROUTE long{i} {stop(0)} {stop(chain_size)} 1 bulk 0 {end}" }

// The batches move from each pass to the next as it's canceled.
fn cancel_despite(request: Str, connection_count: Int, pass: Int) {
  var stalled = flood("ops", connection_count)
  for edit client in stalled { client.send_unread("{request}\n".repeat(30)) }
  _ = tasks.sleep(5s)

  var station = sign_in("oslo")
  confirm(station.ask("CANCEL pass{pass}").size == batch_count, "every batch is reported")
  confirm(station.ask("WATCH 0").size == 201, "their owner gets a page of news")
}

fn main() {
  with_server([exec.EnvVar { name: "STET_MEMORY", value: "256M" }], () => {
    send_all("oslo", 4, i => "CONTACT pass{i} sat home {epoch + i * 10_000} {end} 1000")
    send_all("oslo", batch_count, i => "ROUTE b{i} sat home 1 bulk 0 {end}")
    send_all("ops", chain_size, i => "CONTACT {stop(i)} {stop(i)} {stop(i + 1)} {epoch} {end} 1000")
    send_all("ops", 10, long_route)

    cancel_despite("BATCH long0", 500, pass: 0)
    cancel_despite(long_route(0), 500, pass: 1)
    cancel_despite("WATCH 0", 100, pass: 2)
  })
}
