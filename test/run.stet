// Tries the built server on real sockets. Tests of behavior, races and failures are in src/.
import exec
import net
import settings

fn main() {
  program = Env.get("PROGRAM") else panic("PROGRAM isn't set")
  port = settings.port("PORT") else panic("PORT isn't set")
  command = exec.any_program(program, ["--listen", "127.0.0.1:{port}"])
  tokens = exec.EnvVar { name: "TOKENS", value: "oslo:token-for-oslo-0000" }
  how = exec.Start { output: :pipe, error: :inherit, settings: [tokens] }
  :started(server) = exec.start(command, how) else panic("the server didn't start")
  if Exec.stream(server, :output)?.next() is none { panic("the server didn't start") }

  client = net.connect("127.0.0.1", port)
  client.add("AUTH token-for-oslo-0000\n".bytes)
  if (client.next() else []).utf8_lossy() != "OK 0\n" { panic("the token was refused") }

  client.add("CONTACT pass sat oslo 4000000000000 4000000060000 100\n".bytes)
  if (client.next() else []).utf8_lossy() != "OK 0\n" { panic("the window was refused") }

  if exec.stop(server, :term, 10s) is not :exited(0) { panic("the server didn't stop cleanly") }
}
