// Tries the built server on real sockets. The program's path is in PROGRAM, and a free port in
// PORT.
import exec
import net
import settings
import unix

fn main() {
  program = Env.get("PROGRAM") else panic("PROGRAM isn't set")
  port = settings.port("PORT") else panic("PORT isn't set")
  command = exec.any_program(program, ["--listen", "127.0.0.1:{port}"])
  :started(server) = exec.start(command, exec.Start { output: :pipe, error: :inherit })
    else panic("the server didn't start")
  if Exec.stream(server, :output)?.next() is none { panic("the server didn't start") }

  client = net.connect("127.0.0.1", port)
  client.add("join den ann\n".bytes)
  _ = read_through(client, "ann joins")

  // On Windows, :term is a kill.
  stopped = exec.stop(server, :term, 10s)
  if stopped is not :exited(0) and Process.system() is not :windows {
    panic("the server didn't stop cleanly")
  }
}

// Returns all that a client receives until `marker` has arrived.
fn read_through(client: net.Conn, marker: Str) -> Text {
  var received = List<u8>()
  while not received.contains(marker) {
    received.extend(client.next() else panic("the server hung up early"))
  }

  received.utf8_lossy()
}
