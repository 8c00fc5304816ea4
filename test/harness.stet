// What the scripts that try the built server share: run.stet here, and those in slow/.
import exec
import net
import settings

// Starts the program at PROGRAM on the port in PORT, and waits until it's listening.
pub fn start_server() -> (exec.Child, net.Port) {
  program = Env.get("PROGRAM") else panic("PROGRAM isn't set")
  port = settings.port("PORT") else panic("PORT isn't set")
  command = exec.any_program(program, ["--listen", "127.0.0.1:{port}"])
  :started(server) = exec.start(command, exec.Start { output: :pipe, error: :inherit })
    else panic("the server didn't start")
  if Exec.stream(server, :output)?.next() is none { panic("the server didn't start") }
  (server, port)
}

// Returns all that a client receives until `marker` has arrived.
pub fn read_through(client: net.Conn, marker: Str) -> Text {
  var received = List<u8>()
  while not received.contains(marker) {
    received.extend(client.next() else panic("the server hung up early"))
  }

  received.utf8_lossy()
}
