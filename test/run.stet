// Runs the built server on a real socket. PROGRAM is its path, and PORT is a free port.
import exec
import settings
import tasks

fn main() {
  program = Env.get("PROGRAM") else panic("PROGRAM isn't set")
  port = settings.port("PORT") else panic("PORT isn't set")
  command = exec.any_program(program, ["--port", "{port}", "serve"])
  :started(server) = exec.start(command, exec.Start { output: :pipe, error: :inherit })
    else panic("the server didn't start")
  if Exec.stream(server, :output)?.next() is none { panic("the server didn't start") }

  :ok(socket) = Udp.connect("127.0.0.1", port) else panic("no socket")
  _ = Udp.write(socket, "STATUS")
  var reply = List<u8>()
  _ = tasks.limit_waits(10s, () => Udp.receive(socket, edit reply, 65_507))
  if not reply.contains("gate") { panic("no status") }
  if exec.stop(server, :term, 10s) is not :exited(0) { panic("the server didn't stop cleanly") }
}
