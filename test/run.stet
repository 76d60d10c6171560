// Tries the built server on real sockets. PROGRAM is its path, and PORT is a free port.
import exec
import net
import settings

fn main() {
  program = Env.get("PROGRAM") else panic("PROGRAM isn't set")
  port = settings.port("PORT") else panic("PORT isn't set")
  command =
    exec.any_program(program, ["--control", "127.0.0.1:{port}", "--listen", "127.0.0.1:{port + 1}"])
  :started(server) = exec.start(command, exec.Start { output: :pipe, error: :inherit })
    else panic("the server didn't start")
  var ready = List<u8>()
  while not ready.contains("for operators") {
    ready.extend(Exec.stream(server, :output)?.next() else panic("the server didn't start"))
  }

  operator = net.connect("127.0.0.1", port)
  operator.add("TRAIL 64 1000\n".bytes)
  if (operator.next() else []) != "OK 1\n" { panic("the window wasn't announced") }

  if exec.stop(server, :term, 10s) is not :exited(0) { panic("the server didn't stop cleanly") }
}
