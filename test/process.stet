// Starts and stops the built server.
import exec
import net
import unix

pub fn start_server(
  program: Str,
  port: net.Port,
  limits: List<exec.ResourceLimit> = [],
) -> exec.Child {
  command = exec.any_program(program, ["--listen", "127.0.0.1:{port}"])
  :started(server) = exec.start(command, exec.Start { output: :pipe, error: :inherit, limits })
    else panic("the server didn't start")
  if Exec.stream(server, :output)?.next() is none { panic("the server didn't start") }
  server
}

pub fn stop_server(server: exec.Child, signal: unix.SignalKind = :term) {
  if exec.stop(server, signal, 10s) is not :exited(0) { panic("the server didn't stop cleanly") }
}
