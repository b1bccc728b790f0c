// Tries the built server on real sockets. The program's path is in PROGRAM, and a free port is in
// PORT.
//
// The other files here are this script's modules. As scripts of their own they would run side by
// side, and their load would upset the timings and the shutdowns.
import settings
import ./connections
import ./flights
import ./process { start_server, stop_server }
import ./shutdowns
import ./timings

fn main() {
  program = Env.get("PROGRAM") else panic("PROGRAM isn't set")
  port = settings.port("PORT") else panic("PORT isn't set")

  server = start_server(program, port)
  timings.plan_the_hardest_ships(port)
  flights.check_all(port)
  stop_server(server)

  connections.check_all(program, port)
  shutdowns.check_all(program, port)
}
