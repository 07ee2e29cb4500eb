// TOKENS=NAME:TOKEN,… beams --listen HOST:PORT --beams FILE
//
// Plans each flight's handovers between satellite beams. README.md describes the protocol.

import cli
import net
import tasks
import server/config
import server/listener
import ./flight
import ./ledger { Bookings, Ledger }
import ./lines
import ./network { Network }
import ./talk

data Options is cli.Cli {
  listen: net.Address,  // where calls connect
  beams: cli.File,      // the JSON file that lists the beams
}

// A flight's booking is only changed by its own Flight, whose methods say how.
claim never uses Bookings.open except [flight.Flight.open]

claim never uses Bookings.change_ask except [flight.Flight.change_ask]

claim never uses Bookings.revise except [
  flight.Flight.open,
  flight.Flight.revise,
  flight.Flight.change_ask,
  flight.Flight.improve,
]

// Only a call opens a flight, and it claims to check the token first.
claim never uses flight.Flight.open except [talk.handle_connection]

// The exit code is 2 for a bad setting, and 1 for any other failure.
fn main() {
  Options { listen: address, beams: file } = cli.read<Options>("beams")
  network = Network.load(file.path())
  Log.line("loaded {network.beams.size} beams")
  tokens = config.tokens_from_env("TOKENS")
  with Bookings = Ledger.new(network.beams.map(beam => beam.capacity)) {
    has_listened = listener.serve(
      address.host,
      address.port,
      talk.options,
      port => Console.line("listening on {address.line_with_port(port)}"),
      connection => talk.handle_connection(edit connection, network, tokens),
      talk.send_goodbye,
      background: lines.announce_minutes,
    )
    if not has_listened { tasks.quit(1) }
  }
}
