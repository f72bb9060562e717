// HOST_TOKENS=NAME:TOKEN escape-room --room FILE --listen HOST:PORT
//
// Plays the props of an escape room over a text console. README.md describes the commands.
import cli
import net
import settings
import tasks
import server/config
import server/listener
import ./checklist
import ./controller { Controller }
import ./description { Description }
import ./game { Game }
import ./report
import ./room { Flaw }
import ./secrecy
import ./state { Shared }
import ./talk
import ./timekeeper
import ./views

// The host's controls and reports have one way in, which only a host is proved to reach.
claim never uses state.State.override except [talk.Session.respond_to_host]
claim never uses state.State.misses_from except [talk.Session.respond_to_host]
claim never uses report.of_game except [talk.Session.respond_to_host]
claim never uses report.summary except [talk.Session.respond_to_host]
claim never uses views.status except [talk.Session.respond_to_host]
claim never uses checklist.steps except [talk.Session.respond_to_host]

// Only a command asks for a hint.
claim never uses state.State.give_hint except [talk.Session.respond]

// Puzzles are fired and reset only where a claim says exactly when.
claim never uses Game.fire except [Controller.play, Controller.override]
claim never uses Game.reset except [Controller.override]
claim never uses Controller.play except [state.State.play]
claim never uses Controller.override except [state.State.override]

data Options is cli.Cli {
  room: cli.File,       // the designer's description of the room, in JSON
  listen: net.Address,  // where players and hosts connect
}

// The exit code is 2 for a bad option or room, and 1 for any other failure.
fn main() { run_server(talk.options) }

fn run_server(listener_options: listener.Options) {
  Options { room: file, listen: address } = cli.read<Options>("escape-room")
  new_game = Game(settings.json_file<Description>(file.path()).to_room()) catch Flaw(flaw) {
    fail config.exit_error(2, "the room has a flaw in {flaw.name}: {flaw.problem}")
  }

  host_tokens = config.tokens_from_env("HOST_TOKENS")
  with Shared = state.new(new_game) {
    has_listened = listener.serve(
      address.host,
      address.port,
      listener_options,
      port => Console.line("listening on {address.line_with_port(port)}"),
      connection => talk.handle_connection(edit connection, host_tokens),
      talk.send_goodbye,
      background: timekeeper.watch_the_clock,
    )
    if not has_listened { tasks.quit(1) }
  }
}
