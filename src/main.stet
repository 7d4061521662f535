// adviser --listen HOST:PORT --people FILE --data FOLDER
//
// A relay that runs interviews between thesis students and advisers, and then matches them.
// README.md describes the protocol.
import cli
import net
import system
import tasks
import server/listener
import server/saved_state
import ./commands
import ./directory { Directory }
import ./hub
import ./matching
import ./privacy
import ./rankings
import ./state { database }
import ./talk
import ./timekeeper
import ./views

// Only these are given the rankings and the requests, and each passes on just what privacy.stet
// proves to hide them. So however new code would read a list, it has to be in a Query or a Command.
claim never uses saved_state.Store except [
  state.latest,
  state.watch_progress,
  talk.answer,
  saved_state.Database.change,
  saved_state.Database.attend,
]

// Nor is a ranking shown outside its owner's connection, or a matching tried that isn't MATCH's.
claim never uses rankings.Rankings.own_ranking except [views.own_ranking]
claim never uses views.own_ranking except [talk.run]
claim never uses matching.deferred_acceptance except [commands.run]

// The claims on `commands.run` would miss a change that was saved some other way.
claim never uses saved_state.Database.change except [talk.run, timekeeper.run]

// The claims on `hub.say` would miss a message that was passed on some other way.
claim never uses hub.Hub.tell except [hub.say, hub.Hub.catch_up]

data Options is cli.Cli {
  listen: net.Address,  // where people dial in
  people: cli.File,     // a line for each person: name, role (1 student, 2 adviser, 3 chair), token
  data: cli.File,       // the folder that holds this year's interviews, rankings and matches
}

fn serve(address: net.Address, directory: Directory) {
  has_listened = listener.serve(
    address.host,
    address.port,
    talk.options,
    port => Console.line("listening on {address.line_with_port(port)}"),
    connection => talk.handle_connection(edit connection, directory),
    talk.send_goodbye,
    background: timekeeper.run,
  )
  if not has_listened { tasks.quit(1) }
}

fn main() {
  system.private_file_modes()  // so that this machine's other users can't read the rankings
  options = cli.read<Options>("adviser")
  listed = directory.load(options.people.path())
  with saved_state.Store = database.open_in(options.data.path()),
      hub.Lines = hub.new(listed.roles) {
    database.upkeep().run(() => serve(options.listen, listed))
  }
}
