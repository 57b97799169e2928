// TUTORS=NAME:TOKEN pitch-calls --listen HOST:PORT
//
// A shared tactics board for practicing the calls that teammates shout. README.md has the protocol.
import cli
import net
import system
import tasks
import server/config
import server/listener
import server/saved_state
import ./judge
import ./state { database, State }
import ./talk
import ./view

// The saved state is only changed by a connection's requests, whose claims are in src/talk.stet.
claim never uses saved_state.Database.change except [talk.Session.run]
claim never uses talk.Session.run except [talk.handle_connection]

// The calls and labels only change with a new board, and only these make one.
claim never uses State.publish except [
  State.rearrange,
  State.teach,
  State.ask,
  State.reveal_answers,
]

claim never uses State.ask except [State.quiz]
claim never uses State.reveal_answers except [State.quiz]

// Only these find out whether a call fits, and their claims say what they do during a question.
claim never uses judge.fits except [State.shout, State.quiz, view.board_lines, view.why_lines]

data Options is cli.Cli {
  listen: net.Address,  // where clients connect
}

fn serve(address: net.Address, tutors: config.Tokens) {
  has_listened = listener.serve(
    address.host,
    address.port,
    talk.options,
    port => Console.line("listening on {address.line_with_port(port)}"),
    connection => talk.handle_connection(edit connection, tutors),
    talk.send_goodbye,
  )
  if not has_listened { tasks.quit(1) }
}

fn main() {
  system.private_file_modes()  // so that this machine's other users can't read what it saves
  options = cli.read<Options>("pitch-calls")
  tutors = config.tokens_from_env("TUTORS")
  with saved_state.Store = database.open() {
    database.upkeep().run(() => serve(options.listen, tutors))
  }
}
