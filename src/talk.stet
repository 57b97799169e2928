// Handles one connection: it answers each request, and sends what has changed on the board. Only
// this task writes to its socket, so a slow client delays nobody else.
import error
import net
import tasks
import server/auth_throttle
import server/config
import server/listener
import server/rules
import ./refusal { Refusal }
import ./request { Request }
import ./state { database }
import ./view
import ./words { Language, Name }

const max_line_size = 1024

pub const options: listener.Options = listener.Options {
  shutdown_timeout: 4s,
  request_read_timeout: 60s,
  files_per_connection: 0,
  limits: tasks.Limits { cpu: :per_slice(10s), memory: 16 << 20 },
}

type Session { name: Name, language: Language, is_tutor: Bool = false, board_sent: Int = 0 }

pub fn handle_connection(edit connection: listener.Connection, tutors: config.Tokens) {
  connection.mark_idle()
  var session = join(connection.read_line(max_line_size)) catch Refusal(reason) {
    return connection.send("ERR {reason.name}\n")
  }

  connection.send("OK\n")
  connection.idle_timeout = forever  // A learner may only watch. TCP keepalive drops a dead one.
  loop {
    line = session.next_line(edit connection)
    if line.trim().is_empty() { continue }

    reply = session.run(request.parse(line), connection.socket, tutors) catch e {
      match e {
        // Each guess at a token costs a new connection.
        Refusal(:bad_token) => return connection.send("ERR bad_token\n")
        Refusal(reason) => ["ERR {reason.name}"]
        error.Error(failure) => {
          Log.line("can't save a change: {failure}")
          [if failure.had_no_effect() { "ERR not_saved" } else { "ERR maybe_saved" }]
        }
      }
    }

    send_lines(edit connection, reply)
  }
}

fn join(line: [u8]) -> Session {
  :join(name, language) = request.parse(line) else fail Refusal.join_first
  Session { name, language }
}

// Keeps the client up to date until it sends a line. One that's slow skips to the latest board.
fn Session.next_line(edit self, edit connection: listener.Connection) -> List<u8> {
  loop {
    @send_news(edit connection)
    connection.flush()
    news = database.watch(state => state.board.number != @board_sent) catch failure {
      Log.line("can't watch the board: {failure}")
      fail listener.EndReason.aborted
    }

    connection.mark_idle()
    return connection.read_line_or(max_line_size, news.key, () => news.is_due()) else continue
  }
}

fn Session.send_news(edit self, edit connection: listener.Connection) {
  state = database.state()
  if state.board.number != @board_sent {
    @board_sent = state.board.number
    send_lines(edit connection, view.board_lines(state, @language))
  }
}

// Returns the reply's lines, once any change is on disk.
fn Session.run(edit self, command: Request, socket: net.Conn, tutors: config.Tokens) -> List<Text> {
  match command {
    :join(_, _) => fail Refusal.already_joined
    :rearrange(how) => database.change(rules.no_caller(), (state, _) => state.rearrange(how))
    :list_calls => return view.call_lines(database.state(), @language) + ["OK"]
    :tutor(token) => {
      if auth_throttle.verify_token_text(socket, token, tutors) is not :valid(_) {
        fail Refusal.bad_token
      }

      @is_tutor = true
    }
    :teach(teaching) => {
      if not @is_tutor { fail Refusal.tutor_only }
      database.change(rules.no_caller(), (state, _) => state.teach(teaching))
    }
  }

  ["OK"]
}

fn send_lines(edit connection: listener.Connection, lines: [Text]) {
  connection.send("{lines.join("\n")}\n")
}

pub fn send_goodbye(socket: net.Conn, reason: listener.EndReason) {
  match reason {
    :full => _ = Net.write(socket, "BYE full\n")
    :too_long => _ = Net.write(socket, "BYE line_too_long\n")
    :draining => _ = Net.write(socket, "BYE shutting_down\n")
    :idle | :stopped(_) | :closed | :aborted => {}
  }
}
