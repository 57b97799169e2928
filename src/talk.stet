// Handles one connection: it answers each request, and sends what has changed on the board. Only
// this task writes to its socket, so a slow client delays nobody else.
import error
import net
import tasks
import server/auth_throttle
import server/config
import server/listener
import server/rules
import server/saved_state
import ./refusal { Refusal }
import ./request { Request }
import ./screen { Screen }
import ./state { database, State }
import ./view
import ./words { Language, Name }

const max_line_size = 1024

pub const options: listener.Options = listener.Options {
  shutdown_timeout: 4s,
  request_read_timeout: 60s,
  files_per_connection: 0,
  memory_per_connection: 6 << 20,  // A full Screen, and a backlog of verdicts.
  limits: tasks.Limits { cpu: :per_slice(10s), memory: 16 << 20 },
}

type Session {
  name: Name,
  language: Language,
  is_tutor: Bool = false,
  screen: Screen = Screen(),
  shouts_heard: Int,
  answers_counted: Int = 0,
}

pub fn handle_connection(edit connection: listener.Connection, tutors: config.Tokens) {
  // The calls are only changed once a tutor's token has been accepted on this connection.
  claim before State.teach(_, _) { auth_throttle.verify_token_text returned :valid(_) }

  // The same goes for the drills and their names, asking, revealing and clearing.
  claim before State.quiz(_, _) { auth_throttle.verify_token_text returned :valid(_) }
  claim before State.drill_names(_) { auth_throttle.verify_token_text returned :valid(_) }

  // Nothing else records a board or writes its lines.
  claim never uses Screen.show except [Session.catch_up]
  claim never uses view.board_lines except [Session.catch_up]
  claim never uses Session.catch_up except [Session.next_line]

  connection.mark_idle()
  var session = join(connection.read_line(max_line_size)) catch Refusal(reason) {
    return connection.send("ERR {reason.name}\n")
  }

  connection.send("OK\n")
  connection.idle_timeout = forever  // A learner may only watch. TCP keepalive drops a dead one.
  loop {
    invariant if session.is_tutor { auth_throttle.verify_token_text returned :valid(_) }

    line = session.next_line(edit connection)
    if request.is_blank_line(line) { continue }

    reply = session.run(parse_request(line), connection.socket, tutors) catch e {
      match e {
        // Each guess at a token costs a new connection.
        Refusal(:bad_token) => return connection.send("ERR bad_token\n")
        Refusal(reason) => ["ERR {reason.name}"]
        error.Error(failure) => {
          Log.line("can't save a change: {failure}")
          [if failure.had_no_effect() { "ERR not_saved" } else { "ERR maybe_saved" }]
        }
      }
    }

    send_lines(edit connection, reply)
  }
}

fn join(line: [u8]) -> Session {
  :join(name, language) = request.parse(line) else fail Refusal.join_first
  Session { name, language, shouts_heard: database.state().shout_count }
}

// A refused line gets a second try while the club has a call that only punctuation can name.
fn parse_request(line: [u8]) -> Request {
  request.parse(line) catch refusal {
    if not database.state().has_wordless_call() { fail refusal }
    request.parse_allowing_punctuation(line)
  }
}

// Keeps the client up to date until it sends a line. One that's slow skips to the latest board.
fn Session.next_line(edit self, edit connection: listener.Connection) -> List<u8> {
  // The lines of each catching up are sent once, before the next and before a request is read.
  claim before send_lines(_, lines) { last Session.catch_up returned news and lines == news }
  claim before send_lines(_, _) { Session.catch_up.calls.size == send_lines.calls.size + 1 }
  claim before listener.Connection.read_line_or(_, _, _, _) {
    Session.catch_up.calls.size == send_lines.calls.size and send_lines never failed
  }

  claim if succeeds {
    Session.catch_up.calls.size == send_lines.calls.size and send_lines never failed
  }

  loop {
    send_lines(edit connection, @catch_up(database.state()))
    connection.flush()
    news = database.watch(state => @is_behind(state)) catch failure {
      Log.line("can't watch the board: {failure}")
      fail listener.EndReason.aborted
    }

    connection.mark_idle()
    return connection.read_line_or(max_line_size, news.key, () => news.is_due()) else continue
  }
}

fn Session.is_behind(self, state: State) -> Bool {
  state.board.number != @screen.latest()
    or state.shout_count != @shouts_heard
    or state.answer_count() != @answers_counted
}

// Returns the lines that the client has yet to be sent.
fn Session.catch_up(edit self, state: State) -> List<Text> {
  // A board is recorded exactly when its lines are returned, and no verdict is skipped or repeated.
  spec verdicts = view.verdicts_after(state, old @shouts_heard, old @language)
  claim if state.board.number == (old @screen).latest() {
    identical(@screen, old @screen)
      and if state.answer_count() == old @answers_counted {
        result == verdicts
      } else {
        result == verdicts + [view.question_line(state)]
      }
  } else {
    result == verdicts + view.board_lines(state, @language)
      and @screen.has_added(old @screen, state.board)
  }

  claim identical(self, Session {
    ..old self,
    screen: @screen,
    shouts_heard: state.shout_count,
    answers_counted: state.answer_count(),
  })

  var lines = view.verdicts_after(state, @shouts_heard, @language)
  @shouts_heard = state.shout_count
  if state.board.number != @screen.latest() {
    @screen.show(state.board)
    lines.append(view.board_lines(state, @language))
  } else if state.answer_count() != @answers_counted {
    lines.push(view.question_line(state))
  }

  @answers_counted = state.answer_count()
  lines
}

// Returns the reply's lines, once any change is on disk.
fn Session.run(edit self, command: Request, socket: net.Conn, tutors: config.Tokens) -> List<Text> {
  // A shout is judged against the board that it names, as this client was sent it.
  claim before State.shout(_, _, judged, _) {
    command is :shout(named, _) and (old @screen).find(named) is some(shown) and judged == shown
  }

  // The shouter is told the verdict that was kept for everyone, unless it waits for the reveal.
  claim if succeeds and command is :shout(_, words) {
    any State.shout(_, learner, _, phrase) returned verdict {
      learner == @name
        and phrase == words
        and result == [
          match verdict {
            some(given) => if given.is_right { "OK right" } else { "OK wrong" }
            none => "OK noted"
          },
        ]
    }
  }

  // An explanation is of the board that it names, in this client's language, and saves nothing.
  claim if command is :explain(_) { saved_state.Database.change never called }
  claim if command is :explain(named) {
    if (old @screen).find(named) is some(shown) {
      view.why_lines(seen: shown) called
    } else {
      fails
    }
  }

  claim if succeeds and command is :explain(named) {
    any view.why_lines(_, explained, language) returned lines {
      (old @screen).find(named) is some(shown)
        and explained == shown
        and language == @language
        and result == lines + ["OK"]
    }
  }

  // A request makes just the change that it asks for, and gets OK only once that's been saved.
  claim before State.rearrange(_, how) { command == :rearrange(how) }
  claim before State.teach(_, teaching) { command == :teach(teaching) }
  claim before State.quiz(_, step) { command == :quiz(step) }
  claim if succeeds and command is :rearrange(_) { State.rearrange returned _ }
  claim if succeeds and command is :teach(_) { State.teach returned _ }
  claim if succeeds and command is :quiz(_) { State.quiz returned _ }
  claim if succeeds { saved_state.Database.change never failed }

  // The token that's checked is the one that was sent.
  claim before auth_throttle.verify_token_text(_, checked, known) {
    command is :tutor(sent) and checked == sent and identical(known, tutors)
  }

  // That token isn't saved, sent back or kept in the session.
  claim if command is :tutor(_) {
    saved_state.Database.change never called and if succeeds { result == ["OK"] }
  }

  claim identical(self, Session { ..old self, is_tutor: @is_tutor })

  // Only a valid token makes a tutor, and only a tutor teaches or sets questions.
  claim if @is_tutor and not old @is_tutor { auth_throttle.verify_token_text returned :valid(_) }
  claim if not old @is_tutor { State.teach never called }
  claim if not old @is_tutor { State.quiz never called and State.drill_names never called }

  match command {
    :join(_, _) => fail Refusal.already_joined
    :rearrange(how) => database.change(rules.no_caller(), (state, _) => state.rearrange(how))
    :shout(number, phrase) => {
      seen = @screen.find(number) else fail Refusal.unknown_board
      verdict = database.change(rules.no_caller(), (state, _) => state.shout(@name, seen, phrase))
      return [if verdict is some(given) { "OK {view.outcome(given)}" } else { "OK noted" }]
    }
    :explain(number) => {
      seen = @screen.find(number) else fail Refusal.unknown_board
      return view.why_lines(database.state(), seen, @language) + ["OK"]
    }
    :list_calls => return view.call_lines(database.state(), @language) + ["OK"]
    :tutor(token) => match auth_throttle.verify_token_text(socket, token, tutors) {
      :valid(_) => @is_tutor = true
      :invalid => fail Refusal.bad_token
      :try_later => fail Refusal.try_later
    }
    :teach(teaching) => {
      if not @is_tutor { fail Refusal.tutor_only }
      database.change(rules.no_caller(), (state, _) => state.teach(teaching))
    }
    :quiz(step) => {
      if not @is_tutor { fail Refusal.tutor_only }
      database.change(rules.no_caller(), (state, _) => state.quiz(step))
    }
    :list_drills => {
      if not @is_tutor { fail Refusal.tutor_only }
      return view.drill_lines(database.state()) + ["OK"]
    }
    :list_scores => return view.score_lines(database.state()) + ["OK"]
  }

  ["OK"]
}

fn send_lines(edit connection: listener.Connection, lines: [Text]) {
  claim before listener.Connection.send(_, bytes) { bytes == lines.join("\n") + "\n" }
  claim if succeeds and lines.size > 0 { listener.Connection.send returned _ }

  if not lines.is_empty() { connection.send("{lines.join("\n")}\n") }
}

pub fn send_goodbye(socket: net.Conn, reason: listener.EndReason) {
  match reason {
    :full => _ = Net.write(socket, "BYE full\n")
    :too_long => _ = Net.write(socket, "BYE line_too_long\n")
    :draining => _ = Net.write(socket, "BYE shutting_down\n")
    :idle | :stopped(_) | :closed | :aborted => {}
  }
}
