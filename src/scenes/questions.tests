// Saving drills and asking them. answers.tests goes on from there.
import server/scenarios { close, power_loss, send_sigterm, start }
import ../main {
  ask_press, exchange, expect_all_get, join, join_as_tutor, kickoff, pressed, race, receive,
  save_drills, send, start_lesson, start_sample_lesson, teach, verdicts_in, with_server,
}

with scenarios

// ## Drills

test "drills match exactly, are listed in byte order, and outlast a power failure" {
  with_server(() => {
    start_lesson()
    for name in ["😀", "ｂ", "é", "b2", "b10", "b", "B", "b", "gone"] {
      expect send("tess", "SAVE {name}") == ["OK"]
    }

    expect send("tess", "FORGET Gone") == ["ERR unknown_drill"]
    expect send("tess", "FORGET gone") == ["OK"]
    power_loss()
    start([])
    start_lesson("tom")
    expect send("tom", "DRILLS")
      == ["B", "b", "b10", "b2", "é", "ｂ", "😀"].map(name => "DRILL {name}") + ["OK"]
  })
}

// ## Asking

test "only a tutor asks, and only a saved drill that some call fits" {
  with_server(() => {
    save_drills()
    expect send("tess", "DRILLS") == ["DRILL kickoff", "DRILL loose", "DRILL press", "OK"]
    for (line, reply) in [
      ("ASK loose", "ERR nothing_fits"),
      ("ASK Press", "ERR unknown_drill"),
      ("ASK press twice", "ERR bad_arguments"),
      ("REVEAL", "ERR no_question"),
      ("FORGET loose", "OK"),
      ("FORGET loose", "ERR unknown_drill"),
    ] {
      expect send("tess", line) == [reply]
    }

    for line in ["SAVE x", "FORGET press", "DRILLS", "ASK press", "REVEAL", "CLEAR"] {
      expect send("Ana", line) == ["ERR tutor_only"]
    }

    expect join("bo")[0].starts_with("BOARD 31 ")
  })
}

test "a question's board has no marks or calls, and nothing changes until it's revealed" {
  with_server(() => {
    save_drills()
    calls = send("Ana", "CALLS")
    teach("ASK press")
    expect_all_get(["Ana", "Ken"], ["BOARD 32 {pressed}", "QUESTION 32 0"])
    expect join("bo") == ["BOARD 32 {pressed}", "QUESTION 32 0"]

    for line in ["MOVE a9 0 30", "MIRROR", "RESET"] {
      for name in ["Ana", "tess"] { expect send(name, line) == ["ERR question_open"] }
    }

    for line in [
      "DEFINE time = open",
      "LABEL es nothing = nada",
      "DROP time",
      "DROP nothing",
      "SAVE x",
      "FORGET press",
      "FORGET nowhere",
      "ASK press",
      "ASK loose",
      "ASK nowhere",
      "CLEAR",
    ] {
      expect send("tess", line) == ["ERR question_open"]
      expect send("Ana", line) == ["ERR tutor_only"]
    }

    expect send("Ana", "REVEAL") == ["ERR tutor_only"]
    expect send("Ana", "MOVE a9 0 99") == ["ERR bad_arguments"]
    expect send("Ana", "CALLS") == calls and calls.size == 8
    expect send("tess", "DRILLS") == ["DRILL kickoff", "DRILL loose", "DRILL press", "OK"]
  })
}

test "a question outlasts its tutor's connection, and any tutor can reveal it" {
  with_server(() => {
    ask_press()
    close("tess")
    join_as_tutor("tom")
    expect send("tom", "REVEAL")[0] == "OK"

    lines = receive("Ana")
    expect lines.size == 3 and lines[0] == "BOARD 33 {pressed}" and lines[1].starts_with("MARKS ")
    expect lines[2] == "FITS ¡atrás! | ¡te llegan! | ¡a tu izquierda!"
    expect send("Ana", "RESET")[..2] == ["OK", "BOARD 34 {kickoff}"]
  })
}

test "a drill is asked as it was last saved, if a call fits it the way round that it's asked" {
  with_server(() => {
    join_as_tutor()
    for line in ["MOVE ball 0 20", "SAVE x", "RESET", "SAVE x"] { teach(line) }
    expect send("tess", "ASK x") == ["ERR nothing_fits"]

    teach("DEFINE right = open right within 20")
    expect send("tess", "ASK x") == ["ERR nothing_fits"]
    expect send("tess", "ASK x mirrored")[1].contains(" h10=10,-3 ")
    teach("REVEAL")
    expect send("tess", "ASK x") == ["ERR nothing_fits"]
  })
}

test "a move that races with a question comes before it or is refused" {
  with_server(() => {
    save_drills()
    heard = race([("Ana", "RESET"), ("tess", "ASK press")])
    number = if heard[0].has("ERR question_open") { 32 } else { 33 }
    expect receive("Ken").last_items(2) == ["BOARD {number} {pressed}", "QUESTION {number} 0"]
  })
}

test "a shout that races with a question is shown before it or is refused" {
  with_server(() => {
    start_lesson()
    teach("SAVE x")
    for name in ["Ana", "Ken"] { _ = join(name) }
    heard = race([("Ana", "SHOUT 3 time"), ("tess", "ASK x")])
    expect heard[0].has("OK right") != heard[0].has("ERR question_open")

    lines = receive("Ken")
    expect verdicts_in(lines).size == if heard[0].has("OK right") { 1 } else { 0 }
    expect lines.last_items(2) == ["BOARD 4 {kickoff}", "QUESTION 4 0"]
  })
}

test "a client that stops reading gets each question's verdicts, and then the latest question" {
  with_server(() => {
    start_lesson()
    _ = join("slow")
    teach("SAVE x")
    for _ in 0..4 { _ = exchange("tess", "MIRROR\n".repeat(100)) }
    for line in ["ASK x", "SHOUT 404 time", "REVEAL", "ASK x"] { _ = send("tess", line) }
    expect send("tess", "SHOUT 406 man on") == ["OK noted", "QUESTION 406 1"]

    lines = receive("slow")
    expect verdicts_in(lines) == ["VERDICT 404 tess right time | time"]
    expect lines.last_items(2) == ["BOARD 406 {kickoff}", "QUESTION 406 1"]
  })
}

// ## What a question hides

// Returns all that Ana and a newcomer are sent during a question, which is about the same position
// each time. The drill's name, whether `time` fits, and what the two learners answer all vary.
fn heard_before_reveal(drill: Str, time: Str, calls: (Str, Str)) -> List<Text> {
  send_sigterm()
  start(["DATA=data/{drill}"])
  start_lesson()
  for line in ["DEFINE back = open", "DEFINE time = {time}", "SAVE {drill}", "ASK {drill}"] {
    teach(line)
  }

  var heard = join("ana")
  expect send("ken", "JOIN ken en\nSHOUT 6 {calls.0}").has("OK noted")
  for line in [
    "EXPLAIN 6",
    "SHOUT 6 {calls.1}",
    "EXPLAIN 6",
    "SHOUT 6 time",
    "SCORES",
    "DRILLS",
    "REVEAL",
    "MIRROR",
  ] {
    heard.append(send("ana", line))
  }

  heard.append(join("bo"))
  for name in ["tess", "ken", "ana", "bo"] { close(name) }

  heard
}

test "before the reveal, what a learner is sent doesn't depend on what fits or was answered" {
  with_server(() => {
    time = each("no pressure within 8", "pressure")
    calls = (each("back", "time"), each("back", "time"))
    expect heard_before_reveal("one", time, calls)
      == heard_before_reveal("another", "no pressure within 8", ("time", "time"))
  })
}

test "a learner who joins after the drill is saved and the board is reset never sees its FITS" {
  with_server(() => {
    start_sample_lesson()
    for line in ["MOVE a9 0 3", "SAVE press", "RESET"] { teach(line) }
    expect join("Ana", "es")[0] == "BOARD 31 {kickoff}"
    teach("ASK press")
    expect receive("Ana") == ["BOARD 32 {pressed}", "QUESTION 32 0"]
  })
}
