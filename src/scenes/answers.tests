// Answering a question, the reveal and the scores.
import server/scenarios { close, set_disk_fault, wait }
import ../main {
  ask_press, ask_time, expect_all_get, join, join_as_tutor, kickoff, pressed, race, receive,
  restart_lesson, send, start_sample_lesson, teach, verdicts_in, with_server,
}

with scenarios

// Asks `press`, which Ana answers rightly and Ken wrongly.
fn answer_press() {
  ask_press()
  expect send("Ana", "SHOUT 32 man of") == ["ERR unknown_call"]
  expect send("Ana", "SHOUT 32 Man on!") == ["OK noted", "QUESTION 32 1"]
  expect_all_get(["tess", "Ken"], ["QUESTION 32 1"])
  expect send("Ken", "SHOUT 32 time") == ["OK noted", "QUESTION 32 2"]
  expect_all_get(["tess", "Ana"], ["QUESTION 32 2"])
}

// Returns the SCORE lines that a newcomer gets.
fn scores() -> List<Text> {
  _ = join("scorer")
  lines = send("scorer", "SCORES")
  close("scorer")
  expect lines.last() == "OK"
  copy lines[..lines.size - 1]
}

// ## Answers

test "a name has one answer over all connections, and no verdict is shown" {
  with_server(() => {
    answer_press()
    expect send("other", "JOIN Ana pt") == ["OK", "BOARD 32 {pressed}", "QUESTION 32 2"]
    expect send("other", "SHOUT 32 go back") == ["ERR already_answered"]
    expect send("other", "SHOUT 32 go") == ["ERR unknown_call"]
    expect send("other", "SHOUT 29 time") == ["ERR unknown_board"]

    expect send("Ken", "SHOUT 29 time") == ["ERR question_open"]
    expect receive("Ana").is_empty()

    // Names match exactly, and a tutor may answer too.
    _ = join("ana")
    expect send("ana", "SHOUT 32 time") == ["OK noted", "QUESTION 32 3"]
    expect send("tess", "SHOUT 32 time").last_items(2) == ["OK noted", "QUESTION 32 4"]
  })
}

test "answers outlast a kill, and everyone gets their verdicts at the reveal" {
  with_server(() => {
    answer_press()
    expect restart_lesson() == ["BOARD 32 {pressed}", "QUESTION 32 2"]
    expect send("Ken", "SHOUT 32 man on") == ["ERR already_answered"]

    teach("REVEAL")
    reasons: List<Text> = ["AT {pressed}", "BECAUSE h9=carrier a9=pressing"]
    expect receive("Ana")
      == ["VERDICT 32 Ana right man on | ¡te llegan!"]
        + reasons
        + ["VERDICT 32 Ken wrong time | ¡solo!"]
        + reasons
        + [
          "BOARD 33 {pressed}",
          "MARKS h1=open h2=open h3=open h4=open h5=open h6=open h7=open h8=open h9=carrier "
            + "h10=open h11=open a9=pressing",
          "FITS ¡atrás! | ¡te llegan! | ¡a tu izquierda!",
        ]
    expect verdicts_in(receive("Ken")).size == 2

    // A late shout is judged at once.
    expect send("Ken", "SHOUT 32 man on")[0] == "OK right"
    expect receive("Ana") == ["VERDICT 32 Ken right man on | ¡te llegan!"] + reasons
    expect send("tess", "REVEAL").last() == "ERR no_question"
  })
}

// Follows board 33 with a mirrored question, and then one that nobody answers, to end on board 37.
fn ask_kickoff_twice() {
  teach("ASK kickoff mirrored")
  board = receive("Ana").last_items(2)[0]
  expect board.starts_with("BOARD 34 ") and board.contains(" h10=10,-3 ")
  expect send("Ken", "SHOUT 34 on your right").has("OK noted")
  expect send("Ana", "SHOUT 34 on your left").has("OK noted")
  teach("REVEAL")
  lines = receive("Ana")
  expect verdicts_in(lines) == [
    "VERDICT 34 Ken right on your right | ¡a tu derecha!",
    "VERDICT 34 Ana wrong on your left | ¡a tu izquierda!",
  ]
  expect lines[6] == board.replace("BOARD 34", "BOARD 35")
  expect lines[8] == "FITS ¡a tu derecha! | ¡solo!"
  expect verdicts_in(receive("Ken")).size == 2

  teach("ASK kickoff")
  expect receive("Ana") == ["BOARD 36 {kickoff}", "QUESTION 36 0"]
  teach("REVEAL")
  expect receive("Ana")[0] == "BOARD 37 {kickoff}"
}

test "a mirrored question leaves its drill alone, and verdicts come in the order of answering" {
  with_server(() => {
    answer_press()
    teach("REVEAL")
    ask_kickoff_twice()
  })
}

test "a late shout for one question isn't an answer to the next" {
  with_server(() => {
    ask_press()
    for line in ["REVEAL", "ASK press"] { teach(line) }
    _ = receive("Ana")
    expect send("Ana", "SHOUT 32 time") == ["ERR question_open"]
    expect send("Ana", "SHOUT 34 man on") == ["OK noted", "QUESTION 34 1"]
  })
}

// ## Scores

test "scores only count answers, and only once they're revealed" {
  with_server(() => {
    answer_press()
    expect send("Ken", "SHOUT 29 time") == ["ERR question_open"]
    expect scores().is_empty()

    _ = restart_lesson()
    teach("REVEAL")
    expect scores() == ["SCORE Ana 1 1", "SCORE Ken 0 1"]
    expect send("Ken", "SHOUT 32 man on").has("OK right")
    expect send("tess", "REVEAL").last() == "ERR no_question"
    expect scores() == ["SCORE Ana 1 1", "SCORE Ken 0 1"]

    ask_kickoff_twice()
    expect scores() == ["SCORE Ana 1 2", "SCORE Ken 1 2"]
  })
}

test "a learner who's away at the reveal is scored, but isn't sent the verdict later" {
  with_server(() => {
    start_sample_lesson()
    _ = join("Ana", "es")
    expect send("Ana", "MOVE a9 0 3")[0] == "OK"
    for line in ["SAVE press", "DEFINE man on = pressure within 3", "ASK press"] { teach(line) }
    expect send("Ana", "SHOUT 32 man on").has("OK noted")
    close("Ana")

    // The drill is judged by the calls of the day, and not by those that it was saved with.
    expect send("tess", "REVEAL")[..5] == [
      "QUESTION 32 1",
      "OK",
      "VERDICT 32 Ana wrong man on | man on",
      "AT {pressed}",
      "BECAUSE h9=carrier a9=distant",
    ]

    lines = join("Ana", "es")
    expect lines.size == 3 and lines[0] == "BOARD 33 {pressed}"
    expect send("Ana", "SCORES") == ["SCORE Ana 0 1", "OK"]
    expect send("Ana", "EXPLAIN 32") == ["ERR unknown_board"]
  })
}

test "when 500 names have a score or an answer, only they can answer until the scores are cleared" {
  set_time_limit(120s)
  with_server(() => {
    answer_press()
    for line in ["REVEAL", "FORGET loose"] { teach(line) }
    ask_kickoff_twice()
    teach("ASK kickoff")
    for i in 1..=499 {
      lines = send("n{i}", "JOIN n{i} en\nSHOUT 38 time")
      expect lines[3] == if i < 499 { "OK noted" } else { "ERR too_many" }
      close("n{i}")
    }

    expect send("again", "JOIN n498 en\nSHOUT 38 time").last() == "ERR already_answered"
    expect send("Ana", "SHOUT 38 time").last_items(2) == ["OK noted", "QUESTION 38 499"]
    teach("REVEAL")
    names = List.filled_by(498, i => "n{i + 1}") + ["Ana"]
    expect verdicts_in(receive("Ken")) == names.map(name => "VERDICT 38 {name} right time | time")
    expect scores().size == 500
    expect scores()[..4] == ["SCORE Ana 2 3", "SCORE Ken 1 2", "SCORE n1 1 1", "SCORE n10 1 1"]

    expect send("tess", "CLEAR") == ["OK"]
    expect restart_lesson()[0] == "BOARD 39 {kickoff}"
    expect scores().is_empty()
    expect send("tess", "DRILLS") == ["DRILL kickoff", "DRILL press", "OK"]
    teach("ASK kickoff")
    expect send("n499", "JOIN n499 en\nSHOUT 40 time")[3] == "OK noted"
  })
}

// ## Races and failures

test "when one name answers on several connections at once, just one answer counts" {
  with_server(() => {
    ask_time()
    for name in ["Ana", "Ken"] { _ = join(name) }
    _ = send("other", "JOIN Ana pt")
    heard = race([("Ana", "SHOUT 4 time"), ("other", "SHOUT 4 man on"), ("Ken", "SHOUT 4 man on")])
    for lines in heard {
      expect lines.has("OK noted") != lines.has("ERR already_answered")
      expect lines.last_where(line => line.starts_with("QUESTION")) == "QUESTION 4 2"
    }

    noted = heard.map(lines => lines.has("OK noted"))
    expect noted[0] != noted[1] and noted[2]
    teach("REVEAL")
    expect scores() == ["SCORE Ana {if noted[0] { 1 } else { 0 }} 1", "SCORE Ken 0 1"]
  })
}

test "a shout that races with two reveals is shown once, and scored just if it was noted" {
  with_server(() => {
    ask_time()
    for name in ["Ana", "Ken"] { _ = join(name) }
    join_as_tutor("tom")
    heard = race([("Ana", "SHOUT 4 time"), ("tess", "REVEAL"), ("tom", "REVEAL")])
    expect heard[0].has("OK noted") != heard[0].has("OK right")
    expect heard[1].has("ERR no_question") != heard[2].has("ERR no_question")
    expect verdicts_in(receive("Ken")) == ["VERDICT 4 Ana right time | time"]
    expect scores() == if heard[0].has("OK noted") { ["SCORE Ana 1 1"] } else { [] }
  })
}

test "whatever fails, an answer that's sent again counts once, and a noted one stands" {
  with_server(() => {
    ask_time()
    _ = join("ana")
    first = simulate(() => send("ana", "SHOUT 4 time"))

    is_kept =
      send("again", "JOIN ana en\nSHOUT 4 man on")[2..] == ["QUESTION 4 1", "ERR already_answered"]
    expect is_kept or not first.has("OK noted")
    expect not (is_kept and first.has("ERR not_saved"))
    join_as_tutor("tom")
    expect send("tom", "REVEAL").last() == "FITS time"
    expect scores() == [if is_kept { "SCORE ana 1 1" } else { "SCORE ana 0 1" }]
  })
}

test "whatever fails, a reveal happens wholly or not at all, and scores an answer once" {
  with_server(() => {
    ask_time()
    expect send("ana", "JOIN ana en\nSHOUT 4 time").has("OK noted")
    reply = simulate(() => send("tess", "REVEAL"))

    if join("eva")[1] == "QUESTION 4 1" {
      expect not reply.has("OK") and verdicts_in(reply + receive("ana")).is_empty()
      expect scores().is_empty()
      join_as_tutor("tom")
      expect send("tom", "REVEAL").has("VERDICT 4 ana right time | time")
    }

    expect join("bo")[0] == "BOARD 5 {kickoff}"
    expect scores() == ["SCORE ana 1 1"]
  })
}

test "a reveal that can't be saved shows nothing, and an answer that can't isn't used up" {
  with_server(() => {
    ask_press()
    expect send("Ken", "SHOUT 32 time")[0] == "OK noted"
    for name in ["tess", "Ana"] { _ = receive(name) }

    set_disk_fault(:full)
    expect send("Ana", "SHOUT 32 time") == ["ERR not_saved"]
    expect send("tess", "REVEAL") == ["ERR not_saved"]
    expect send("Ana", "RESET") == ["ERR question_open"]
    expect send("Ken", "SHOUT 32 time") == ["ERR already_answered"]

    set_disk_fault(:ok)
    wait(1m)
    expect send("Ana", "SHOUT 32 man on") == ["OK noted", "QUESTION 32 2"]
  })
}

test "nobody is told that he has answered while that answer could still be lost" {
  with_server(() => {
    ask_press()
    _ = send("other", "JOIN Ana pt")
    set_disk_fault(:slow(5s))
    expect send("Ana", "SHOUT 32 man on").is_empty()
    expect send("other", "SHOUT 32 time").is_empty()
    wait(15s)
    expect receive("other") == ["ERR already_answered", "QUESTION 32 1"]
  })
}
