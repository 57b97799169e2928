// Telling a learner what he could have shouted.
import server/scenarios { set_disk_fault, wait }
import ../main {
  ask_press, ask_time, expect_all_get, join, kickoff, pressed, race, receive, restart_lesson, send,
  start_lesson, start_sample_lesson, teach, with_server,
}

with scenarios

const kickoff_in_spanish: List<Text> = [
  "WHY on your left | ¡a tu izquierda! | h9=carrier h10=open",
  "WHY time | ¡solo! | h9=carrier a9=distant",
  "OK",
]

const go_back_roles =
  "h9=carrier a9=pressing h1=open h2=open h3=open h4=open h5=open h6=open h8=open"

const pressed_in_spanish: List<Text> = [
  "WHY go back | ¡atrás! | {go_back_roles}",
  "WHY man on | ¡te llegan! | h9=carrier a9=pressing",
  "WHY on your left | ¡a tu izquierda! | h9=carrier h10=open",
  "OK",
]

const only_time: List<Text> = ["WHY time | time | h9=carrier a9=distant", "OK"]

// Has the tutor make a new board, which is all that anyone has been sent since the last one.
fn show_board(line: Str, learners: [Str] = ["Ana", "Ken"]) {
  for lines in [send("tess", line).split_off(1)] + learners.map(name => receive(name)) {
    expect lines.map(sent => sent.cut(' ').0) == ["BOARD", "MARKS", "FITS"]
  }
}

test "a learner is quietly told what he could have shouted, for any board that he was sent" {
  with_server(() => {
    start_sample_lesson()
    _ = join("Ken", "ja")
    _ = join("Ana", "es")
    expect send("Ana", "EXPLAIN 29") == kickoff_in_spanish
    expect_all_get(["tess", "Ken"], [])

    show_board("MOVE a9 0 3")
    expect send("Ken", "EXPLAIN 30") == [
      "WHY go back | go back | {go_back_roles}",
      "WHY man on | man on | h9=carrier a9=pressing",
      "WHY on your left | on your left | h9=carrier h10=open",
      "OK",
    ]
    expect send("Ana", "EXPLAIN 29") == kickoff_in_spanish

    show_board("MIRROR")
    expect send("Ana", "EXPLAIN 31") == [
      "WHY go back | ¡atrás! | {go_back_roles}",
      "WHY man on | ¡te llegan! | h9=carrier a9=pressing",
      "WHY on your right | ¡a tu derecha! | h9=carrier h10=open",
      "OK",
    ]

    show_board("MOVE ball 0 20")
    expect send("Ana", "EXPLAIN 32") == ["OK"]

    for line in ["EXPLAIN", "EXPLAIN last", "EXPLAIN 30 time"] {
      expect send("Ana", line) == ["ERR bad_arguments"]
    }

    for number in [33, -1] {
      expect send("Ana", "EXPLAIN {number}") == ["ERR unknown_board"]
    }

    _ = join("Zoe", "fr")
    expect send("Zoe", "EXPLAIN 30") == ["ERR unknown_board"]
    expect send("Zoe", "EXPLAIN 32") == ["OK"]

    for line in [
      "DEFINE man on = pressure within 4",
      "DROP go back",
      "LABEL es on your left = ¡izquierda!",
    ] {
      show_board(line, ["Ana", "Ken", "Zoe"])
    }

    expect send("Ana", "EXPLAIN 30")
      == ["WHY on your left | ¡izquierda! | h9=carrier h10=open", "OK"]
    expect send("Ana", "SCORES") == ["OK"]
    expect_all_get(["tess", "Ken", "Zoe"], [])
    expect join("bo")[0].starts_with("BOARD 35 ")
  })
}

test "a call that's only retyped is still explained, but not one that's dropped and put back" {
  with_server(() => {
    start_lesson()
    _ = join("ana")
    teach("DEFINE Time! = no pressure within 8")
    expect send("ana", "EXPLAIN 3")[3..] == ["WHY Time! | Time! | h9=carrier a9=distant", "OK"]

    for line in ["DROP time", "DEFINE time = no pressure within 8"] { teach(line) }
    _ = receive("ana")
    expect send("ana", "EXPLAIN 3") == ["OK"]
    expect send("ana", "EXPLAIN 6") == ["WHY time | time | h9=carrier a9=distant", "OK"]
  })
}

test "explanations that race with a drag and a shout are each for their own board" {
  with_server(() => {
    start_lesson()
    for name in ["ana", "bo"] { _ = join(name) }
    heard =
      race([("ana", "EXPLAIN 3"), ("tess", "MOVE a9 0 2"), ("bo", "SHOUT 3 man on\nEXPLAIN 3")])
    expect heard.map(lines => lines.count(line => line.starts_with("WHY "))) == [1, 0, 1]
    for lines in [heard[0], heard[2]] { expect lines.join("\n").contains(only_time.join("\n")) }
  })
}

// ## During a question

test "no board is explained to anyone from a question until its reveal" {
  with_server(() => {
    ask_press()
    expect send("Ken", "SHOUT 32 time")[0] == "OK noted"
    expect_all_get(["tess", "Ana"], ["QUESTION 32 1"])
    for name in ["Ana", "Ken", "tess"] {
      for number in [29, 30, 32] {
        expect send(name, "EXPLAIN {number}") == ["ERR question_open"]
      }
    }

    expect send("Ana", "EXPLAIN 33") == ["ERR unknown_board"]
    expect send("Ana", "SHOUT 32 man on") == ["OK noted", "QUESTION 32 2"]

    _ = restart_lesson()
    expect send("Ana", "EXPLAIN 32") == ["ERR question_open"]

    teach("REVEAL")
    _ = receive("Ana")
    expect send("Ana", "EXPLAIN 32") == pressed_in_spanish

    teach("ASK kickoff")
    _ = receive("Ana")
    for number in [32, 34] {
      expect send("Ana", "EXPLAIN {number}") == ["ERR question_open"]
    }
  })
}

test "an earlier board doesn't give a question away, even when its drill is asked again" {
  with_server(() => {
    start_sample_lesson()
    _ = join("Ken", "ja")
    for line in ["MOVE a9 0 3", "SAVE press"] { teach(line) }
    _ = join("Ana", "es")
    teach("ASK press")
    for name in ["Ana", "Ken"] { _ = receive(name) }

    for line in ["EXPLAIN 30", "SHOUT 30 man on", "SHOUT 30 nonsense"] {
      expect send("Ana", line) == ["ERR question_open"]
    }

    expect send("tess", "EXPLAIN 29") == ["ERR question_open"]
    expect_all_get(["tess", "Ana", "Ken"], [])
    for line in ["EXPLAIN 29", "SHOUT 29 time"] {
      expect send("Ana", line) == ["ERR unknown_board"]
    }

    for line in ["EXPLAIN 30 time", "SHOUT 30 ?!"] {
      expect send("Ana", line) == ["ERR bad_arguments"]
    }

    expect send("Ana", "SHOUT 31 man on") == ["OK noted", "QUESTION 31 1"]
    teach("REVEAL")
    expect receive("Ana").has("BOARD 32 {pressed}")
    expect send("Ana", "SHOUT 30 man on")[0] == "OK right"
    expect send("Ana", "EXPLAIN 30") == pressed_in_spanish

    teach("ASK press mirrored")
    _ = receive("Ana")
    for number in [31, 32] {
      expect send("Ana", "EXPLAIN {number}") == ["ERR question_open"]
    }

    expect send("Ana", "SCORES") == ["SCORE Ana 1 1", "OK"]
  })
}

test "a reveal that's still being saved, or can't be, doesn't let its board be explained" {
  with_server(() => {
    ask_time()
    _ = join("ana")
    set_disk_fault(:full)
    expect send("tess", "REVEAL") == ["ERR not_saved"]
    expect send("ana", "EXPLAIN 4") == ["ERR question_open"]

    set_disk_fault(:ok)
    wait(1m)
    set_disk_fault(:slow(5s))
    expect send("tess", "REVEAL").is_empty()
    expect send("ana", "EXPLAIN 4") == ["ERR question_open"]
    wait(15s)
    expect receive("ana")[0] == "BOARD 5 {kickoff}"
    expect send("ana", "EXPLAIN 4") == only_time
  })
}
