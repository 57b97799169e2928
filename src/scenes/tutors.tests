// Signing in as a tutor, and what nobody else may do or learn.
import server/scenarios { close, send_sigterm, start, write_bytes }
import ../main {
  exchange, join, join_as_tutor, sample_lesson, send, start_lesson, teach, token, with_server,
}

with scenarios

test "only a tutor can change the calls" {
  with_server(() => {
    start_lesson()
    _ = join("ana")
    for line in ["DEFINE time = open", "LABEL es time = solo", "DROP time"] {
      expect send("ana", line) == ["ERR tutor_only"]
    }

    reply = write_bytes("ana", "TUTOR {each("", "guess", "tess")}\nDROP time\n", 1s)
    expect reply.bytes() == "ERR bad_token\n"
    expect reply.is_closed()
    expect send("tess", "CALLS").size == 3
  })
}

test "a learner can't see or change the drills" {
  with_server(() => {
    start_lesson()
    _ = join("ana")
    teach("SAVE press")
    for line in ["SAVE x", "FORGET press", "FORGET nowhere", "DRILLS"] {
      expect send("ana", line) == ["ERR tutor_only"]
    }

    expect send("tess", "DRILLS") == ["DRILL press", "OK"]
  })
}

test "a tutor can sign in and send a whole lesson without waiting for the replies" {
  with_server(() => {
    lines = exchange("tess", "JOIN Tess en\nTUTOR {token}\n{sample_lesson.utf8_lossy()}")
    expect lines.count(line => line == "OK") == 2 + 28
    expect lines.last() == "FITS on your left | time"
  })
}

test "a tutor's rights stay with the connection, and not with the name" {
  with_server(() => {
    start_lesson()
    expect send("other", "JOIN tess en")[0] == "OK"
    expect send("other", "DROP time") == ["ERR tutor_only"]

    close("tess")
    _ = join("tess")
    expect send("tess", "DROP time") == ["ERR tutor_only"]
  })
}

// Returns all that a learner and some guessers are sent, in a lesson whose tutor has this token.
fn heard_by_outsiders(secret: Str) -> List<Text> {
  send_sigterm()
  start(["TUTORS=tess:{secret}", "DATA=data/{secret}"])
  var heard = join("ana")
  join_as_tutor("tess", secret)
  for line in ["DEFINE time = no pressure", "LABEL en time = alone"] {
    expect send("tess", line)[0] == "OK"
  }

  expect send("tess", "SHOUT 3 time")[0] == "OK right"

  for line in [
    "CALLS", "DROP time", "SHOUT 3 time", "SHOUT 3 back", "SHOUT 9 time", "MIRROR", "HELLO",
  ] {
    heard.append(send("ana", line))
  }

  // These are close to one of the tokens, and not to the other.
  for guess in [token[..19], "{token}0", token.upper_ascii()] {
    heard.append(send("{secret} {guess}", "JOIN Bo en\nTUTOR {guess}"))
  }

  for name in ["ana", "tess"] { close(name) }

  heard
}

test "nothing that a learner is sent depends on the tutor's token" {
  with_server(() => {
    expect heard_by_outsiders(token) == heard_by_outsiders("zyxwvutsrqponmlkjihgfedcba")
  })
}
