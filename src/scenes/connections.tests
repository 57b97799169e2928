// Joining, leaving, and how a line is read.
import server/scenarios { checkpoint, close, send_sigterm, wait, write_bytes }
import ../main {
  exchange, join, kickoff, receive, send, start_lesson, start_sample_lesson, with_server,
}

with scenarios

// ## Joining and leaving

test "whoever joins is sent the board" {
  with_server(() => {
    marks = "MARKS h1=open h2=open h3=open h4=open h5=open h6=open h7=open h8=open h9=carrier "
      + "h10=open h11=open"
    expect send("ana", "JOIN Ana es") == ["OK", "BOARD 1 {kickoff}", marks, "FITS"]
  })
}

test "a bad first line closes the connection, and the lines after it aren't run" {
  with_server(() => {
    for (line, refusal) in [
      ("", "unknown_command"),
      ("HELLO", "unknown_command"),
      ("RESET", "join_first"),
      ("JOIN Ana", "bad_arguments"),
      ("SHOUT 1 ?!", "bad_arguments"),
    ] {
      reply = write_bytes("sends {line}", "{line}\nJOIN Ana es\n", 1s)
      expect reply.bytes() == "ERR {refusal}\n"
      expect reply.is_closed()
    }
  })
}

test "a learner who only watches stays connected, and doesn't hold up a shutdown" {
  with_server(() => {
    _ = join("ana")
    wait(2h, jumps: 10)
    since = checkpoint()
    send_sigterm()
    expect receive("ana") == ["BYE shutting_down"]
    expect since.exit_codes() == [0]
    expect checkpoint().at - since.at < 1000
  })
}

// ## Lines

test "a line that's too long closes the connection" {
  with_server(() => {
    expect send("ana", "x".repeat(2000)) == ["BYE line_too_long"]
  })
}

test "a line may have 1,024 bytes, not counting its ending" {
  with_server(() => {
    start_sample_lesson()
    _ = join("Ana", "es")
    ending = each("\n", "\r\n")
    expect exchange("Ana", "SCORES".pad_end(1024) + ending) == ["OK"]
    expect exchange("Ana", "SCORES".pad_end(1025) + ending) == ["BYE line_too_long"]
  })
}

test "a refused request changes nothing, and the connection goes on" {
  with_server(() => {
    _ = join("ana")
    expect send("ana", "MOVE ball 1 1 h1 99 0") == ["ERR bad_arguments"]
    expect send("ana", "\nJOIN Bo de") == ["ERR already_joined"]
    expect send("ana", "HELLO") == ["ERR unknown_command"]
    expect join("bo")[0] == "BOARD 1 {kickoff}"
  })
}

test "a line is only run once it has ended, since part of a definition may be another one" {
  with_server(() => {
    start_lesson()
    expect exchange("tess", "DEFINE time = no pressure within 2").is_empty()
    close("tess")
    _ = join("ana")
    expect send("ana", "CALLS")[1] == "CALL time = no pressure within 8 | time"
  })
}

test "a byte order mark is ignored at the start of any line, even a blank one" {
  with_server(() => {
    start_sample_lesson()
    expect send("Zoe", "\u{feff}JOIN Zoe fr")[0] == "OK"
    expect send("tess", "\u{feff}DEFINE hold = no open")[0] == "OK"
    expect send("tess", "\u{feff}\r").is_empty()
    for line in ["\u{feff}\u{feff}SCORES", " \u{feff}SCORES", "\u{feff}\u{feff}"] {
      expect send("tess", line) == ["ERR unknown_command"]
    }
  })
}
