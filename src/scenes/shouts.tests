// Judging a shout, and showing everyone its verdict and the players who decided it.
import server/scenarios
import ../main {
  exchange, join, kickoff, race, receive, send, start_lesson, start_sample_lesson, teach,
  verdicts_in, with_server,
}

with scenarios

test "everyone sees a verdict, its position and the players who decided it" {
  with_server(() => {
    start_lesson()
    _ = send("tess", "LABEL es time = ¡solo!")
    _ = join("ana", "es")
    _ = join("bo", "sv")
    reasons: List<Text> = ["AT {kickoff}", "BECAUSE h9=carrier a9=distant"]
    expect send("ana", "SHOUT 4 TIME!")
      == ["OK right", "VERDICT 4 ana right time | ¡solo!"] + reasons
    expect receive("bo") == ["VERDICT 4 ana right time | time"] + reasons
    expect send("bo", "SHOUT 4 man on")
      == ["OK wrong", "VERDICT 4 bo wrong man on | man on"] + reasons

    // A label isn't an answer, and a newcomer gets no old verdicts.
    expect send("ana", "SHOUT 4 ¡solo!").last() == "ERR unknown_call"
    expect join("ken").size == 3
  })
}

test "a teammate who's too far away is only blamed for that if he's open" {
  with_server(() => {
    start_sample_lesson()
    teach("MOVE ball 0 30 h9 0 30 h10 -19 40 h11 -23 30")
    far = send("tess", "SHOUT 30 on your left")
    expect far[0] == "OK wrong" and far[3] == "BECAUSE h9=carrier h11=distant"

    teach("MOVE a9 -10 30")
    reasons = "h9=carrier h10=offside h11=covered a9=blocking"
    blocked = send("tess", "SHOUT 31 on your left")
    expect blocked[0] == "OK wrong" and blocked[3] == "BECAUSE {reasons}"

    teach("DEFINE hold = no open left within 20")
    expect send("tess", "EXPLAIN 32")[0] == "WHY hold | hold | {reasons}"
  })
}

test "each condition gives roles by its own range, so one player can have two" {
  with_server(() => {
    start_sample_lesson()
    marks = send("tess", "DEFINE turn = pressure within 12 and no pressure")[2]
    expect marks.starts_with("MARKS ") and not marks.contains("a9=")

    lines = send("tess", "SHOUT 30 turn")
    expect lines[0] == "OK right" and lines[3] == "BECAUSE h9=carrier a9=pressing a9=distant"
  })
}

test "a shout is judged against the board that was on screen, and not the latest" {
  with_server(() => {
    start_lesson()
    _ = join("ana")
    _ = send("tess", "MOVE a9 0 2")
    expect receive("ana")[2] == "FITS man on"

    expect send("ana", "SHOUT 3 time")[..3]
      == ["OK right", "VERDICT 3 ana right time | time", "AT {kickoff}"]
    expect send("ana", "SHOUT 3 man on")[0] == "OK wrong"
    expect send("ana", "SHOUT 4 time")[0] == "OK wrong"
    expect send("ana", "SHOUT 4 man on")[0] == "OK right"
    for number in [-1, 2, 5] {
      expect send("ana", "SHOUT {number} time") == ["ERR unknown_board"]
    }
  })
}

test "nobody is judged by a definition that's newer than their board" {
  with_server(() => {
    start_lesson()
    _ = join("ana")
    for line in ["DEFINE time = no pressure within 20", "DEFINE man on = pressure within 5"] {
      _ = send("tess", line)
    }

    expect send("ana", "SHOUT 3 time").last() == "ERR call_changed"
    expect send("ana", "SHOUT 3 man on")[0] == "OK wrong"
    expect send("ana", "SHOUT 4 time")[0] == "OK wrong"
  })
}

test "a call that was dropped, or changed and changed back, is newer than the boards before that" {
  with_server(() => {
    start_lesson()
    expect join("ana")[2] == "FITS time"
    (change, refusal) = each(("DROP time", "unknown_call"), ("DEFINE time = open", "call_changed"))
    _ = send("tess", change)
    expect send("ana", "SHOUT 3 time").last() == "ERR {refusal}"

    _ = send("tess", "DEFINE time = no pressure within 8")
    expect receive("ana")[2] == "FITS time"
    for board in [3, 4] {
      expect send("ana", "SHOUT {board} time") == ["ERR call_changed"]
    }

    expect send("ana", "SHOUT 5 time")[0] == "OK right"
  })
}

test "shouts that race with a drag get their own board's verdict, and all hear them in one order" {
  with_server(() => {
    start_lesson()
    for name in ["ana", "bo"] { _ = join(name) }
    requests = [("ana", "SHOUT 3 time"), ("tess", "MOVE a9 0 2"), ("bo", "SHOUT 3 man on")]
    heard = race(requests).map(verdicts_in)
    expect heard[0].sorted()
      == ["VERDICT 3 ana right time | time", "VERDICT 3 bo wrong man on | man on"]
    expect heard.all(verdicts => verdicts == heard[0])
  })
}

test "a client that stops reading delays nobody, and later gets the verdict and the latest board" {
  with_server(() => {
    start_lesson()
    _ = join("slow")
    for _ in 0..4 {
      expect exchange("tess", "MIRROR\n".repeat(100)).count(line => line == "OK") == 100
    }

    expect send("tess", "SHOUT 403 time")[0] == "OK right"

    lines = receive("slow")
    boards = lines.filter(line => line.starts_with("BOARD"))
    expect boards.size < 400 and boards.last() == "BOARD 403 {kickoff}"
    expect lines.has("VERDICT 403 tess right time | time")

    // It can't have had a board on screen that it skipped.
    expect send("slow", "SHOUT 402 time") == ["ERR unknown_board"]
  })
}
