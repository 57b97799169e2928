// Moving the ball and the players.
import server/scenarios { power_loss, set_disk_fault, start }
import ../main { join, kickoff, pressed, race, receive, send, start_sample_lesson, with_server }

with scenarios

test "everyone sees a move, a mirroring and a reset" {
  with_server(() => {
    for name in ["ana", "bo"] { _ = join(name) }
    moved = "BOARD 2 {kickoff.replace("ball=0,0 h1=0,-50", "ball=-0.5,10 h1=3,-40")}"
    expect send("ana", "MOVE ball -0.5 10 h1 3 -40")[..2] == ["OK", moved]
    expect receive("bo")[0] == moved

    expect send("bo", "MIRROR")[1].starts_with("BOARD 3 ball=0.5,10 h1=-3,-40 h2=-24,-32 ")
    expect send("bo", "RESET")[1] == "BOARD 4 {kickoff}"
  })
}

test "a piece that's moved twice in one request ends where it was put last, on one new board" {
  with_server(() => {
    start_sample_lesson()
    lines = send("tess", "MOVE a9 0 30 a9 0 3")
    expect lines.size == 4 and lines[..2] == ["OK", "BOARD 30 {pressed}"]
    expect lines[3] == "FITS go back | man on | on your left"
  })
}

test "when several people drag at once, no move is lost and all end on the same board" {
  with_server(() => {
    for name in ["ana", "bo", "eva"] { _ = join(name) }
    for lines in race([("ana", "MOVE h1 1 1"), ("bo", "MOVE h2 1 1"), ("eva", "MOVE h3 1 1")]) {
      board = lines.last_where(line => line.starts_with("BOARD")) else panic("no board was sent")
      expect board.starts_with("BOARD 4 ball=0,0 h1=1,1 h2=1,1 h3=1,1 h4=8,-36 ")
    }
  })
}

test "the board and its number survive a power failure" {
  with_server(() => {
    _ = join("ana")
    board = send("ana", "MOVE h7 30 30")[1]
    power_loss()
    start([])
    expect join("bo")[0] == board
  })
}

test "a move that can't be saved is shown to nobody" {
  with_server(() => {
    for name in ["ana", "bo"] { _ = join(name) }
    set_disk_fault(:full)
    expect send("ana", "MOVE h7 30 30") == ["ERR not_saved"]
    expect receive("bo").is_empty()
  })
}
