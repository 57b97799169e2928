// What the tests in src/scenes share. They run the real main on a simulated network, disk and
// clock, and each file there has one topic.
import tasks
import server/scenarios { close, kill, start, write_bytes }

with scenarios

pub const token = "0123456789abcdef0123"

pub fn with_server(scenario: fn()) {
  scenarios.run(main, settings: ["--listen", "127.0.0.1:8090", "TUTORS=tess:{token}"], scenario)
}

// ## Talking to the server

// Sends a line on the named connection, which stays open, and returns the lines that arrive.
pub fn send(connection: Str, line: Str) -> List<Text> { exchange(connection, "{line}\n") }

pub fn receive(connection: Str) -> List<Text> { exchange(connection, "") }

pub fn exchange(connection: Str, text: Str) -> List<Text> {
  write_bytes(connection, text, 1s).bytes().utf8_lossy().lines().map(line => "{line}")
}

// Joins on a connection of the same name, and returns the board's lines.
pub fn join(name: Str, language: Str = "en") -> List<Text> {
  lines = send(name, "JOIN {name} {language}")
  expect lines[0] == "OK"
  copy lines[1..]
}

pub fn join_as_tutor(name: Str = "tess", secret: Str = token) {
  _ = join(name)
  expect send(name, "TUTOR {secret}") == ["OK"]
}

// Sends a request from the tutor, which has to be accepted.
pub fn teach(line: Str) { expect send("tess", line).has("OK") }

// Sends each line on its connection at once, and returns what each connection is then sent. The
// test is run again for many orders of events.
pub fn race(requests: [(Str, Str)]) -> List<List<Text>> {
  simulate(only: [], () => tasks.map(requests, ((name, line)) => send(name, line) + receive(name)))
}

pub fn expect_all_get(names: [Str], lines: [Text]) {
  for name in names { expect receive(name) == lines }
}

pub fn verdicts_in(lines: [Text]) -> List<Text> {
  lines.filter(line => line.starts_with("VERDICT "))
}

// ## Positions, as the server writes them

pub const kickoff = "ball=0,0 h1=0,-50 h2=24,-32 h3=-24,-32 h4=8,-36 h5=-8,-36 h6=-8,-20 h7=24,-16 "
  + "h8=8,-20 h9=0,-1 h10=-10,-3 h11=-24,-16 a1=0,50 a2=-24,32 a3=24,32 a4=-8,36 a5=8,36 a6=8,20 "
  + "a7=-24,16 a8=-8,20 a9=0,10 a10=10,10 a11=24,16"

pub const pressed = kickoff.replace("a9=0,10", "a9=0,3")

// ## Lessons to start from

// Signs the tutor in, and defines two calls. The board is then number 3.
pub fn start_lesson(tutor: Str = "tess") {
  join_as_tutor(tutor)
  for line in ["DEFINE man on = pressure", "DEFINE time = no pressure within 8"] {
    expect send(tutor, line)[0] == "OK"
  }
}

// Opens a question on board 4, where only `time` fits. It's short, so a simulation gets more runs.
pub fn ask_time() {
  start_lesson()
  for line in ["SAVE x", "ASK x"] { teach(line) }
}

pub const sample_lesson: [u8] = embed "../lessons/english.txt"

// Signs the tutor in, and loads the sample lesson. The board is then number 29.
pub fn start_sample_lesson() {
  join_as_tutor()
  for line in sample_lesson.utf8_lossy().lines() { teach(line) }
}

// Has Ken and Ana join the sample lesson, and saves three drills. The board is then number 31.
pub fn save_drills() {
  start_sample_lesson()
  _ = join("Ken", "ja")
  _ = join("Ana", "es")
  for line in ["SAVE kickoff", "MOVE a9 0 3", "SAVE press", "MOVE ball 0 20", "SAVE loose"] {
    teach(line)
  }

  for name in ["Ana", "Ken"] { _ = receive(name) }
}

// Saves the drills, and asks `press` as board 32.
pub fn ask_press() {
  save_drills()
  expect send("tess", "ASK press") == ["OK", "BOARD 32 {pressed}", "QUESTION 32 0"]
  expect_all_get(["Ana", "Ken"], ["BOARD 32 {pressed}", "QUESTION 32 0"])
}

// Kills the server, and has the three rejoin. Returns the board's lines that Ana gets.
pub fn restart_lesson() -> List<Text> {
  kill()
  for name in ["tess", "Ken", "Ana"] { close(name) }

  start([])
  join_as_tutor()
  _ = join("Ken", "ja")
  join("Ana", "es")
}
