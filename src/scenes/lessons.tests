// Generated lessons, in which each line that the learners are sent is compared with a model.
import random
import server/scenarios { close, power_loss, start }
import ../conditions
import ../judge
import ../main { join, join_as_tutor, receive, send, with_server }
import ../measure { Mark }
import ../model
import ../pitch { Player, Point, Position }
import ../positions { scatter }

with scenarios

// ## A lesson without questions

type Word = back | time | turn  // With only three, steps often name the same call.
type Tongue = es | ja

table Rule | text: Str {
  pressed  | "pressure"
  free     | "no pressure within 8"
  passing  | "open left and no offside ahead"
}

type Step = scatter(u64) | mirror | reset | define(Word, Rule) | label(Word, Tongue) | drop(Word)

type Steps = List<Step> where it.size <= 10

// `since` is the first board that had this rule.
type ModelCall { rule: Rule, since: Int, labels: Map<Tongue, Text> = Map() }

type Lesson {
  board: Int = 1,
  position: Position = pitch.kickoff(),
  calls: Map<Word, ModelCall> = Map(),
}

// Takes a step in the model. Returns its request, and whether that should be accepted.
fn Lesson.apply(edit self, step: Step) -> (Text, Bool) {
  next = @board + 1
  var line = ""
  match step {
    :scatter(seed) => {
      var rng = random.new(seed)
      @position = scatter(edit rng)
      line = "MOVE {pieces(@position).replace("=", " ").replace(",", " ")}"
    }
    :mirror => {
      @position.ball.x = -@position.ball.x
      for edit point in @position.players { point.x = -point.x }

      line = "MIRROR"
    }
    :reset => {
      @position = pitch.kickoff()
      line = "RESET"
    }
    :define(word, rule) => {
      edit call = @calls.get_or_insert(word, ModelCall { rule, since: next })
      if call.rule != rule { (call.rule, call.since) = (rule, next) }
      line = "DEFINE {word.name} = {rule.text}"
    }
    :label(word, tongue) => {
      line = "LABEL {tongue.name} {word.name} = label {next}"
      edit call = @calls.get(word) else return (line, false)
      call.labels[tongue] = "label {next}"
    }
    :drop(word) => {
      line = "DROP {word.name}"
      if @calls.swap_remove(word) is none { return (line, false) }
    }
  }

  @board = next
  (line, true)
}

fn Lesson.verdict(self, rule: Rule) -> judge.Verdict {
  model.verdict(@position, conditions.parse(rule.text) else panic("that's a condition"))
}

fn Lesson.listed(self) -> List<Word> {
  Word.all.filter(word => @calls.get(word) is some(call) and @verdict(call.rule).is_right)
}

fn Lesson.label(self, word: Word, tongue: Tongue) -> Text {
  @calls[word].labels.get(tongue) else "{word.name}"
}

fn Lesson.board_lines(self, tongue: Tongue) -> List<Text> {
  [
    "BOARD {@board} {pieces(@position)}",
    "MARKS{roles(model.marks(@position))}",
    "FITS" + @listed().map(word => " {@label(word, tongue)}").join(" |"),
  ]
}

fn Lesson.outcome(self, word: Word) -> Str {
  if @listed().has(word) { "right" } else { "wrong" }
}

// Returns what a reader is sent for a learner's shout, about a board that was shown.
fn Lesson.verdict_lines(
  self,
  shown: Lesson,
  learner: Tongue,
  word: Word,
  reader: Tongue,
) -> List<Text> {
  words = "{word.name} | {@label(word, reader)}"
  [
    "VERDICT {shown.board} {learner.name} {shown.outcome(word)} {words}",
    "AT {pieces(shown.position)}",
    "BECAUSE{roles(shown.verdict(@calls[word].rule).marks)}",
  ]
}

// A call is explained if it fitted the board that was shown, and has had the same rule ever since.
fn Lesson.explanation(self, shown: Lesson, tongue: Tongue) -> List<Text> {
  lines = shown.listed().filter_map(word => {
    call = try @calls.get(word)
    if call.since > shown.board { return none }
    "WHY {word.name} | {@label(word, tongue)} |{roles(shown.verdict(call.rule).marks)}"
  })

  lines + ["OK"]
}

fn pieces(position: Position) -> Text {
  players = Player.all.map(player => " {player.name}={place(position.players[Int(player)])}")
  "ball={place(position.ball)}{players.join("")}"
}

fn place(point: Point) -> Text { "{F64(point.x) / 10.0},{F64(point.y) / 10.0}" }

fn roles(marks: [Mark]) -> Text {
  marks.map(mark => " {mark.player.name}={mark.role.name}").join("")
}

// One learner shouts a word for a board that was shown earlier, while the other watches.
fn expect_verdict(now: Lesson, shown: Lesson, word: Word) {
  reply = send("es", "SHOUT {shown.board} {word.name}")
  watched = receive("ja")
  call = now.calls.get(word) else {
    expect reply == ["ERR unknown_call"] and watched.is_empty()
    return
  }

  if call.since > shown.board {
    expect reply == ["ERR call_changed"] and watched.is_empty()
    return
  }

  expect reply == ["OK {shown.outcome(word)}"] + now.verdict_lines(shown, :es, word, :es)
  expect watched == now.verdict_lines(shown, :es, word, :ja)
}

test "every line of a lesson matches the model, and each board's FITS agrees with its verdicts" (
  steps: Steps,
  seed: u64,
) {
  with_server(() => {
    var lesson = Lesson {}
    for tongue in Tongue.all {
      expect join(tongue.name, tongue.name) == lesson.board_lines(tongue)
    }

    join_as_tutor()

    var shown: List<Lesson> = [lesson]
    opening: List<Step> = [:define(:time, :free), :define(:turn, :passing), :scatter(seed)]
    for step in opening + steps {
      (line, is_accepted) = lesson.apply(step)
      expect send("tess", line)[0] == if is_accepted { "OK" } else { "ERR unknown_call" }
      for tongue in Tongue.all {
        expect receive(tongue.name) == if is_accepted { lesson.board_lines(tongue) } else { [] }
      }

      if is_accepted { shown.push(lesson) }
    }

    for board in shown {
      for tongue in Tongue.all {
        expect send(tongue.name, "EXPLAIN {board.board}") == lesson.explanation(board, tongue)
      }

      for word in Word.all { expect_verdict(lesson, board, word) }
    }
  })
}

// ## A lesson with questions

type DrillName = one | two

type QuizEvent =
  | change(Step)
  | save(DrillName)
  | forget(DrillName)
  | ask(DrillName, is_mirrored: Bool)
  | answer(Tongue, Word)
  | reveal_answers
  | clear

type ModelAnswer { learner: Tongue, word: Word, is_right: Bool }

type Quiz {
  lesson: Lesson = Lesson {},
  drills: Map<DrillName, Position> = Map(),
  waiting: List<ModelAnswer>? = none,  // while a question is open
  revealed: List<ModelAnswer> = [],    // since the scores were cleared
}

fn Quiz.board_lines(self, tongue: Tongue) -> List<Text> {
  lines = @lesson.board_lines(tongue)
  answers = @waiting else return lines
  [lines[0], "QUESTION {@lesson.board} {answers.size}"]
}

fn Quiz.explanation(self, shown: Lesson, tongue: Tongue) -> List<Text> {
  if @waiting is not none { return ["ERR question_open"] }
  @lesson.explanation(shown, tongue)
}

fn Quiz.score_lines(self) -> List<Text> {
  Tongue.all.filter_map(learner => {
    own = @revealed.filter(answer => answer.learner == learner)
    if own.is_empty() { return none }
    "SCORE {learner.name} {own.count(answer => answer.is_right)} {own.size}"
  })
}

fn Quiz.request(self, event: QuizEvent) -> Text {
  match event {
    :change(step) => {
      var lesson = copy @lesson
      lesson.apply(step).0
    }
    :save(drill) => "SAVE {drill.name}"
    :forget(drill) => "FORGET {drill.name}"
    :ask(drill, is_mirrored) => "ASK {drill.name}{if is_mirrored { " mirrored" } else { "" }}"
    :answer(_, word) => "SHOUT {@lesson.board} {word.name}"
    :reveal_answers => "REVEAL"
    :clear => "CLEAR"
  }
}

// Takes a step in the model, and returns the reply that it should get.
fn Quiz.apply(edit self, event: QuizEvent) -> Text {
  match event {
    :answer(learner, word) => {
      edit answers = @waiting else panic("answers are only drawn during a question")
      if not @lesson.calls.has(word) { return "ERR unknown_call" }
      if answers.any(answer => answer.learner == learner) { return "ERR already_answered" }
      answers.push(ModelAnswer { learner, word, is_right: @lesson.listed().has(word) })
      return "OK noted"
    }
    :reveal_answers => {
      @revealed.append(@waiting.take() else return "ERR no_question")
      @lesson.board += 1
    }
    _ if @waiting is not none => return "ERR question_open"
    :change(step) => if not @lesson.apply(step).1 { return "ERR unknown_call" }
    :save(drill) => @drills[drill] = @lesson.position
    :forget(drill) => if @drills.swap_remove(drill) is none { return "ERR unknown_drill" }
    :ask(drill, is_mirrored) => {
      var asked = Lesson { ..@lesson, position: @drills.get(drill) else return "ERR unknown_drill" }
      if is_mirrored { _ = asked.apply(:mirror) }
      if asked.listed().is_empty() { return "ERR nothing_fits" }
      @lesson = Lesson { ..asked, board: @lesson.board + 1 }
      @waiting = some([])
    }
    :clear => @revealed.clear()
  }

  "OK"
}

// Mostly draws what a class would do next, so that questions get asked, answered and revealed.
fn draw_event(edit rng: random.Rng, is_asking: Bool) -> QuizEvent {
  (drill, word) = (DrillName.all[rng.below(2)], Word.all[rng.below(3)])
  (tongue, rule) = (Tongue.all[rng.below(2)], Rule.all[rng.below(3)])
  if rng.below(4) > 0 {
    if not is_asking { return :ask(drill, rng.below(2) == 0) }
    return if rng.below(3) > 0 { :answer(tongue, word) } else { :reveal_answers }
  }

  events: List<QuizEvent> = [
    :change(:scatter(u64(rng.below(1000)))),
    :change(:mirror),
    :change(:reset),
    :change(:define(word, rule)),
    :change(:label(word, tongue)),
    :change(:drop(word)),
    :save(drill),
    :forget(drill),
    :ask(drill, false),
    :reveal_answers,
    :clear,
  ]
  events[rng.below(events.size)]
}

fn join_quiz(quiz: Quiz) {
  for tongue in Tongue.all {
    expect join(tongue.name, tongue.name) == quiz.board_lines(tongue)
  }

  join_as_tutor()
}

fn expect_event(edit quiz: Quiz, event: QuizEvent) {
  before = copy quiz
  sender = if event is :answer(learner, _) { learner.name } else { "tess" }
  lines = send(sender, quiz.request(event))
  expect lines[0] == quiz.apply(event)

  shown = if event is :reveal_answers { before.waiting else [] } else { [] }
  for tongue in Tongue.all {
    var news = shown.flat_map(
      answer => before.lesson.verdict_lines(before.lesson, answer.learner, answer.word, tongue)
    )
    if quiz.lesson.board != before.lesson.board { news.append(quiz.board_lines(tongue)) }
    if lines[0] == "OK noted" { news.push(quiz.board_lines(tongue)[1]) }
    expect news == if sender == tongue.name { copy lines[1..] } else { receive(tongue.name) }
    expect send(tongue.name, "EXPLAIN {before.lesson.board}")
      == quiz.explanation(before.lesson, tongue)
  }

  expect send("tess", "SCORES").filter(line => not line.starts_with("QUESTION "))
    == quiz.score_lines() + ["OK"]
}

// During a question, someone tries one of the earlier boards that he's been sent since `first`.
fn expect_earlier_board_is_closed(edit rng: random.Rng, first: Int, question: Int) {
  names: List<Text> = ["es", "ja", "tess"]
  (name, board) = (names[rng.below(3)], first + rng.below(question - first))
  line = "EXPLAIN {board}\nSHOUT {board} {Word.all[rng.below(3)].name}"
  expect send(name, line) == ["ERR question_open", "ERR question_open"]
  for other in names { expect receive(other).is_empty() }
}

test "every line of a lesson with questions matches the model, across power failures" (seed: u64) {
  set_time_limit(120s)
  with_server(() => {
    var rng = random.new(seed), quiz = Quiz {}, joined_at = 1
    join_quiz(quiz)
    opening: List<QuizEvent> = [
      :change(:define(:time, :free)),
      :change(:define(:turn, :passing)),
      :change(:define(:back, :pressed)),
      :save(:one),
      :change(:scatter(seed)),
      :save(:two),
    ]
    for event in opening { expect_event(edit quiz, event) }

    for _ in 0..25 {
      expect_event(edit quiz, draw_event(edit rng, quiz.waiting is not none))
      if quiz.waiting is not none and joined_at < quiz.lesson.board {
        expect_earlier_board_is_closed(edit rng, joined_at, quiz.lesson.board)
      }

      if rng.below(10) > 0 { continue }

      power_loss()
      for name in ["es", "ja", "tess"] { close(name) }

      start([])
      join_quiz(quiz)
      joined_at = quiz.lesson.board
    }
  })
}
