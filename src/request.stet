// Parses a line from a client.
import ./conditions
import ./pitch { parse_meters, Piece, Player, Point }
import ./refusal { Refusal }
import ./state { QuizStep, Rearrangement, Teaching }
import ./words { Language, Name, Phrase, Spelling, VisiblePhrase }

pub type Request =
  | join(Name, Language)
  | rearrange(Rearrangement)
  | shout(board: Int, phrase: Spelling)
  | explain(board: Int)
  | list_calls
  | tutor(token: Text)
  | teach(Teaching)
  | quiz(QuizStep)
  | list_drills
  | list_scores

pub fn is_blank_line(line: [u8]) -> Bool { content_of(line).is_empty() }

// An editor may begin a lesson's file with a byte order mark, and files may be sent in a row.
fn content_of(line: [u8]) -> [u8] { (line.strip_prefix("\u{feff}") else line).trim() }

// Punctuation alone is malformed where a call should be, so that refusal comes before any other.
pub fn parse(line: [u8]) -> Request {
  request = parse_allowing_punctuation(line)
  if spelling_in(request) is some(spelling) and words.is_only_punctuation(spelling) {
    fail Refusal.bad_arguments
  }

  request
}

// Returns the phrase by which a request finds a call.
fn spelling_in(request: Request) -> read Spelling? {
  match request {
    :shout(_, spelling) | :teach(:label(spelling, _, _)) | :teach(:drop(spelling)) => spelling
    else => none
  }
}

// Here a call may be looked for by punctuation alone, though it can't be defined that way.
pub fn parse_allowing_punctuation(line: [u8]) -> Request {
  (verb, rest) = content_of(line).cut(' ')
  arguments = (rest else []).utf8() else fail Refusal.bad_arguments
  request: Request? = match verb.upper_ascii().utf8_lossy() {
    "JOIN" => parse_join(arguments)
    "MOVE" => parse_move(arguments)
    "MIRROR" => if arguments.is_blank() { :rearrange(:mirror) } else { none }
    "RESET" => if arguments.is_blank() { :rearrange(:reset) } else { none }
    "SHOUT" => parse_shout(arguments)
    "EXPLAIN" => arguments.trim().to_int().map(board => :explain(board))
    "CALLS" => if arguments.is_blank() { :list_calls } else { none }
    "TUTOR" => :tutor(arguments.trim())
    "DEFINE" => parse_define(arguments)
    "LABEL" => parse_label(arguments)
    "DROP" => parse_spelling(arguments).map(phrase => :teach(:drop(phrase)))
    "SAVE" => Name.of(arguments.trim()).map(drill => :quiz(:save(drill)))
    "FORGET" => Name.of(arguments.trim()).map(drill => :quiz(:forget(drill)))
    "DRILLS" => if arguments.is_blank() { :list_drills } else { none }
    "ASK" => parse_ask(arguments)
    "REVEAL" => if arguments.is_blank() { :quiz(:reveal_answers) } else { none }
    "SCORES" => if arguments.is_blank() { :list_scores } else { none }
    "CLEAR" => if arguments.is_blank() { :quiz(:clear_scores) } else { none }
    else => fail Refusal.unknown_command
  }

  request else fail Refusal.bad_arguments
}

fn parse_join(arguments: Str) -> Request? {
  [name, language] = arguments.words().list() else return none
  :join(try Name.of(name), try parse_language(language))
}

fn parse_language(word: Str) -> Language? { Language.of(word.lower_ascii()) }

fn parse_move(arguments: Str) -> Request? {
  var moves = List<(Piece, Point)>()
  for move in arguments.words().list().chunks(3) {
    [piece, x, y] = move else return none
    moves.push((try parse_piece(piece), try parse_point(x, y)))
  }

  if moves.is_empty() { none } else { :rearrange(:move(moves)) }
}

fn parse_piece(word: Str) -> Piece? {
  name = word.lower_ascii()
  if name == "ball" { :ball } else { :player(try Player.from_name(name)) }
}

fn parse_point(x: Str, y: Str) -> Point? {
  Point { x: try pitch.X.of(try parse_meters(x)), y: try pitch.Y.of(try parse_meters(y)) }
}

fn parse_shout(arguments: Str) -> Request? {
  (board, phrase) = arguments.trim().cut(' ')
  :shout(try board.to_int(), try parse_spelling(try phrase))
}

fn parse_define(arguments: Str) -> Request? {
  (typed, definition) = arguments.cut('=')
  phrase = try parse_phrase(typed)
  if not words.has_words(phrase) { return none }
  :teach(:define(phrase, try conditions.parse(try definition)))
}

fn parse_label(arguments: Str) -> Request? {
  (language, rest) = arguments.trim().cut(' ')
  (phrase, label) = (try rest).cut('=')
  visible = try VisiblePhrase.of(try parse_phrase(try label))
  :teach(:label(try parse_spelling(phrase), try parse_language(language), visible))
}

fn parse_ask(arguments: Str) -> Request? {
  match arguments.words().list() {
    [drill] => :quiz(:ask(try Name.of(drill), false))
    [drill, how] if how.lower_ascii() == "mirrored" => :quiz(:ask(try Name.of(drill), true))
    else => none
  }
}

fn parse_phrase(text: Str) -> Phrase? { Phrase.of(words.trimmed_without_direction_marks(text)) }

fn parse_spelling(text: Str) -> Spelling? {
  Spelling.of(words.trimmed_without_direction_marks(text))
}
