// Parses a line from a client.
import ./conditions
import ./pitch { parse_meters, Piece, Player, Point }
import ./refusal { Refusal }
import ./state { QuizStep, Rearrangement, Teaching }
import ./words { key_of, Language, Name, Phrase, Spelling, VisiblePhrase }

pub type Request =
  | join(Name, Language)
  | rearrange(Rearrangement)
  | shout(board: Int, phrase: Spelling)
  | explain(board: Int)
  | list_calls
  | tutor(token: Text)
  | teach(Teaching)
  | quiz(QuizStep)
  | list_drills
  | list_scores

pub fn is_blank_line(line: [u8]) -> Bool { content_of(line).is_empty() }

// An editor may begin a lesson's file with a byte order mark, and files may be sent in a row.
fn content_of(line: [u8]) -> [u8] { (line.strip_prefix("\u{feff}") else line).trim() }

// Punctuation alone is refused as a call's name, unless an earlier build saved a call like that.
pub fn parse(line: [u8], has_wordless_call: Bool = false) -> Request {
  (verb, rest) = content_of(line).cut(' ')
  arguments = (rest else []).utf8() else fail Refusal.bad_arguments
  request: Request? = match verb.upper_ascii().utf8_lossy() {
    "JOIN" => parse_join(arguments)
    "MOVE" => parse_move(arguments)
    "MIRROR" => if arguments.is_blank() { :rearrange(:mirror) } else { none }
    "RESET" => if arguments.is_blank() { :rearrange(:reset) } else { none }
    "SHOUT" => parse_shout(arguments, has_wordless_call)
    "EXPLAIN" => arguments.trim().to_int().map(board => :explain(board))
    "CALLS" => if arguments.is_blank() { :list_calls } else { none }
    "TUTOR" => :tutor(arguments.trim())
    "DEFINE" => parse_define(arguments)
    "LABEL" => parse_label(arguments, has_wordless_call)
    "DROP" => parse_spelling(arguments, has_wordless_call).map(phrase => :teach(:drop(phrase)))
    "SAVE" => Name.of(arguments.trim()).map(drill => :quiz(:save(drill)))
    "FORGET" => Name.of(arguments.trim()).map(drill => :quiz(:forget(drill)))
    "DRILLS" => if arguments.is_blank() { :list_drills } else { none }
    "ASK" => parse_ask(arguments)
    "REVEAL" => if arguments.is_blank() { :quiz(:reveal_answers) } else { none }
    "SCORES" => if arguments.is_blank() { :list_scores } else { none }
    "CLEAR" => if arguments.is_blank() { :quiz(:clear_scores) } else { none }
    else => fail Refusal.unknown_command
  }

  request else fail Refusal.bad_arguments
}

fn parse_join(arguments: Str) -> Request? {
  [name, language] = arguments.words().list() else return none
  :join(try Name.of(name), try parse_language(language))
}

fn parse_language(word: Str) -> Language? { Language.of(word.lower_ascii()) }

fn parse_move(arguments: Str) -> Request? {
  var moves = List<(Piece, Point)>()
  for move in arguments.words().list().chunks(3) {
    [piece, x, y] = move else return none
    moves.push((try parse_piece(piece), try parse_point(x, y)))
  }

  if moves.is_empty() { none } else { :rearrange(:move(moves)) }
}

fn parse_piece(word: Str) -> Piece? {
  name = word.lower_ascii()
  if name == "ball" { :ball } else { :player(try Player.from_name(name)) }
}

fn parse_point(x: Str, y: Str) -> Point? {
  Point { x: try pitch.X.of(try parse_meters(x)), y: try pitch.Y.of(try parse_meters(y)) }
}

fn parse_shout(arguments: Str, has_wordless_call: Bool) -> Request? {
  (board, phrase) = arguments.trim().cut(' ')
  :shout(try board.to_int(), try parse_spelling(try phrase, has_wordless_call))
}

fn parse_define(arguments: Str) -> Request? {
  (phrase, definition) = arguments.cut('=')
  if key_of(phrase) == "" { return none }  // An emoji may be a label, but a call needs words.
  :teach(:define(try parse_phrase(phrase), try conditions.parse(try definition)))
}

fn parse_label(arguments: Str, has_wordless_call: Bool) -> Request? {
  (language, rest) = arguments.trim().cut(' ')
  (phrase, label) = (try rest).cut('=')
  visible = try VisiblePhrase.of(try parse_phrase(try label))
  :teach(
    :label(try parse_spelling(phrase, has_wordless_call), try parse_language(language), visible)
  )
}

fn parse_ask(arguments: Str) -> Request? {
  match arguments.words().list() {
    [drill] => :quiz(:ask(try Name.of(drill), false))
    [drill, how] if how.lower_ascii() == "mirrored" => :quiz(:ask(try Name.of(drill), true))
    else => none
  }
}

fn parse_phrase(text: Str) -> Phrase? { Phrase.of(words.trimmed_without_direction_marks(text)) }

fn parse_spelling(text: Str, has_wordless_call: Bool) -> Spelling? {
  spelling = try Spelling.of(words.trimmed_without_direction_marks(text))
  if words.is_only_punctuation(spelling) and not has_wordless_call { none } else { spelling }
}
