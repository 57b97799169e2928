// Parses a line from a client.
import ./refusal { Refusal }
import ./words { Language, Name }

pub type Request = join(Name, Language)

pub fn parse(line: [u8]) -> Request {
  (verb, rest) = line.trim().cut(' ')
  arguments = (rest else []).utf8() else fail Refusal.bad_arguments
  request = match verb.upper_ascii().utf8_lossy() {
    "JOIN" => parse_join(arguments)
    else => fail Refusal.unknown_command
  }

  request else fail Refusal.bad_arguments
}

fn parse_join(arguments: Str) -> Request? {
  [name, language] = arguments.words().list() else return none
  :join(try Name.of(name), try parse_language(language))
}

fn parse_language(word: Str) -> Language? { Language.of(word.lower_ascii()) }
