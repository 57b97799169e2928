// Reads and writes a call's conditions, as in `pressure within 8 and no open left`.
import ./judge { Condition, Direction, Measure }
import ./measure
import ./pitch { Length }

const max_conditions = 8

pub type Conditions = List<Condition> where 1 <= it.size <= max_conditions

pub fn parse(text: Str) -> Conditions? {
  var conditions = List<Condition>()
  lowered = text.lower_ascii()
  for part in lowered.words().list().split_where(word => word == "and") {
    conditions.push(try parse_one(part))
  }

  Conditions.of(conditions)
}

// [no] MEASURE [DIRECTION] [within METERS]
fn parse_one(words: [Str]) -> Condition? {
  is_wanted = words is not ["no", ..]
  var rest = if is_wanted { words } else { words[1..] }

  kind = try Measure.from_name(try rest.first())
  rest = rest[1..]

  direction = Direction.from_name(rest.first() else "")
  if direction is not none { rest = rest[1..] }

  range = match rest {
    [] => default_range(kind)
    ["within", meters] => try Length.of(try pitch.parse_meters(meters))
    else => return none
  }

  Condition { is_wanted, measure: kind, direction: direction else :anywhere, range }
}

fn default_range(kind: Measure) -> Length {
  if kind is :pressure { measure.pressure_range } else { pitch.max_length }
}

pub fn text(conditions: [Condition]) -> Text { conditions.map(text_of_one).join(" and ") }

fn text_of_one(condition: Condition) -> Text {
  var words: Text = if condition.is_wanted { "" } else { "no " }
  words.add(condition.measure.name)
  if condition.direction is not :anywhere { words.add(" {condition.direction.name}") }
  if condition.range != default_range(condition.measure) {
    words.add(" within {pitch.meters_text(condition.range)}")
  }

  words
}

expect parse("Pressure AND no open left within 12.5") == [
  Condition { is_wanted: true, measure: :pressure, direction: :anywhere, range: 50 },
  Condition { is_wanted: false, measure: :open, direction: :left, range: 125 },
]

test "anything else is refused" {
  expect parse(each("", "no", "left", "open and", "and open", "open up", "open left right")) is none
  expect parse("open within {each("", "-1", "126.1", "5 left")}") is none
  expect parse("open" + " and open".repeat(8)) is none
}

test "conditions read back as they were written" (conditions: Conditions) {
  expect parse(text(conditions)) == conditions
}
