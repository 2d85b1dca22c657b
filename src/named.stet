// The examples that `classify` is given, each written as NAME=SESSION@TIME.
import ./request { Time }

pub const max_examples = 20
pub const max_name_size = 20

// `text` is the example as it was given, and `session` is counted from 1.
pub data NamedExample { text: Text, name: Text, session: Int, at: Time }

pub type BadExamples = malformed(text: Text) | wrong_count

pub fn read_examples(texts: [Text]) -> List<NamedExample> {
  var examples = List<NamedExample>()
  for text in texts {
    examples.push(read_example(text) else fail BadExamples.malformed(text))
  }

  if not 1 <= examples.size <= max_examples { fail BadExamples.wrong_count }
  examples
}

fn read_example(text: Str) -> NamedExample? {
  (name, some(place)) = text.cut('=') else return none
  (session, some(time)) = place.cut('@') else return none
  if not is_name(name) { return none }
  NamedExample { text, name, session: try session.to_int(), at: try Time.read(time) }
}

fn is_name(text: Str) -> Bool {
  1 <= text.size <= max_name_size
    and text[0].is_letter()
    and text.bytes.all(byte => byte.is_letter() or byte.is_digit() or byte == '-')
}

// `distinct` has each name once, in order of first appearance. `by_example` has the position there
// of each example's name.
pub data Names { distinct: List<Text>, by_example: List<Size> }

pub fn Names.of(examples: [NamedExample]) -> Names {
  claim result.by_example.size == examples.size
  claim every at, example in examples { result.distinct.get(result.by_example[at]) == example.name }
  claim every name in result.distinct { result.distinct.count(other => other == name) == 1 }

  var names = Names { distinct: [], by_example: [] }
  for example in examples {
    names.by_example.push(names.distinct.find(example.name) else names.distinct.size)
    names.distinct.push_unique(example.name)
  }

  names
}

test "an example is a name, a session and a time" {
  text = each("kick-2=3@2:07.35", "kick-2=+03@127.35")
  expect read_example(text)
    == NamedExample { text, name: "kick-2", session: 3, at: Time { sample: 12_735 } }
}

test "a name is up to 20 ASCII letters, digits and hyphens, and begins with a letter" {
  for name in ["a", "Z", "a-", "A--9", "a".repeat(20)] {
    expect read_example("{name}=1@5")?.name == name
  }

  for name in ["", "2nd", "-a", "a_b", "a b", " a", "é", "aé", "a@b", "a=b", "a".repeat(21)] {
    expect read_example("{name}=1@5") is none
  }
}

test "anything else isn't an example" {
  expect read_example(each("", "a", "a=", "a=1", "1@5", "a=@5", "a=1@", "a=x@5", "a=1.0@5")) is none
  expect read_example(each("a=1@5@6", "a=1@1:60", "a=1@-5", "a=99999999999999999999@5")) is none
}

test "names are kept in order of first appearance, and case matters" {
  examples = read_examples(["b=1@5", "a=1@5", "b=2@5", "B=1@5", "a=1@5"])
  expect Names.of(examples) == Names { distinct: ["b", "a", "B"], by_example: [0, 1, 0, 2, 1] }
}
