import random

fn actions(lines: Str) -> List<Action> {
  parse("workers ann bob\n{lines}").statements.map(statement => statement.action)
}

fn complaint(script: [u8]) -> Text {
  _ = parse(script) catch e { return "{e.line_number}: {e.problem}" }
  "none"
}

test "sends, receives, saves, crashes and tidies are read" {
  expect actions("ann sends m to bob\nbob receives m\nbob saves b1\nann saves b1")
    == [:send(0, "m", 1), :receive(1, "m"), :save(1, "b1"), :save(0, "b1")]
  expect actions("bob crashes, ann tidies after 7") == [
    :incident([
      Trigger { worker: 1, cause: :crash, tick: 0 },
      Trigger { worker: 0, cause: :tidy, tick: 7 },
    ]),
  ]
}

test "comments, blank lines, CR LF and a byte-order mark are passed over" {
  expect parse("\u{feff}# two\r\nworkers zoë bob\r\n\r\n  zoë \t saves  z1 # why\r\n") == Script {
    workers: ["zoë", "bob"],
    statements: [Statement { line_number: 4, text: "zoë saves z1", action: :save(0, "z1") }],
  }
}

test "a lone CR is a space, and doesn't end a line or a comment" {
  expect parse("workers a\rb crashes").workers == ["a", "b", "crashes"]
  expect actions("ann\rsaves\ra1 # why\rbob crashes") == [:save(0, "a1")]
}

test "a script has to declare its workers" {
  for script in ["", "workers", "a crashes"] { expect complaint(script) == "1: {missing_workers}" }
  expect complaint("workers a a") == "1: there are two workers called a"
  expect complaint("workers a, b") == "1: workers' names are separated by spaces, not commas"
}

test "an unknown or repeated name is refused, and so is receiving another's message" {
  expect complaint("workers a\nb crashes") == "2: there's no worker called b"
  expect complaint("workers a\na receives m") == "2: no earlier line sends m"
  expect complaint("workers a b\na sends m to b\na receives m") == "3: m wasn't sent to a"
  expect complaint("workers a b\na sends m to b\nb sends m to a")
    == "3: there's already a message called m"
  expect complaint("workers a\na saves s\na saves s") == "3: a already has a save called s"
  expect complaint("workers a\na saves start") == "2: a already has a save called start"
}

test "unknown statements, bad ticks, control characters and bad UTF-8 are refused" {
  for line in ["a", "a dances", "a crashes,", "a saves s, a crashes", "a crashes after"] {
    expect complaint("workers a\n{line}") == "2: {unknown_statement}"
  }

  for ticks in ["-1", "soon", "4294967296"] {
    expect complaint("workers a\na crashes after {ticks}")
      == "2: 'after' takes a number of ticks from 0 to 4294967295"
  }

  expect complaint("workers a\u{1b}") == "1: this has a control character"
  expect complaint([0xff]) == "1: this isn't UTF-8"
}

test "a prune takes a number from 1 to 4294967295, and stands alone" {
  expect actions("ann prunes to 1\nbob prunes to 4294967295")
    == [:prune(0, 1), :prune(1, 4_294_967_295)]
  for count in ["0", "-1", "+1", "1.0", "two", "4294967296", "18446744073709551617"] {
    expect complaint("workers a\na prunes to {count}")
      == "2: 'prunes to' takes a number of saves from 1 to 4294967295"
  }

  for line in [
    "a prunes",
    "a prunes to",
    "a prunes 1",
    "a prunes to 1 after 2",
    "a prunes to 1,",
    "a tidies, a prunes to 1",
  ] {
    expect complaint("workers a\n{line}") == "2: {unknown_statement}"
  }

  expect unknown_statement.contains("'A prunes to N'")
  expect complaint("workers a\nb prunes to 1") == "2: there's no worker called b"
}

type Mark = letter | hash
type Word = List<Mark> where it.size > 0

const spaces = " \t\r\u{c}\u{a0}\u{1680}\u{2000}\u{2001}\u{2002}\u{2003}\u{2004}\u{2005}\u{2006}\u{2007}\u{2008}\u{2009}\u{200a}\u{202f}\u{205f}\u{3000}"

// A word's letters are its position, so that no two names are the same.
fn spelled(words: [Word]) -> List<Text> {
  List.filled_by(words.size, at => {
    words[at].map(mark => if mark is :hash { "#" } else { "w{at}" }).join("")
  })
}

test "each word before a comment is read whole, or else the line is refused" (words: List<Word>) {
  space = "{each(spaces.char_list())}"
  all: List<Text> = ["ann"] + spelled(words)
  names = all[..all.find_where(word => word.starts_with("#")) else all.size]
  line = "workers {all.join(space)}"
  if names.any(name => name.has('#')) {
    expect complaint(line) == "1: a name can't contain #, and a comment needs a space before it"
  } else {
    expect parse(line).workers == names
  }
}

test "a comment may begin a line, and may hold anything" {
  expect parse(concat(["#a#\n#\nworkers ann ##", [0xff, 0x1b]])).workers == ["ann"]
}

// Every kind of line, with a space wherever one may stand.
const spacious = """
   # first
  workers ann  zoë # a #comment
   ann sends m to zoë
  zoë receives m
  zoë saves z #
  zoë prunes to 1
  ann crashes , zoë tidies after 3
  """

test "swapping one kind of space for another changes nothing" (seed: Int, stray: u8?) {
  // A stray space may also split a word, and then both scripts have to have the same mistake.
  var chars = spacious.replace("\n", " \n").char_list()
  if stray is some(at) { chars.insert(Int(at) % chars.size, ' ') }
  var rng = random.new(seed), plain = "", swapped = "", kinds = spaces.char_list()
  for char in chars {
    plain.push_char(char)
    swapped.push_char(if char == ' ' { kinds[rng.below(kinds.size)] } else { char })
  }

  expect complaint(swapped) == complaint(plain)
  if stray is none or complaint(plain) == "none" { expect parse(swapped) == parse(plain) }
}

test "only the listed characters count as spaces" {
  for code in 0..=0xffff {
    char = Char.of(u32(code)) else continue
    if spaces.contains("{char}") or char is '\n' | '#' | ',' { continue }
    if char.is_unsafe_to_print() {
      expect complaint("workers a{char}b") == "1: this has a control character"
    } else {
      expect parse("workers a{char}b").workers == ["a{char}b"]
    }
  }
}
