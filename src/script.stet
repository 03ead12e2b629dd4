// Reads a script. Every mistake is found here, before anything runs.
import ./characters { ends_in_word, has_control_character, single_spaced }
import ./cluster { Trigger }
import ./protocol { Cause, KeepCount }
import ./worker

pub type Action =
  | send(from: Size, message: Text, to: Size)
  | receive(to: Size, message: Text)
  | save(owner: Size, name: Text)
  | prune(owner: Size, count: KeepCount)
  | incident(List<Trigger>)

pub data Statement { line_number: Int, text: Text, action: Action }
pub data Script { workers: List<Text>, statements: List<Statement> }
pub data Mistake { line_number: Int, problem: Text }

type Parser {
  line_number: Int = 0,
  ids: Map<Text, Size> = Map(),
  recipients: Map<Text, Size> = Map(),  // The key is a message's name.
  saves: Set<(Size, Text)> = Set(),
}

pub fn parse(input: [u8]) -> Script {
  var parser = Parser {}, statements = List<Statement>()
  unmarked = input.strip_prefix(byte_order_mark) else input
  for raw in unmarked.split('\n') {
    parser.line_number += 1
    line = parser.statement_text(raw)
    if line.is_empty() { continue }
    if parser.ids.is_empty() {
      parser.declare_workers(line)
    } else {
      action = parser.action(line)
      statements.push(Statement { line_number: parser.line_number, text: line, action })
    }
  }

  if parser.ids.is_empty() { fail Mistake { line_number: 1, problem: missing_workers } }
  Script { workers: parser.ids.keys(), statements }
}

const byte_order_mark = "\u{feff}"
const missing_workers = "a script begins with a line such as 'workers ann bob'"

fn Parser.mistake(self, problem: Str) -> Mistake { Mistake { line_number: @line_number, problem } }

// Returns the words before the line's comment, with one space between them, if they're fit to use.
fn Parser.statement_text(self, raw: [u8]) -> Text {
  (before, comment) = raw.cut('#')
  text = before.utf8() else fail @mistake("this isn't UTF-8")
  line = single_spaced(text)
  if has_control_character(line) { fail @mistake("this has a control character") }
  if comment is not none and ends_in_word(text) {
    fail @mistake("a name can't contain #, and a comment needs a space before it")
  }

  line
}

fn Parser.declare_workers(edit self, line: Str) {
  words = line.words().list()
  if words.size < 2 or words[0] != "workers" { fail @mistake(missing_workers) }
  if line.has(',') {
    fail @mistake("workers' names are separated by spaces, not commas")
  }

  for id, name in words[1..] {
    if @ids.has(name) { fail @mistake("there are two workers called {name}") }
    @ids[name] = id
  }
}

fn Parser.id(self, name: Str) -> Size {
  @ids.get(name) else fail @mistake("there's no worker called {name}")
}

fn Parser.action(edit self, line: Str) -> Action {
  if not line.has(',') {
    match line.words().list() {
      [from, "sends", message, "to", to] => return @send(@id(from), message, @id(to))
      [to, "receives", message] => return @receive(to, message)
      [owner, "saves", name] => return @save(owner, name)
      [owner, "prunes", "to", count] => return :prune(@id(owner), @keep_count(count))
      else => {}
    }
  }

  :incident(line.split(',').map(part => @trigger(part)))
}

fn Parser.send(edit self, from: Size, message: Str, to: Size) -> Action {
  if @recipients.has(message) { fail @mistake("there's already a message called {message}") }
  @recipients[message] = to
  :send(from, message, to)
}

fn Parser.receive(self, to: Str, message: Str) -> Action {
  id = @id(to)
  recipient = @recipients.get(message) else fail @mistake("no earlier line sends {message}")
  if recipient != id { fail @mistake("{message} wasn't sent to {to}") }
  :receive(id, message)
}

fn Parser.save(edit self, owner: Str, name: Str) -> Action {
  id = @id(owner)
  if name == worker.first_save or @saves.has((id, name)) {
    fail @mistake("{owner} already has a save called {name}")
  }

  @saves.add((id, name))
  :save(id, name)
}

fn Parser.keep_count(self, digits: Str) -> KeepCount {
  if digits.to_u64() is some(number) and KeepCount.of(number) is some(count) { return count }
  fail @mistake("'prunes to' takes a number of saves from 1 to {u32.max_value()}")
}

fn Parser.trigger(self, text: Str) -> Trigger {
  words = text.words().list()
  cause: Cause = match words {
    [_, "crashes"] | [_, "crashes", "after", _] => :crash
    [_, "tidies"] | [_, "tidies", "after", _] => :tidy
    else => fail @mistake(unknown_statement)
  }

  tick = if words.get(3) is some(digits) { @ticks(digits) } else { 0 }
  Trigger { worker: @id(words[0]), cause, tick }
}

const unknown_statement = "expected 'A sends M to B', 'B receives M', 'A saves S' or 'A prunes to N', or else a list of 'A crashes [after N]' and 'A tidies [after N]'"

fn Parser.ticks(self, digits: Str) -> u32 {
  if digits.to_u64() is some(number) and u32.of(number) is some(ticks) { return ticks }
  fail @mistake("'after' takes a number of ticks from 0 to {u32.max_value()}")
}
