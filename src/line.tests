import ./state { Inbox }

// The state of one of two workers, by what it has sent to the other and heard from it.
fn pair_state(worker: Size, sent_count: Size, heard_count: Size) -> State {
  var then = State.new(2)
  then.sent[1 - worker] = sent_count
  for number in 1..=heard_count { then.inboxes[1 - worker].add(number, "m") }
  then
}

fn pair_history(worker: Size, counts: [(Size, Size)], save_count: Size) -> History {
  History { states: counts.map(count => pair_state(worker, count.0, count.1)), save_count }
}

fn pair_survey(first: History, second: History) -> Survey {
  Survey.of([first, second]) else panic("the test's histories are well formed")
}

test "a message in flight forces nobody back" {
  survey = pair_survey(pair_history(0, [(0, 0), (1, 0)], 2), pair_history(1, [(0, 0)], 1))
  expect survey.recovery_line() == Trace { line: [1, 0], dependencies: [] }
}

test "a rollback spreads back and forth, and each step has a reason" {
  survey =
    pair_survey(pair_history(0, [(0, 0), (1, 1)], 2), pair_history(1, [(0, 0), (0, 1), (1, 2)], 2))
  expect survey.recovery_line() == Trace {
    line: [0, 0],
    dependencies: [
      Dependency { receiver: 1, ruled_out: 2, sender: 0, sender_at: 1 },
      Dependency { receiver: 0, ruled_out: 1, sender: 1, sender_at: 1 },
      Dependency { receiver: 1, ruled_out: 1, sender: 0, sender_at: 0 },
    ],
  }
}

test "there's no line if even the oldest saves disagree" {
  survey = pair_survey(pair_history(0, [(0, 0)], 1), pair_history(1, [(0, 1)], 1))
  expect survey.recovery_line() is none
}

test "a history that shrinks, or has no save, is refused" {
  other = pair_history(1, [(0, 0)], 1)
  expect Survey.of([pair_history(0, [(1, 0), (0, 0)], 2), other]) is none
  expect Survey.of([pair_history(0, [(0, 0)], 0), other]) is none
}

test "a save between two that are needed may be useless" {
  // The second worker sent early, and would lose that in a crash. The first worker's third save
  // is needed for its own crash, and its first for the other's, but its second never is.
  survey =
    pair_survey(pair_history(0, [(0, 0), (0, 1), (1, 1)], 3), pair_history(1, [(0, 0), (1, 0)], 1))
  expect survey.plan() == Plan { line: [2, 1], dependencies: [], fallbacks: [[2, 1], [0, 0]] }
}

test "even a worker's newest save may be useless" {
  survey =
    pair_survey(pair_history(0, [(0, 0), (0, 1), (1, 1)], 2), pair_history(1, [(0, 0), (1, 1)], 1))
  expect survey.plan()?.fallbacks == [[0, 0], [0, 0]]
}
