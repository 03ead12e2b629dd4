// One worker's own data: its messages, when it saves, and going back to one of its saves.
import ./history { History, Save, are_in_order, comes_before }
import ./state { Inbox, Inboxes, State }

pub type Policy =
  | free    // A worker only saves when it's told to.
  | forced  // It also saves wherever a rollback could otherwise spread.
  | lean    // The same, but after a forced save it skips the next one that it's told to make.

pub data Message {
  name: Text,
  from: Size,
  to: Size,
  number: Size,  // A sender uses a number again after a rollback, but in a new incarnation.
  incarnation: Size,
  level: Size,  // This is the sender's level when it first sent the message.
}

pub type Receipt =
  | accepted
  | duplicate
  | outdated  // The sender has rolled back since. If the message still stands, it was resent.

data LogEntry { name: Text, level: Size }

pub const first_save = "start"

// A script can't use such a name, since its names can't contain `#`.
pub fn forced_name(line_number: Int) -> Text { "forced#{line_number}" }

pub type Worker {
  pub readonly id: Size,
  pub readonly policy: Policy,
  // These are on storage, and survive a crash.
  pub readonly saves: Frozen<List<Save>>,
  pub readonly incarnation: Size,  // This counts the worker's rollbacks.
  log: List<List<LogEntry>>,  // What was sent to each worker. Only what's before a save survives.
  // These are in memory.
  pub readonly present: State,
  pub readonly level: Size,             // Under `free`, nothing depends on this.
  pub readonly stand_in: Text? = none,  // This forced save stands in for the next `saves` line.
  // This is empty from a crash until it resumes.
  pub readonly known_incarnations: Frozen<List<Size>>,
}
  // The saves are in order, and the present comes after them all.
  claim every save in @saves { comes_before(save.state, @present) }
  claim are_in_order(@saves)
  claim every save in @saves { save.level <= @level }

  // No other policy skips a save.
  claim @policy is :lean or @stand_in is none

  // The log has the name of each message that the worker remembers sending, and of no other.
  claim @log.size == @present.sent.size
  claim every to, entries in @log { entries.size == @present.sent[to] }

  // A worker never takes back a message without starting a new incarnation, and never returns to
  // an old one. So a message from abandoned work always carries an old incarnation. The messages
  // that survive a rollback keep their names, numbers and levels.
  claim every method { @is_successor_of(old self) }

// It's the same worker. Its log has only grown, or else it was cut back in a new incarnation.
pub spec fn Worker.is_successor_of(self, before: Worker) -> Bool {
  @id == before.id
    and @policy == before.policy
    and (@incarnation > before.incarnation and extends(@log, before.log)
      or @incarnation == before.incarnation and extends(before.log, @log))
}

// The history is the worker's real one: each of its saves, and then its present if that differs.
pub spec fn Worker.has_history(self, history: History) -> Bool {
  newest = @saves.last() else return false
  identical(history.saves, @saves)
    and identical(history.unsaved, if identical(newest.state, @present) { none } else { @present })
}

pub spec fn Worker.state_at(self, position: Int) -> State {
  @saves.get(position)?.state else @present
}

// The level of one of the messages that the worker remembers sending.
pub spec fn Worker.level_of(self, to: Int, number: Int) -> Int {
  @log.get(to)?.get(number - 1)?.level else 0
}

spec fn extends(before: [List<LogEntry>], after: [List<LogEntry>]) -> Bool {
  before.size == after.size and every to in 0..before.size { before[to].is_prefix_of(after[to]) }
}

// The worker sent this message, hasn't taken it back, and hasn't rolled back since it made this
// copy.
pub spec fn Worker.stands_by(self, message: Message) -> Bool {
  message.from == @id
    and message.incarnation == @incarnation
    and message.to < @present.sent.size
    and 1 <= message.number <= @present.sent[message.to]
    and @log.get(message.to)?.get(message.number - 1)
      == LogEntry { name: message.name, level: message.level }
}

// The worker stands by the message, and its receiver's inbox lacks it.
pub spec fn Worker.is_in_flight(self, inboxes: [Inboxes], message: Message) -> Bool {
  @stands_by(message)
    and inboxes.get(message.to)?.get(@id) is some(inbox)
    and not inbox.has(message.number)
}

spec fn Worker.has_in_flight(self, inboxes: [Inboxes], messages: [Message]) -> Bool {
  every message: Message { messages.has(message) == @is_in_flight(inboxes, message) }
}

pub fn Worker.new(id: Size, worker_count: Size, policy: Policy = :free) -> Worker {
  claim result.policy == policy and result.stand_in is none
  claim result.level == 0 and result.saves.all(save => save.level == 0)

  present = State.new(worker_count)
  Worker {
    id,
    policy,
    saves: Frozen.of([Save { name: first_save, state: present, level: 0 }]),
    incarnation: 0,
    log: List.filled(worker_count, List<LogEntry>()),
    present,
    level: 0,
    known_incarnations: Frozen.of(List.filled(worker_count, Size(0))),
  }
}

pub fn Worker.send(edit self, name: Str, to: Size) -> Message {
  claim result.incarnation == @incarnation and result.number == @present.sent[to]
  claim @stands_by(result) and result.name == name and result.to == to
  claim result.level == @level

  // It counts this one message, and changes nothing else.
  claim @present.sent == (old @present.sent).with_item_at(to, (old @present.sent)[to] + 1)
  claim identical(@present.inboxes, old @present.inboxes)
  claim identical(self, Worker { ..old self, log: @log, present: @present })

  @log[to].push(LogEntry { name, level: @level })
  @present.count_send(to)
  @message(to, @present.sent[to])
}

fn Worker.message(self, to: Size, number: Int) -> Message {
  LogEntry { name, level } = @log[to][number - 1]
  Message { name, from: @id, to, number, incarnation: @incarnation, level }
}

// Accepting the message left the worker with the level, saves and skip that its policy calls for.
pub spec fn Worker.has_caught_up(self, before: Worker, message: Message, line_number: Int) -> Bool {
  is_behind = before.policy is not :free and message.level > before.level
  has_sent = before.saves.last() is some(newest)
    and any to, count in before.present.sent { newest.state.sent.get(to) != count }
  forced = Save { name: forced_name(line_number), state: before.present, level: message.level }
  @level == (if is_behind { message.level } else { before.level })
    and @stand_in
      == (if is_behind and has_sent and before.policy is :lean {
        forced.name
      } else {
        before.stand_in
      })
    and identical(
      @saves,
      if is_behind and has_sent { before.saves + [forced] } else { before.saves },
    )
}

// The line's number is only for naming a forced save.
pub fn Worker.receive(edit self, message: Message, line_number: Int) -> Receipt {
  require message.from < @present.inboxes.size

  // A message is accepted just if it's new, and from the sender's latest known incarnation.
  claim (result == :accepted)
    == (@known_incarnations.get(message.from) == message.incarnation
      and not (old @present).inboxes[message.from].has(message.number))
  claim if result == :accepted {
    @present.inboxes[message.from].has(message.number)
  } else {
    identical(self, old self)
  }

  // No other message is gained or lost, and a reason can name the one with the highest number.
  claim every from, inbox in @present.inboxes {
    spec before = (old @present).inboxes[from]
    if result == :accepted and from == message.from {
      inbox.highest_name
          == (if message.number > before.highest { message.name } else { before.highest_name })
        and every other: Int {
          other == message.number or inbox.has(other) == before.has(other)
        }
    } else {
      identical(inbox, before)
    }
  }

  claim if result == :accepted { @has_caught_up(old self, message, line_number) }
  claim identical(self, Worker {
    ..old self,
    present: @present,
    level: @level,
    saves: @saves,
    stand_in: @stand_in,
  })

  if @known_incarnations.get(message.from) != message.incarnation { return :outdated }
  if @present.inboxes[message.from].has(message.number) { return :duplicate }
  if @policy is not :free and message.level > @level {
    @level = message.level
    if @has_unsaved_sends() {
      name = forced_name(line_number)
      @add_save(name)
      if @policy is :lean { @stand_in = name }
    }
  }

  @present.accept(message.from, message.number, message.name)
  :accepted
}

// The worker has used up a skip that was due, or else it has gone up a level and saved.
pub spec fn Worker.has_saved_or_skipped(self, before: Worker, name: Str) -> Bool {
  @stand_in is none
    and if before.stand_in is none {
      @level == before.level + 1
        and identical(@saves, before.saves + [Save { name, state: before.present, level: @level }])
    } else {
      @level == before.level and identical(@saves, before.saves)
    }
}

// If this save is skipped, returns the name of the forced save that stands in for it.
pub fn Worker.save(edit self, name: Str) -> Text? {
  claim result == old @stand_in and @has_saved_or_skipped(old self, name)
  claim identical(self, Worker { ..old self, saves: @saves, level: @level, stand_in: none })

  if @stand_in is not none { return @stand_in.take() }
  @level += 1
  @add_save(name)
  none
}

fn Worker.add_save(edit self, name: Str) {
  save = Save { name, state: @present, level: @level }
  @saves.edit_value(saves => saves.push(save))
}

fn Worker.has_unsaved_sends(self) -> Bool { @present.sent != @newest_save().state.sent }

pub fn Worker.newest_save(self) -> read Save {
  @saves.last() else panic("a worker always has a save")
}

pub fn Worker.history(self) -> History {
  claim @has_history(result)

  History.new(@saves, @present)
}

// Loses all that's in memory, and starts from the newest save.
pub fn Worker.restart(edit self) {
  claim @incarnation > old @incarnation
  claim identical(@saves, old @saves) and @stand_in is none
  claim @saves.last() is some(newest)
    and identical(@present, newest.state)
    and @level == newest.level
  claim @known_incarnations.is_empty()

  @known_incarnations = Frozen.of(List<Size>())
  @restore(@saves.size - 1)
}

// Goes to a position in its history. The last one is where it is already.
pub fn Worker.go_to(edit self, position: Size) {
  claim identical(@present, (old self).state_at(position))
  claim identical(@saves, (old @saves).first_items(position + 1))

  // A worker that goes back to a save has that save's level again, and no skip is due.
  claim identical(self, old self) or @saves.get(position)?.level == @level and @stand_in is none

  // A worker that's told to stay where it is loses nothing, and its messages stay good.
  claim if identical(@present, old @present) and position >= (old @saves).size - 1 {
    identical(self, old self)
  }

  if position != @history().size() - 1 { @restore(position) }
}

fn Worker.restore(edit self, position: Size) {
  claim identical(@present, (old @saves)[position].state) and @level == (old @saves)[position].level
  claim identical(@saves, (old @saves)[..position + 1])
  claim @incarnation > old @incarnation and @stand_in is none

  @present = @saves[position].state
  @level = @saves[position].level
  @stand_in = none
  if position + 1 < @saves.size { @saves = Frozen.of(copy @saves[..position + 1]) }
  for to, count in @present.sent { @log[to].truncate(count) }
  @incarnation += 1
}

// Keeps the saves at these positions, and all those from `first_protected` on. Returns the names of
// the others, which it discards.
pub fn Worker.keep_only(edit self, positions: [Size], first_protected: Size) -> List<Text> {
  claim identical(@saves, saves_at(old @saves, positions, first_protected))
  claim result == names_not_at(old @saves, positions, first_protected)
  claim identical(self, Worker { ..old self, saves: @saves })

  older = @saves.first_items(first_protected)
  var kept = List<Save>(), discarded = List<Text>()
  for position, save in older {
    invariant identical(kept, saves_at(@saves[..position], positions, first_protected))
    invariant discarded == names_not_at(@saves[..position], positions, first_protected)

    if positions.has(position) { kept.push(save) } else { discarded.push(save.name) }
  }

  proof protected_saves_stay(@saves, positions, first_protected)

  // When another worker prunes, all the saves are protected, and none of them is read.
  if not discarded.is_empty() {
    kept.extend(@saves[older.size..])
    @saves = Frozen.of(kept)
  }

  discarded
}

pub spec fn saves_at(saves: [Save], positions: [Size], first_protected: Int) -> [Save] {
  claim every kept in result {
    any save in saves { identical(save, kept) }
  }

  claim if saves.size > 0 and positions.has(saves.size - 1) {
    identical(result.last(), saves.last())
  }

  claim if 0 <= first_protected <= saves.size {
    identical(result.last_items(saves.size - first_protected), saves[first_protected..])
  }

  claim if first_protected <= 0 { identical(result, saves) }

  last = saves.last() else return []
  earlier = saves_at(saves[..saves.size - 1], positions, first_protected)
  if positions.has(saves.size - 1) or saves.size > first_protected {
    earlier + [last]
  } else {
    earlier
  }
}

pub spec fn names_not_at(saves: [Save], positions: [Size], first_protected: Int) -> [Text] {
  last = saves.last() else return []
  earlier = names_not_at(saves[..saves.size - 1], positions, first_protected)
  if positions.has(saves.size - 1) or saves.size > first_protected {
    earlier
  } else {
    earlier + [last.name]
  }
}

proof fn protected_saves_stay(saves: [Save], positions: [Size], first_protected: Size) {
  spec older = saves.first_items(first_protected)

  decreases saves.size

  claim identical(
    saves_at(saves, positions, first_protected),
    saves_at(older, positions, first_protected) + saves[older.size..],
  )
  claim names_not_at(saves, positions, first_protected)
    == names_not_at(older, positions, first_protected)

  if saves.size > first_protected {
    protected_saves_stay(saves[..saves.size - 1], positions, first_protected)
  }
}

// Learns everyone's incarnation after a recovery, and what each has received.
// Returns the messages to send again. If nobody has rolled back, those in flight are still good.
pub fn Worker.resume(
  edit self,
  incarnations: Frozen<List<Size>>,
  inboxes: [Inboxes],
) -> List<Message> {
  claim @known_incarnations == incarnations
  claim identical(self, Worker { ..old self, known_incarnations: @known_incarnations })
  claim if old @known_incarnations == incarnations {
    result.is_empty()
  } else {
    @has_in_flight(inboxes, result)
  }

  if @known_incarnations == incarnations { return [] }
  @known_incarnations = incarnations
  var resent = List<Message>()
  for at, to in @present.receivers {
    invariant every message: Message {
      resent.has(message)
        == (@is_in_flight(inboxes, message) and @present.receivers[..at].has(message.to))
    }

    resent.append(@in_flight(to, inboxes[to][@id]))
  }

  resent
}

fn Worker.in_flight(self, to: Size, inbox: Inbox) -> List<Message> {
  // These are just the messages that have been sent and not received.
  claim every message: Message {
    result.has(message)
      == (@stands_by(message) and message.to == to and not inbox.has(message.number))
  }

  inbox.missing(@present.sent[to]).map(number => @message(to, number))
}
