// Sending and receiving.
part of worker

pub data Message {
  name: Text,
  from: Size,
  to: Size,
  number: Size,  // A sender uses a number again after a rollback, but in a new incarnation.
  incarnation: Size,
  level: Size,  // This is the sender's level when it first sent the message.
}

pub type Receipt =
  | accepted
  | duplicate
  | outdated  // The sender has rolled back since. If the message still stands, it was resent.

// The level of one of the messages that the worker remembers sending.
pub spec fn Worker.level_of(self, to: Int, number: Int) -> Int {
  @log.get(to)?.get(number - 1)?.level else 0
}

// The worker sent this message, hasn't taken it back, and hasn't rolled back since it made this
// copy.
pub spec fn Worker.stands_by(self, message: Message) -> Bool {
  message.from == @id
    and message.incarnation == @incarnation
    and message.to < @present.sent.size
    and 1 <= message.number <= @present.sent[message.to]
    and @log.get(message.to)?.get(message.number - 1)
      == LogEntry { name: message.name, level: message.level }
}

pub fn Worker.send(edit self, name: Str, to: Size) -> Message {
  claim result.incarnation == @incarnation and result.number == @present.sent[to]
  claim @stands_by(result) and result.name == name and result.to == to
  claim result.level == @level

  // It counts this one message, and changes nothing else.
  claim @present.sent == (old @present.sent).with_item_at(to, (old @present.sent)[to] + 1)
  claim identical(@present.inboxes, old @present.inboxes)
  claim identical(self, Worker { ..old self, log: @log, present: @present })

  @log[to].push(LogEntry { name, level: @level })
  @present.count_send(to)
  @message(to, @present.sent[to])
}

fn Worker.message(self, to: Size, number: Int) -> Message {
  LogEntry { name, level } = @log[to][number - 1]
  Message { name, from: @id, to, number, incarnation: @incarnation, level }
}

// The line's number is only for naming a forced save.
pub fn Worker.receive(edit self, message: Message, line_number: Int) -> Receipt {
  require message.from < @present.inboxes.size

  // A message is accepted just if it's new, and from the sender's latest known incarnation.
  claim (result == :accepted)
    == (@known_incarnations.get(message.from) == message.incarnation
      and not (old @present).inboxes[message.from].has(message.number))
  claim if result == :accepted {
    @present.inboxes[message.from].has(message.number)
  } else {
    identical(self, old self)
  }

  // No other message is gained or lost, and a reason can name the one with the highest number.
  claim every from, inbox in @present.inboxes {
    spec before = (old @present).inboxes[from]
    if result == :accepted and from == message.from {
      inbox.highest_name
          == (if message.number > before.highest { message.name } else { before.highest_name })
        and every other: Int {
          other == message.number or inbox.has(other) == before.has(other)
        }
    } else {
      identical(inbox, before)
    }
  }

  claim if result == :accepted { @has_caught_up(old self, message, line_number) }
  claim identical(self, Worker {
    ..old self,
    present: @present,
    level: @level,
    saves: @saves,
    stand_in: @stand_in,
  })

  if @known_incarnations.get(message.from) != message.incarnation { return :outdated }
  if @present.inboxes[message.from].has(message.number) { return :duplicate }
  @catch_up(message, line_number)
  @present.accept(message.from, message.number, message.name)
  :accepted
}
