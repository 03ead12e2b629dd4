// Going back to work after a round, and resending what was in flight.
part of worker

// The worker stands by the message, and its receiver's inbox lacks it.
pub spec fn Worker.is_in_flight(self, inboxes: [Inboxes], message: Message) -> Bool {
  @stands_by(message)
    and inboxes.get(message.to)?.get(@id) is some(inbox)
    and not inbox.has(message.number)
}

spec fn Worker.has_in_flight(self, inboxes: [Inboxes], messages: [Message]) -> Bool {
  every message: Message { messages.has(message) == @is_in_flight(inboxes, message) }
}

// Learns everyone's incarnation after a recovery, and what each has received.
// Returns the messages to send again. If nobody has rolled back, those in flight are still good.
pub fn Worker.resume(
  edit self,
  incarnations: Frozen<List<Size>>,
  inboxes: [Inboxes],
) -> List<Message> {
  claim @known_incarnations == incarnations
  claim identical(self, Worker { ..old self, known_incarnations: @known_incarnations })
  claim if old @known_incarnations == incarnations {
    result.is_empty()
  } else {
    @has_in_flight(inboxes, result)
  }

  if @known_incarnations == incarnations { return [] }
  @known_incarnations = incarnations
  var resent = List<Message>()
  for at, to in @present.receivers {
    invariant every message: Message {
      resent.has(message)
        == (@is_in_flight(inboxes, message) and @present.receivers[..at].has(message.to))
    }

    resent.append(@in_flight(to, inboxes[to][@id]))
  }

  resent
}

fn Worker.in_flight(self, to: Size, inbox: Inbox) -> List<Message> {
  // These are just the messages that have been sent and not received.
  claim every message: Message {
    result.has(message)
      == (@stands_by(message) and message.to == to and not inbox.has(message.number))
  }

  inbox.missing(@present.sent[to]).map(number => @message(to, number))
}
