// What a worker remembers at one moment, which is also what a save holds.
//
// A sender numbers its messages to each receiver 1, 2, 3 and so on. So one count says what it has
// sent, although the messages may arrive in any order.
import ./numbers { Numbers }

// The messages that have been received from one sender.
pub type Inbox {
  pub readonly highest: Size = 0,
  pub readonly highest_name: Text = "",  // This is only used to explain a rollback.
  // These were overtaken, and haven't arrived yet. Every save has them, so copies have to be cheap.
  gaps: Numbers = :empty,
}
  claim every gap: Int {
    if @gaps.has(gap) { 1 <= gap < @highest }
  }

pub fn Inbox.new() -> Inbox {
  claim result.highest == 0
  claim every number: Int { not result.has(number) }

  Inbox {}
}

pub fn Inbox.has(self, number: Int) -> Bool { 1 <= number <= @highest and not @gaps.has(number) }

pub fn Inbox.add(edit self, number: Size, name: Str) {
  require number >= 1

  // The inbox gains this message, and neither gains nor loses any other.
  claim every other: Int { @has(other) == (other == number or (old self).has(other)) }

  // `highest_name` is the name of the message that has the highest number.
  claim @highest == max(number, old @highest)
  claim @highest_name == if number > old @highest { name } else { old @highest_name }

  if number <= @highest {
    @gaps = @gaps.setting(number, false)
    return
  }

  for overtaken in @highest + 1..number { @gaps = @gaps.setting(overtaken, true) }
  @highest = number
  @highest_name = name
}

// Lists the messages that haven't arrived, in order, if the sender has sent this many.
pub fn Inbox.missing(self, sent: Size) -> List<Int> {
  require @highest <= sent
  claim every number: Int {
    result.has(number) == (1 <= number <= sent and not @has(number))
  }

  var numbers = @gaps.list().sorted()
  for number in @highest + 1..sent + 1 { numbers.push(number) }
  numbers
}

// `highest` is all that recovery has to look at. It's above a sender's count just when the inbox
// has a message that the sender hasn't sent.
pub proof fn highest_reveals_unsent_messages(inbox: Inbox, sent: Size) {
  claim (inbox.highest > sent) == any number: Int { inbox.has(number) and number > sent }

  prove if inbox.highest > sent { inbox.has(inbox.highest) }
}

// A worker's inbox for each sender.
pub type Inboxes = Frozen<List<Inbox>>

// Saves and packets share these lists until they change.
pub type State {
  pub readonly steps: Size,               // This counts the messages sent and received.
  pub readonly sent: Frozen<List<Size>>,  // This has a count for each worker.
  pub readonly inboxes: Inboxes,
  // A round only looks at the workers that this one has had dealings with.
  pub readonly receivers: Frozen<List<Size>>,
  pub readonly senders: Frozen<List<Size>>,
}
  claim every receiver, count in @sent { count == 0 or @receivers.has(receiver) }
  claim every sender, inbox in @inboxes { inbox.highest == 0 or @senders.has(sender) }

pub fn State.new(worker_count: Size) -> State {
  State {
    steps: 0,
    sent: Frozen.of(List.filled(worker_count, Size(0))),
    inboxes: Frozen.of(List.filled(worker_count, Inbox.new())),
    receivers: Frozen.of(List<Size>()),
    senders: Frozen.of(List<Size>()),
  }
}

pub fn State.count_send(edit self, to: Size) {
  if @sent[to] == 0 { @receivers.edit_value(receivers => receivers.push(to)) }
  @sent.edit_value(sent => { sent[to] += 1 })
  @steps += 1
}

pub fn State.accept(edit self, from: Size, number: Size, name: Str) {
  if @inboxes[from].highest == 0 { @senders.edit_value(senders => senders.push(from)) }
  @inboxes.edit_value(inboxes => inboxes[from].add(number, name))
  @steps += 1
}
