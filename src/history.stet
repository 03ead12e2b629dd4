// The states that a worker could continue from, which is what it reports when it pauses.
import ./state { State }

pub data Save { name: Text, state: State, level: Size }

// A state that has taken no more steps than an earlier one is the same state.
pub spec fn comes_before(earlier: State, later: State) -> Bool {
  (earlier.steps < later.steps or identical(earlier, later))
    and earlier.sent.size == later.sent.size
    and every to, count in earlier.sent { count <= later.sent[to] }
    and earlier.inboxes.size == later.inboxes.size
    and every from, inbox in earlier.inboxes { inbox.highest <= later.inboxes[from].highest }
}

pub spec fn are_in_order(saves: [Save]) -> Bool {
  every later in 0..saves.size {
    every earlier in 0..later {
      comes_before(saves[earlier].state, saves[later].state)
        and saves[earlier].level <= saves[later].level
    }
  }
}

// Its positions are the worker's saves, oldest first, and then its present state if it has done
// anything since the last of them. A worker may have to report to every other at once, so this
// shares the worker's own data, and a copy costs the same however much there is.
pub type History { pub readonly saves: Frozen<List<Save>>, pub readonly unsaved: State? }
  // Its counts only grow, so a round needn't read every save to be sure of that.
  claim @saves.size > 0 and are_in_order(@saves)
  claim if @unsaved is some(present) {
    every save in @saves { comes_before(save.state, present) }
  }

pub fn History.new(saves: Frozen<List<Save>>, present: State) -> History {
  proved require are_in_order(saves) and every save in saves { comes_before(save.state, present) }

  newest = saves.last() else panic("a worker always has a save")
  History { saves, unsaved: if present.steps > newest.state.steps { present } else { none } }
}

pub fn History.size(self) -> Size {
  @saves.size + if @unsaved is none { 0 } else { 1 }
}

pub fn History.at(self, position: Int) -> read State {
  require 0 <= position < @size()

  if position == @saves.size and @unsaved is some(present) {
    present
  } else {
    @saves[position].state
  }
}

// The first position at which the worker has sent this many messages to the receiver.
pub fn History.first_with_sent(self, receiver: Size, count: Size) -> Size? {
  claim if result is some(position) { position < @size() }
  claim every at in 0..@size() {
    ((@at(at).sent.get(receiver) else 0) >= count) == (result is some(position) and position <= at)
  }

  position = @saves.partition_point(save => save.state.sent[receiver] < count)
  if position < @size() and @at(position).sent[receiver] >= count { position } else { none }
}
