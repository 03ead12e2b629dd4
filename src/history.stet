// The states that a worker could continue from, which is what it reports when it pauses.
import ./state { State }

pub data Save { name: Text, state: State, level: Size }

// Its positions are the worker's saves, oldest first, and then its present state if it has done
// anything since the last of them. A worker may have to report to every other at once, so this
// shares the worker's own data, and a copy costs the same however much there is.
pub data History { saves: Frozen<List<Save>>, unsaved: State? }

pub fn History.size(self) -> Size {
  @saves.size + if @unsaved is none { 0 } else { 1 }
}

pub fn History.at(self, position: Int) -> read State {
  require 0 <= position < @size()

  if position == @saves.size and @unsaved is some(present) {
    present
  } else {
    @saves[position].state
  }
}
