// Going back to a save, after a crash or on a leader's order.
part of worker

// Loses all that's in memory, and starts from the newest save.
pub fn Worker.restart(edit self) {
  claim @incarnation > old @incarnation
  claim identical(@saves, old @saves) and @stand_in is none
  claim @saves.last() is some(newest)
    and identical(@present, newest.state)
    and @level == newest.level
  claim @known_incarnations.is_empty()

  @known_incarnations = Frozen.of(List<Size>())
  @restore(@saves.size - 1)
}

// Goes to a position in its history. The last one is where it is already.
pub fn Worker.go_to(edit self, position: Size) {
  claim identical(@present, (old self).state_at(position))
  claim identical(@saves, (old @saves).first_items(position + 1))

  // A worker that goes back to a save has that save's level again, and no skip is due.
  claim identical(self, old self) or @saves.get(position)?.level == @level and @stand_in is none

  // A worker that's told to stay where it is loses nothing, and its messages stay good.
  claim if identical(@present, old @present) and position >= (old @saves).size - 1 {
    identical(self, old self)
  }

  if position != @history().size() - 1 { @restore(position) }
}

fn Worker.restore(edit self, position: Size) {
  claim identical(@present, (old @saves)[position].state) and @level == (old @saves)[position].level
  claim identical(@saves, (old @saves)[..position + 1])
  claim @incarnation > old @incarnation and @stand_in is none

  @present = @saves[position].state
  @level = @saves[position].level
  @stand_in = none
  if position + 1 < @saves.size { @saves = Frozen.of(copy @saves[..position + 1]) }
  for to, count in @present.sent { @log[to].truncate(count) }
  @incarnation += 1
}
