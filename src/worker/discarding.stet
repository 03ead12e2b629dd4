// Discarding the saves that a round doesn't keep.
part of worker

// Keeps the saves at these positions, and all those from `first_protected` on. Returns the names of
// the others, which it discards.
pub fn Worker.keep_only(edit self, positions: [Size], first_protected: Size) -> List<Text> {
  claim identical(@saves, saves_at(old @saves, positions, first_protected))
  claim result == names_not_at(old @saves, positions, first_protected)
  claim identical(self, Worker { ..old self, saves: @saves })

  older = @saves.first_items(first_protected)
  var kept = List<Save>(), discarded = List<Text>()
  for position, save in older {
    invariant identical(kept, saves_at(@saves[..position], positions, first_protected))
    invariant discarded == names_not_at(@saves[..position], positions, first_protected)

    if positions.has(position) { kept.push(save) } else { discarded.push(save.name) }
  }

  proof protected_saves_stay(@saves, positions, first_protected)

  // When another worker prunes, all the saves are protected, and none of them is read.
  if not discarded.is_empty() {
    kept.extend(@saves[older.size..])
    @saves = Frozen.of(kept)
  }

  discarded
}

pub spec fn saves_at(saves: [Save], positions: [Size], first_protected: Int) -> [Save] {
  claim every kept in result {
    any save in saves { identical(save, kept) }
  }

  claim if saves.size > 0 and positions.has(saves.size - 1) {
    identical(result.last(), saves.last())
  }

  claim if 0 <= first_protected <= saves.size {
    identical(result.last_items(saves.size - first_protected), saves[first_protected..])
  }

  claim if first_protected <= 0 { identical(result, saves) }

  last = saves.last() else return []
  earlier = saves_at(saves[..saves.size - 1], positions, first_protected)
  if positions.has(saves.size - 1) or saves.size > first_protected {
    earlier + [last]
  } else {
    earlier
  }
}

pub spec fn names_not_at(saves: [Save], positions: [Size], first_protected: Int) -> [Text] {
  last = saves.last() else return []
  earlier = names_not_at(saves[..saves.size - 1], positions, first_protected)
  if positions.has(saves.size - 1) or saves.size > first_protected {
    earlier
  } else {
    earlier + [last.name]
  }
}
