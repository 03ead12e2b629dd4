// Discarding is safe for good, and not just for the next recovery.
//
// Follow a cluster that discards through any number of recoveries, beside one that never does. At
// each recovery the two make the same plan, so no save that was discarded is ever missed.
part of line

// One recovery, as the two clusters see it. The command never makes one.
pub data Recovery {
  all: List<History>,        // This has every save that hasn't been rolled back.
  kept: List<History>,       // This has those that haven't been discarded either.
  places: List<List<Size>>,  // For each worker, where each of its states in `kept` is in `all`.
  ideal: Plan,
  real: Plan,
}

// `kept` is `all` with some states left out, and each plan is the right one for its histories.
spec fn Recovery.is_valid(self) -> Bool {
  only_grows(@all)
    and is_selection(@all, @kept, @places)
    and is_plan(@all, @ideal)
    and is_plan(@kept, @real)
}

spec fn is_selection(all: [History], kept: [History], places: [List<Size>]) -> Bool {
  kept.size == all.size and places.size == all.size and every worker, history in kept {
    places[worker].size == history.size() and every at, place in places[worker] {
      place < all[worker].size()
        and identical(history.at(at), all[worker].at(place))
        and (at < history.saves.size) == (place < all[worker].saves.size)
        and every earlier in 0..at { places[worker][earlier] < place }
    }
  }
}

spec fn Recovery.has_kept(self, worker: Int, place: Int) -> Bool {
  @places.get(worker) is some(places) and any each in places { each == place }
}

// Since the last recovery, the workers may have done anything, and any of them may have crashed.
// Of the saves that they had then, they need only have kept those on the real plan's fallbacks.
spec fn Recovery.is_next_after(self, last: Recovery) -> Bool {
  is_future(last.all, last.ideal.line, @all) and every worker, history in @all {
    spec older = saves_left(last.all, last.ideal.line, worker)
    history.saves.size >= older
      and every place in older..history.size() { @has_kept(worker, place) }
      and every fallback in last.real.fallbacks {
        if fallback.get(worker) is some(at)
            and last.places.get(worker)?.get(at) is some(place)
            and place < older {
          @has_kept(worker, place)
        }
      }
  }
}

// The two lines name the same state of each worker.
spec fn is_same_line(places: [List<Size>], kept: [Size], all: [Size]) -> Bool {
  kept.size == places.size and all.size == places.size and every worker in 0..places.size {
    kept[worker] < places[worker].size and places[worker][kept[worker]] == all[worker]
  }
}

pub spec fn Recovery.plans_agree(self) -> Bool {
  is_same_line(@places, @real.line, @ideal.line)
    and @real.fallbacks.size == @ideal.fallbacks.size
    and every crashed, fallback in @real.fallbacks {
      is_same_line(@places, fallback, @ideal.fallbacks[crashed])
    }
}

// Nothing was discarded before the first recovery, and each of the others follows the one before.
pub spec fn is_run(recoveries: [Recovery]) -> Bool {
  every index, recovery in recoveries {
    recovery.is_valid()
      and if index > 0 {
        recovery.is_next_after(recoveries[index - 1])
      } else {
        every worker, history in recovery.all {
          every place in 0..history.size() { recovery.has_kept(worker, place) }
        }
      }
  }
}

pub proof fn discarding_never_changes_a_plan(recoveries: [Recovery]) {
  require is_run(recoveries)
  claim every recovery in recoveries { recovery.plans_agree() }

  prove every index in 0..recoveries.size { recoveries[index].plans_agree() } by {
    plans_agree_at(recoveries, index)
  }
}
