// Why discarding never changes a plan.
//
// If one recovery's plans agree, the next ideal plan only uses states that were kept, since its
// fallbacks are covered just as its line is. And a plan that only uses kept states is also the
// plan for those states alone. So the next recovery's plans agree too.
part of line

spec fn Recovery.has_kept_line(self, line: [Size]) -> Bool {
  every worker, place in line { @has_kept(worker, place) }
}

spec fn Recovery.has_kept_enough(self) -> Bool {
  @has_kept_line(@ideal.line) and every fallback in @ideal.fallbacks { @has_kept_line(fallback) }
}

proof fn plans_agree_at(recoveries: [Recovery], index: Int) {
  require is_run(recoveries), 0 <= index < recoveries.size
  decreases index
  claim recoveries[index].plans_agree()

  if index > 0 {
    plans_agree_at(recoveries, index - 1)
    enough_is_kept(recoveries[index - 1], recoveries[index])
  }

  enough_gives_same_plan(recoveries[index])
}

proof fn enough_is_kept(last: Recovery, next: Recovery) {
  require last.is_valid(), last.plans_agree(), next.is_valid(), next.is_next_after(last)
  claim next.has_kept_enough()

  // The next line is settled, since it's the latest compatible one.
  settled_is_kept(last, next, next.ideal.line)
  prove every crashed, fallback in next.ideal.fallbacks { next.has_kept_line(fallback) } by {
    fallback_is_settled(last.all, last.ideal.line, next.all, next.ideal.line, crashed, fallback)

    // So the last recovery's fallbacks cover this one.
    settled_is_kept(last, next, fallback)
  }
}

proof fn fallback_is_settled(
  histories: [History],
  line: [Size],
  future: [History],
  later: [Size],
  crashed: Int,
  fallback: [Size],
) {
  require is_recovery_line(future, later), is_fallback(future, later, crashed, fallback)
  require future[crashed].saves.size >= saves_left(histories, line, crashed)
  claim is_settled(histories, line, future, fallback)
}

proof fn settled_is_kept(last: Recovery, next: Recovery, later: [Size]) {
  require last.is_valid(), last.plans_agree(), next.is_next_after(last)
  require is_settled(last.all, last.ideal.line, next.all, later)
  claim next.has_kept_line(later)

  fallbacks_cover(last.all, last.ideal.line, last.ideal.fallbacks, next.all, later)
}

proof fn enough_gives_same_plan(recovery: Recovery) {
  require recovery.is_valid(), recovery.has_kept_enough()
  claim recovery.plans_agree()

  lines_agree(recovery)
  prove every crashed, fallback in recovery.real.fallbacks {
    is_same_line(recovery.places, fallback, recovery.ideal.fallbacks[crashed])
  } by {
    fallbacks_agree(recovery, crashed)
  }
}

// A line among the kept states, as positions among all of them.
spec fn raised(recovery: Recovery, line: [Size]) -> [Size] {
  range_list(0, line.size).map(worker => recovery.places.get(worker)?.get(line[worker]) else 0)
}

spec fn lowered(recovery: Recovery, line: [Size]) -> [Size] {
  range_list(0, line.size).map(worker => recovery.places.get(worker)?.find(line[worker]) else 0)
}

// The real line is compatible among all the states, and the ideal one among those that were kept.
proof fn both_carry_over(recovery: Recovery, real: [Size], ideal: [Size]) {
  require is_selection(recovery.all, recovery.kept, recovery.places), recovery.has_kept_line(ideal)
  require is_compatible(recovery.kept, real), is_compatible(recovery.all, ideal)
  claim is_same_line(recovery.places, real, raised(recovery, real))
  claim is_same_line(recovery.places, lowered(recovery, ideal), ideal)
  claim is_compatible(recovery.all, raised(recovery, real))
  claim is_compatible(recovery.kept, lowered(recovery, ideal))
}

proof fn lines_agree(recovery: Recovery) {
  require recovery.is_valid(), recovery.has_kept_enough()
  claim is_same_line(recovery.places, recovery.real.line, recovery.ideal.line)

  both_carry_over(recovery, recovery.real.line, recovery.ideal.line)

  // The ideal line is the latest of all.
  prove is_no_later(raised(recovery, recovery.real.line), recovery.ideal.line)

  // The real one is the latest of those that were kept, and the ideal one is among them.
  prove is_no_later(lowered(recovery, recovery.ideal.line), recovery.real.line)
}

proof fn fallbacks_agree(recovery: Recovery, crashed: Int) {
  require recovery.is_valid(), recovery.has_kept_enough(), 0 <= crashed < recovery.all.size
  require is_same_line(recovery.places, recovery.real.line, recovery.ideal.line)

  spec real = recovery.real.fallbacks[crashed]
  spec ideal = recovery.ideal.fallbacks[crashed]
  claim is_same_line(recovery.places, real, ideal)

  both_carry_over(recovery, real, ideal)
  prove is_no_later(raised(recovery, real), ideal)
  prove is_no_later(lowered(recovery, ideal), real)
}
