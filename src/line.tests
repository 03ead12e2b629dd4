import random
import ./history { Save }
import ./protocol { KeepCount, Round }
import ./state { State }
import ./worker { Policy, Worker }

// The state of one of two workers, by what it has sent to the other and heard from it.
fn pair_state(worker: Size, sent_count: Size, heard_count: Size) -> State {
  var then = State.new(2)
  for _ in 0..sent_count { then.count_send(1 - worker) }
  for number in 1..=heard_count { then.accept(1 - worker, number, "m") }
  then
}

fn pair_history(worker: Size, counts: [(Size, Size)], save_count: Size) -> History {
  require counts.map(count => count.0).is_sorted(), counts.map(count => count.1).is_sorted()

  states = counts.map(count => pair_state(worker, count.0, count.1))
  saves = states[..save_count].map(state => Save { name: "s", state, level: 0 })
  History.new(Frozen.of(saves), states[states.size - 1])
}

fn pair_survey(first: History, second: History) -> Survey { Survey.new([first, second]) }

test "a message in flight forces nobody back" {
  survey = pair_survey(pair_history(0, [(0, 0), (1, 0)], 2), pair_history(1, [(0, 0)], 1))
  expect survey.recovery_line() == Trace { line: [1, 0], dependencies: [] }
}

test "a rollback spreads back and forth, and each step has a reason" {
  survey =
    pair_survey(pair_history(0, [(0, 0), (1, 1)], 2), pair_history(1, [(0, 0), (0, 1), (1, 2)], 2))
  expect survey.recovery_line() == Trace {
    line: [0, 0],
    dependencies: [
      Dependency { receiver: 1, ruled_out: 2, sender: 0, sender_at: 1 },
      Dependency { receiver: 0, ruled_out: 1, sender: 1, sender_at: 1 },
      Dependency { receiver: 1, ruled_out: 1, sender: 0, sender_at: 0 },
    ],
  }
}

test "there's no line if even the oldest saves disagree" {
  survey = pair_survey(pair_history(0, [(0, 0)], 1), pair_history(1, [(0, 1)], 1))
  expect survey.recovery_line() is none
}

test "a prune finds no outlook if the saves couldn't recover from a crash" {
  // Only the first worker's unsaved work has sent what the second one's save remembers.
  survey = pair_survey(pair_history(0, [(0, 0), (1, 0)], 1), pair_history(1, [(0, 1)], 1))
  expect survey.plan() is none and survey.outlook(each(0, 1)) is none
}

test "a save between two that are needed may be useless" {
  // The second worker sent early, and would lose that in a crash. The first worker's third save
  // is needed for its own crash, and its first for the other's, but its second never is.
  survey =
    pair_survey(pair_history(0, [(0, 0), (0, 1), (1, 1)], 3), pair_history(1, [(0, 0), (1, 0)], 1))
  expect survey.plan() == Plan { line: [2, 1], dependencies: [], fallbacks: [[2, 1], [0, 0]] }
}

test "even a worker's newest save may be useless" {
  survey =
    pair_survey(pair_history(0, [(0, 0), (0, 1), (1, 1)], 2), pair_history(1, [(0, 0), (1, 1)], 1))
  expect survey.plan()?.fallbacks == [[0, 0], [0, 0]]
}

// Also checks that a prune by any worker would find its part of that plan.
fn plan_for(workers: [Worker]) -> Plan {
  survey = Survey.new(workers.map(each => each.history()))
  plan = survey.plan() else panic("there's always a plan")
  for id in 0..workers.size {
    positions = plan.fallbacks.map(fallback => fallback[id])
    expect survey.outlook(id)
      == Outlook { line: plan.line, dependencies: plan.dependencies, positions }
  }

  plan
}

// Where each state in the first worker's history is in the second's.
fn places_in(kept: Worker, all: Worker) -> List<Size> {
  var places: List<Size> = kept.saves.map(
    save => all.saves.find_where(other => other.name == save.name) else panic("no such save")
  )
  if kept.history().size() > places.size { places.push(all.saves.size) }
  places
}

fn resume_all(edit workers: List<Worker>) {
  incarnations = Frozen.of(workers.map(each => each.incarnation))
  inboxes = workers.map(each => each.present.inboxes)
  for edit each in workers { _ = each.resume(incarnations, inboxes) }
}

// Recovers both clusters, though only the first discards.
fn recover_both(edit kept: List<Worker>, edit all: List<Worker>, round: Round) -> Recovery {
  recovery = Recovery {
    all: all.map(each => each.history()),
    kept: kept.map(each => each.history()),
    places: List.filled_by(all.size, id => places_in(kept[id], all[id])),
    ideal: plan_for(all),
    real: plan_for(kept),
  }

  for id in 0..all.size {
    all[id].go_to(recovery.ideal.line[id])
    kept[id].go_to(recovery.real.line[id])
    _ = kept[id].keep_only(
      recovery.real.fallbacks.map(fallback => fallback[id]),
      round.first_protected(id, kept[id].saves.size),
    )
    expect kept[id].present == all[id].present
  }

  resume_all(edit all)
  resume_all(edit kept)
  recovery
}

type WorkerCount = Int where 1 <= it <= 4

fn random_run(policy: Policy, count: WorkerCount, seed: Int) -> List<Recovery> {
  // The proof in discards.stet starts from is_run, and would say nothing if real runs didn't fit
  // it.
  tested claim is_run(result)

  var rng = random.new(seed), recoveries = List<Recovery>()
  var all = List.filled_by(count, id => Worker.new(id, count, policy)), kept = copy all
  for round in 0..5 {
    for turn in 0..8 {
      (id, to, name) = (rng.below(count), rng.below(count), "{round}.{turn}")
      if rng.chance(0.4) {
        expect all[id].save(name) == kept[id].save(name)
      } else {
        line_number = 8 * round + turn
        expect all[to].receive(all[id].send(name, to), line_number) == :accepted
        expect kept[to].receive(kept[id].send(name, to), line_number) == :accepted
      }
    }

    if rng.chance(0.3) {
      prune = Round {
        number: 2 * round,
        leader: rng.below(count),
        cause: :prune(KeepCount(1 + rng.below(2))),
      }

      recoveries.push(recover_both(edit kept, edit all, prune))
    }

    for id in 0..count {
      if not rng.chance(0.3) { continue }
      all[id].restart()
      kept[id].restart()
    }

    crash = Round { number: 2 * round + 1, leader: 0, cause: :crash }
    recoveries.push(recover_both(edit kept, edit all, crash))
  }

  recoveries
}

// Each seed is a run of its own, since in a loop Stet may leave `random_run`'s claim unchecked.
test "real workers' recoveries are what the proof about discarding supposes" {
  recoveries = random_run(each(Policy.all), each(1..=4), each(0..20))
  expect recoveries.size >= 5

  // A run in which nothing was discarded would show very little.
  last = recoveries[recoveries.size - 1]
  expect last.kept.sum(each => each.saves.size) < last.all.sum(each => each.saves.size)
}
