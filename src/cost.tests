// Runs large scripts under limits on memory and time. Among a few workers, the limits are in
// proportion to the script. In a large cluster, several allow for the square of its size, since
// each worker has a count for every other. Time is counted in steps, so the machine doesn't matter.
import random
import tasks
import ./cluster { Cluster, Trigger }
import ./network { Network }
import ./protocol { Cause }
import ./script
import ./story { Settings }
import ./worker { Policy }

// Runs a script, and fails the test if that goes over a limit.
fn tell_within(limits: tasks.Limits, lines: [Text], policy: Policy = :free) -> Text {
  plot = script.parse(lines.join("\n"))
  tasks.isolated(limits, () => story.tell(plot, Network.new(1, 10), Settings { policy }))
}

fn workers_line(count: Size) -> Text { "workers {List.filled_by(count, id => "w{id}").join(" ")}" }

fn save_lines(workers: Size, name: Str) -> List<Text> {
  List.filled_by(workers, id => "w{id} saves {name}")
}

// Each worker passes a message to the one that's this far along the ring. There's an item for each.
fn ring_lines(workers: Size, lap: Int, distance: Size = 1) -> List<Text> {
  List.filled_by(workers, from => {
    to = (from + distance) % workers
    name = "m{lap}.{from}.{to}"
    "w{from} sends {name} to w{to}\nw{to} receives {name}"
  })
}

// Memory for long scripts among a few workers.

test "saves stay small while many messages are overdue" {
  var lines: List<Text> = ["workers ann bob"]
  for number in 0..5000 {
    lines.push("ann sends m{number} to bob")
    if number % 10 != 0 { lines.push("bob receives m{number}") }
    lines.push("bob saves b{number}")
  }

  lines.push("bob crashes")
  text = tell_within(tasks.Limits { memory: 32 << 20 }, lines)
  expect text.contains("ann resends m0 to bob, m10 to bob, m20 to bob,")
}

// Which of the waiting messages arrives next.
type Arrival = oldest | newest | random

// Sends, receives and saves, and then a crash. The fewer receives, the more messages are overdue.
fn busy_script(line_count: Size, workers: Size, arrival: Arrival, receives: Int) -> List<Text> {
  var rng = random.new(1), waiting = List<Text>()
  var lines: List<Text> = [workers_line(workers)]
  for number in 0..line_count {
    (id, to, choice) = (rng.below(workers), rng.below(workers), rng.below(100))
    if choice < 25 {
      lines.push("w{id} saves s{number}")
    } else if choice < 25 + receives and not waiting.is_empty() {
      lines.push(waiting.remove(match arrival {
        :oldest => 0
        :newest => waiting.size - 1
        :random => rng.below(waiting.size)
      }))
    } else {
      lines.push("w{id} sends m{number} to w{to}")
      waiting.push("w{to} receives m{number}")
    }
  }

  lines.push("w0 crashes")
  lines
}

test "a few workers need at most 2 KB a line, however their messages arrive" {
  set_time_limit(120s)
  lines = busy_script(20_000, each(1, 2, 4), each(Arrival.all), each(5, 25, 45))
  _ = tell_within(tasks.Limits { memory: 2048 * lines.size }, lines, each(Policy.all))
}

// Memory for many crashes on one line.

// This is 500 MB for a thousand workers.
fn memory_for(workers: Size) -> tasks.Limits { tasks.Limits { memory: 500 * workers * workers } }

test "a power cut needs no more memory than the square of the cluster's size" {
  saves = save_lines(200, "s")
  crashes = List.filled_by(200, id => "w{id} crashes")
  text = tell_within(memory_for(200), [workers_line(200)] + saves + [crashes.join(", ")])
  expect text.count(" goes back to s, and loses nothing.") == 200
}

type Sequence = rising | falling | shuffled

test "crashes in any order and at any pace need no more memory than the cluster's size squared" {
  set_time_limit(120s)
  workers = 100
  var lines: List<Text> = [workers_line(workers)]
  for lap in 0..3 {
    lines += save_lines(workers, "s{lap}") + ring_lines(workers, lap)
  }

  // Those that don't crash have unsaved work to report.
  var ids = List.filled_by(workers, id => id), rng = random.new(1), stride = each(1, 2)
  ids.retain(id => id % stride == 0)
  match each(Sequence.all) {
    :rising => {}
    :falling => ids.reverse()
    :shuffled => rng.shuffle(edit ids)
  }

  // The rounds are overtaken at once, or at each stage, or not at all.
  gap = each(0, 1, 20, 60, 200)
  lines.push(List.filled_by(ids.size, at => "w{ids[at]} crashes after {at * gap}").join(", "))
  expect tell_within(memory_for(workers), lines).count(" restarts ") == ids.size
}

// Time to trace the dependencies in a large cluster.

const crowd = 400

// This allows for time that grows with the square of the crowd, but not with its cube.
const crowd_limits = tasks.Limits { cpu: :total(200ms) }

test "a large ring is traced quickly" {
  lines = [workers_line(crowd)] + ring_lines(crowd, lap: 0)
  expect tell_within(crowd_limits, lines).count("in case w0 or w1 or ") == crowd
}

// Who passes work to whom.
type Shape = chain | star | tree | random

// Work goes out from w0, and its results come back. Some of the workers save after each result.
fn crowd_script(shape: Shape, saves_percent: Int) -> List<Text> {
  var rng = random.new(1), lines: List<Text> = [workers_line(crowd)], results = List<Text>()
  for id in 1..crowd {
    boss = match shape {
      :chain => id - 1
      :star => 0
      :tree => (id - 1) / 2
      :random => rng.below(id)
    }

    lines.push("w{boss} sends job{id} to w{id}\nw{id} receives job{id}")
    save = if rng.below(100) < saves_percent { "w{boss} saves s{id}" } else { "" }
    results.push("w{id} sends result{id} to w{boss}\nw{boss} receives result{id}\n{save}")
  }

  lines + results.reversed()
}

test "many workers that each talk to a few are traced quickly, in any shape" {
  set_time_limit(120s)
  _ = tell_within(crowd_limits, crowd_script(each(Shape.all), each(0, 10, 100)), each(Policy.all))
}

// Time for one worker's prunes, beside the others' many saves.

// What each worker of a ring does in a lap, besides saving.
type Traffic =
  | quiet
  | saved    // It passes a message on, and then all is saved.
  | domino   // It passes one on just after it saves, so one crash would topple every save.
  | two_way  // The same, but to both its neighbors, so the toppling needn't pass through w0.

fn lap_lines(workers: Size, lap: Int, traffic: Traffic) -> List<Text> {
  saves = save_lines(workers, "s{lap}")
  (onward, back) = (ring_lines(workers, lap), ring_lines(workers, lap, distance: workers - 1))
  match traffic {
    :quiet => saves
    :saved => onward + saves
    :domino => List.filled_by(workers, id => "{saves[id]}\n{onward[id]}")
    :two_way => List.filled_by(workers, id => "{saves[id]}\n{onward[id]}\n{back[id]}")
  }
}

// A cluster after these laps, in which only w0 has pruned.
fn piled_up(workers: Size, laps: Size, traffic: Traffic, policy: Policy) -> Cluster {
  var lines: List<Text> = [workers_line(workers)]
  for lap in 0..laps { lines += lap_lines(workers, lap, traffic) }
  var cluster = Cluster.new(workers, Network.new(1, 10), policy)
  for statement in script.parse(lines.join("\n")).statements {
    match statement.action {
      :send(from, name, to) => cluster.send(from, name, to)
      :receive(_, name) => _ = cluster.deliver(name, statement.line_number)
      :save(owner, name) => _ = cluster.save(owner, name)
      :prune(_, _) | :incident(_) => panic("a lap has no rounds")
    }
  }

  _ = cluster.prune(0, 2)
  cluster
}

// Has w0 save and prune 50 times. The saves pile up beforehand, outside the limit, since in a task
// that has one, Stet copies a Frozen list for each change.
fn prune_regularly(cluster: Cluster) -> List<Text> {
  tasks.isolated(tasks.Limits { cpu: :total(50ms) }, () => {
    var own = copy cluster, pruned = List<Text>()
    for turn in 0..50 {
      _ = own.save(0, "t{turn}")
      pruned += own.prune(0, 2).fates[0].discarded
    }

    pruned
  })
}

test "one worker prunes quickly while the others' saves pile up" {
  expect prune_regularly(piled_up(10, 5000, :quiet, :free)).size == 50
}

test "one worker prunes quickly whatever the others' saves depend on, under each policy" {
  set_time_limit(120s)
  cluster = piled_up(6, 4000, each(Traffic.all), each(Policy.all))

  // Under `lean`, t0 may be skipped.
  expect prune_regularly(cluster).last_items(47) == List.filled_by(47, turn => "t{turn + 1}")
}

// Time for one round after another in a large cluster.

// A round sends a few packets to each worker. This allows for those, but not for work on each pair
// of workers.
const round_limits = tasks.Limits { cpu: :total(600ms) }

test "a rolling restart is quick, and so is a prune by each worker in turn" {
  set_time_limit(120s)
  deeds: List<Text> = each(["crashes"], ["saves s", "prunes to 1"])
  var lines: List<Text> = [workers_line(1000)]
  for id in 0..20 { lines += deeds.map(deed => "w{id} {deed}") }
  text = tell_within(round_limits, lines)
  expect text.count(" restarts on another machine") + text.count(" prunes start.") == 20
}

test "each kind of round is quick among many workers that each talk to a few" {
  set_time_limit(120s)
  (cause, traffic) = (each(Cause.crash, Cause.tidy, Cause.prune(1)), each(Traffic.all))
  var cluster = piled_up(1000, 2, traffic, each(Policy.all))

  // While each crash would topple everyone, the whole plan has a million entries. A prune doesn't
  // need those, but for other rounds, everyone saves. Under `lean`, that may take two lines.
  if cause is not :prune(_) {
    for id in 0..1000 {
      for name in ["t1", "t2"] { _ = cluster.save(id, name) }
    }
  }

  expect tasks.isolated(round_limits, () => {
    var own = copy cluster
    for worker in 1..=20 { _ = own.run_incident([Trigger { worker, cause, tick: 0 }]) }
    own.nodes.all(each => each.is_idle())
  })
}
