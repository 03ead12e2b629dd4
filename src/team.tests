// A Team that could never work or recover would keep its claims too, so this runs one.

test "a rally is stopped at its newest saves, through one crash after another" {
  var team = Team.new(2, each(Policy.forced, Policy.lean))
  for lap in 0..3 {
    for turn in 4 * lap..4 * lap + 4 {
      (from, to) = (1 - turn % 2, turn % 2)
      team.deliver(team.send(from, "m{turn}", to), turn)
      if turn % 4 < 3 { team.save(to, "s{turn}") }
    }

    newest = team.workers[0].saves.last()
    _ = team.recover([true, false], Round { number: lap + 1, leader: 0, cause: :crash })
    expect team.workers[0].present == newest?.state
    expect team.workers.map(each => each.saves.map(save => save.name))
      == [["s{4 * lap + 2}"], ["forced#{4 * lap + 3}"]]
  }
}
