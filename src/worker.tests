fn resume_both(edit ann: Worker, edit bob: Worker) -> List<Message> {
  incarnations = Frozen.of([ann, bob].map(each => each.incarnation))
  inboxes = [ann.present.inboxes, bob.present.inboxes]
  ann.resume(incarnations, inboxes) + bob.resume(incarnations, inboxes)
}

test "a message is only counted once" {
  var ann = Worker.new(0, 2), bob = Worker.new(1, 2)
  message = ann.send("m1", 1)
  expect bob.receive(message, 1) == :accepted
  expect bob.receive(message, 1) == :duplicate
  expect bob.present.steps == 1
}

test "an abandoned message isn't taken for the new one that has its number" {
  var ann = Worker.new(0, 2), bob = Worker.new(1, 2)
  abandoned = ann.send("m1", 1)
  ann.restart()
  expect resume_both(edit ann, edit bob).is_empty()
  replacement = ann.send("m2", 1)
  expect replacement.number == abandoned.number
  expect bob.receive(abandoned, 1) == :outdated
  expect bob.receive(replacement, 1) == :accepted
}

test "what a receiver forgets is resent, and what it saved isn't" {
  var ann = Worker.new(0, 2), bob = Worker.new(1, 2)
  messages = ["m1", "m2", "m3"].map(name => ann.send(name, 1))
  _ = bob.receive(messages[1], 1)
  _ = bob.save("b1")
  _ = bob.receive(messages[0], 1)
  bob.restart()
  expect resume_both(edit ann, edit bob).map(message => message.name) == ["m1", "m3"]
}

test "nothing is resent if nobody rolled back" {
  var ann = Worker.new(0, 2), bob = Worker.new(1, 2)
  _ = ann.send("m1", 1)
  ann.go_to(1)
  bob.go_to(0)
  expect resume_both(edit ann, edit bob).is_empty()
}

test "going back drops the later saves, and discarding keeps those that are named" {
  var ann = Worker.new(0, 2)
  for name in ["a1", "a2", "a3"] {
    _ = ann.send("before {name}", 1)
    _ = ann.save(name)
  }

  ann.go_to(2)
  expect ann.present.sent.value == [0, 2]
  expect ann.keep_only([2, 0, 2], first_protected: 3) == ["a1"]
  expect ann.saves.map(save => save.name) == ["start", "a2"]
}

test "a copy that's ignored changes nothing, however high its level" {
  var ann = Worker.new(0, 2, :lean), bob = Worker.new(1, 2, :lean)
  _ = ann.save("a1")
  message = ann.send("m1", 1)
  expect bob.receive(message, 3) == :accepted
  _ = bob.send("m2", 0)
  before = bob
  expect bob.receive(Message { ..message, level: 9 }, 5) == :duplicate
  expect bob.receive(Message { ..message, number: 2, incarnation: 1, level: 9 }, 6) == :outdated
  expect bob == before
}
