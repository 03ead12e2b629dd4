// Delivers packets in order until there are none, and returns the other effects.
fn finish(edit nodes: List<Node>, take effects: List<Effect>) -> List<Effect> {
  var others = List<Effect>()
  while not effects.is_empty() {
    effect = effects.remove(0)
    if effect is :transmit(packet) {
      effects.append(nodes[packet.to].handle(packet))
    } else {
      others.push(effect)
    }
  }

  others
}

fn new_nodes(count: Size) -> List<Node> { List.filled_by(count, id => Node.new(id, count)) }

test "a restart rolls back the receiver of a lost message, and says why" {
  var nodes = new_nodes(2)
  _ = nodes[1].receive(nodes[0].send("m1", 1), 1)
  effects = finish(edit nodes, nodes[0].restart())
  expect effects.has(:traced([
    Reason { receiver: 1, ruled_out: none, message: "m1", sender: 0, sender_save: "start" },
  ]))
  expect nodes.all(node => node.is_idle() and node.worker.present.steps == 0)
}

test "a message waits while its receiver is paused" {
  var nodes = new_nodes(2)
  message = nodes[0].send("m1", 1)
  requests = nodes[1].tidy()
  expect nodes[1].receive(message, 1) is none
  _ = finish(edit nodes, requests)
  expect nodes[1].receive(message, 1) == :accepted
}

test "a leader asks again if its requests are lost" {
  var nodes = new_nodes(2)
  lost = nodes[0].restart().filter(effect => effect is :transmit(_))
  for _ in 1..retry_ticks { expect nodes[0].tick().is_empty() }
  expect nodes[0].tick() == lost
}

test "of two rounds at once, only the higher one decides" {
  var nodes = new_nodes(3)
  effects = finish(edit nodes, nodes[0].restart() + nodes[2].restart())
  expect effects.count(effect => effect is :traced(_)) == 1
  higher = Round { number: 1, leader: 2, cause: :crash }
  expect nodes.all(node => node.is_idle() and node.round == higher)
}

fn save_names(nodes: [Node]) -> List<List<Text>> {
  nodes.map(node => node.worker.saves.map(save => save.name))
}

test "a node prunes only its own saves, and keeps the newest and those that a crash could need" {
  var nodes = new_nodes(2)
  _ = nodes[1].save("b1")
  _ = nodes[0].receive(nodes[1].send("m1", 0), 1)
  for name in ["a1", "a2", "a3", "a4"] { _ = nodes[0].save(name) }
  effects = finish(edit nodes, nodes[0].prune(2))
  expect effects.has(:reviewed_saves([KeptSave { name: "start", needed_for: [1] }], ["a1", "a2"]))
  expect save_names(nodes) == [["start", "a3", "a4"], ["start", "b1"]]

  // The next round protects no save.
  _ = finish(edit nodes, nodes[0].tidy())
  expect save_names(nodes) == [["start", "a4"], ["b1"]]
}

test "a node that has no older saves to prune asks nobody" {
  var nodes = new_nodes(2)
  _ = nodes[0].save("a1")
  expect nodes[0].prune(each(2, 3)).is_empty() and nodes[0].is_idle()
}
