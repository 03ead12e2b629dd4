import ./protocol { Round }

// Posts 1,000 numbered packets, and returns the numbers in the order that they arrive.
fn carried(seed: Int, loss: LossPercent, to: Size) -> List<Size> {
  var network = Network.new(seed, loss), numbers = List<Size>()
  for number in 0..1000 {
    round = Round { number, leader: 0, cause: :tidy }
    _ = network.post(0, Packet { from: 0, to, round, body: :request(:pause) })
  }

  for now in 1..=max_repeat_delay {
    for packet in network.arriving(now) { numbers.push(packet.round.number) }
  }

  expect network.is_empty()
  numbers
}

test "without loss, every packet arrives, but some twice and out of order" {
  numbers = carried(1, 0, 1)
  expect Set.of(numbers).size == 1000 and numbers.size > 1000 and not numbers.is_sorted()
}

test "about the stated share of packets is lost" {
  expect 650 < Set.of(carried(1, 30, 1)).size < 750
}

test "a node's packets to itself are safe" {
  expect carried(1, 99, 0) == List.filled_by(1000, number => number)
}

test "the seed decides which packets arrive, and in what order" {
  expect carried(7, 30, 1) == carried(7, 30, 1) and carried(7, 30, 1) != carried(8, 30, 1)
}
