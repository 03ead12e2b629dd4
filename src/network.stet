// A simulated network for recovery's packets. It delays, reorders, repeats and loses them, in a way
// that the seed decides.
import random
import ./protocol { Packet }

// Recovery couldn't finish if every packet were lost.
pub type LossPercent = Int where 0 <= it <= 99, "must be from 0 to 99"

const max_delay = 5          // A reply takes at most twice this, which is less than a leader waits.
const max_repeat_delay = 40  // This is long enough to land in a later stage or round.
const repeat_percent = 10

pub type Network {
  rng: random.Rng,
  loss: LossPercent,
  arrivals: Map<Int, List<Packet>> = Map(),  // The key is the tick at which they arrive.
}

pub fn Network.new(seed: Int, loss: LossPercent) -> Network {
  Network { rng: random.new(seed), loss }
}

// Returns false if the packet is lost. What a node sends to itself always arrives, once.
pub fn Network.post(edit self, now: Int, take packet: Packet) -> Bool {
  var delay = 1
  if packet.from != packet.to {
    if @rng.below(100) < @loss { return false }
    if @rng.below(100) < repeat_percent {
      @arrivals.get_or_insert(now + 1 + @rng.below(max_repeat_delay), []).push(packet)
    }

    delay += @rng.below(max_delay)
  }

  @arrivals.get_or_insert(now + delay, []).push(packet)
  true
}

pub fn Network.arriving(edit self, now: Int) -> List<Packet> { @arrivals.swap_remove(now) else [] }

pub fn Network.is_empty(self) -> Bool { @arrivals.is_empty() }
