// A simulated network, which delays, reorders, loses and repeats messages.
import random

pub type Percent = Int where 0 <= it <= 100

pub data Conditions {
  min_delay: Int = 1,
  max_delay: Int = 1,
  loss: Percent = 0,
  repeats: Percent = 0,
} where 1 <= min_delay <= max_delay

// Decides one message's fate: how many ticks each copy of it takes. There are none if it's lost.
pub fn Conditions.draw_delays(self, edit rng: random.Rng) -> List<Int> {
  if rng.below(100) < @loss { return [] }
  copies = if rng.below(100) < @repeats { 2 } else { 1 }
  List.filled_by(copies, _ => rng.between(@min_delay, @max_delay))
}

pub data Packet<T> { message: T, ticks_left: Int }

// The messages that are on their way from one node to another.
pub data Channel<T> { packets: List<Packet<T>> = [] }

pub spec fn Channel.holds(self, message: T) -> Bool {
  any packet in @packets { identical(packet.message, message) }
}

pub fn Channel.send<T: Copy + Owned>(edit self, message: T, delays: [Int]) {
  claim every packet in @packets {
    identical(packet.message, message) or (old self).holds(packet.message)
  }

  for delay in delays { @packets.push(Packet { message, ticks_left: delay }) }
}

// Lets one tick pass, and returns the messages that arrive.
pub fn Channel.tick<T: Copy>(edit self) -> List<T> {
  claim every message in result { (old self).holds(message) }
  claim every packet in @packets { (old self).holds(packet.message) }
  claim @packets.size <= old @packets.size

  for edit packet in @packets { packet.ticks_left -= 1 }
  arrived = @packets.filter(packet => packet.ticks_left <= 0).map(packet => packet.message)
  @packets.retain(packet => packet.ticks_left > 0)
  arrived
}
