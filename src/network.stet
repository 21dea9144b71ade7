// A simulated network that delays, reorders, loses and repeats messages. A seed decides it all.
import random
import ./messages { Message }

const min_delay_ms = 10
const max_delay_ms = 100
pub const max_delay = max_delay_ms * 1ms

pub type Percent = Int where 0 <= it <= 100

pub data Delivery { time: Duration, message: Message }

pub type Network {
  rng: random.Rng,
  pub readonly loss: Percent,
  repeats: Percent,
  in_flight: Heap<Delivery> = Heap(),
}
  claim is_heap(@in_flight.items(), is_earlier)

pub fn Network.new(seed: Int, loss: Percent, repeats: Percent) -> Network {
  Network { rng: random.new(seed), loss, repeats }
}

pub spec fn Network.deliveries(self) -> [Delivery] { @in_flight.items() }

pub spec fn Network.holds(self, delivery: Delivery) -> Bool {
  any held in @deliveries() { identical(held, delivery) }
}

pub spec fn Network.weight(self) -> Int {
  claim result >= 0

  @deliveries().sum(delivery => delivery.message.weight())
}

// Returns false if the message is lost. That's for the log, and no node is told.
pub fn Network.send(edit self, message: Message, now: Duration) -> Bool {
  // It makes no message up, and changes none.
  claim every delivery in @deliveries() {
    (old self).holds(delivery)
      or (identical(delivery.message, message) and now <= delivery.time <= now + max_delay)
  }

  // It loses a message only as it's sent, and only if losses were asked for.
  claim every delivery in (old self).deliveries() { @holds(delivery) }
  claim @loss > 0 or any delivery in @deliveries() {
    identical(delivery.message, message) and delivery.time <= now + max_delay
  }

  claim @weight() <= (old self).weight() + 2 * message.weight()

  if @rng.below(100) < @loss { return false }

  copies = if @rng.below(100) < @repeats { 2 } else { 1 }
  for _ in 0..copies {
    time = now + Duration.from_ms(@rng.between(min_delay_ms, max_delay_ms))
    @in_flight.push(Delivery { time, message }, is_earlier)
  }

  true
}

// Returns the next message to arrive, unless none does by the deadline.
pub fn Network.deliver_by(edit self, deadline: Duration) -> Delivery? {
  claim if result is some(delivery) {
    is_permutation(@deliveries() + [delivery], (old self).deliveries())
      and @weight() + delivery.message.weight() == (old self).weight()
  } else {
    identical(self, old self)
  }

  claim every later in @deliveries() {
    if result is some(delivery) { delivery.time <= later.time } else { deadline < later.time }
  }

  if (try @in_flight.peek()).time > deadline { return none }
  @in_flight.pop(is_earlier)
}

fn is_earlier(a: Delivery, b: Delivery) -> Bool { a.time < b.time }
