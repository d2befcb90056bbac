// The simulated network. It delays, reorders, loses and repeats messages, but never alters one.
import random
import ./message { Envelope }
import ./minutes { Minute, Span }
import ./team { RegionId }

type Percent = Int where 0 <= it <= 100

// How every link between two regions behaves, all of the time. Delays are in minutes.
pub data Quality {
  min_delay: u32 = 1,
  max_delay: u32 = 1,
  loss_percent: Percent = 0,
  repeat_percent: Percent = 0,
} where 1 <= min_delay <= max_delay, "min_delay must be from 1 to max_delay"

// Trouble on the links in one direction, for what's sent `during` it. A none stands for any region.
pub data Fault { sender: RegionId?, receiver: RegionId?, during: Span, effect: Effect }
pub type Effect = cut | delayed(u32)

fn Fault.strikes(self, envelope: Envelope, now: Minute) -> Bool {
  @during.has(now)
    and (@sender is none or @sender == envelope.from)
    and (@receiver is none or @receiver == envelope.to)
}

pub type Network {
  quality: Quality,
  faults: List<Fault>,
  rng: random.Rng,
  in_flight: Map<Minute, List<Envelope>> = Map(),
}

pub fn Network.new(quality: Quality, take faults: List<Fault>, seed: Int) -> Network {
  Network { quality, faults, rng: random.new(seed) }
}

pub fn Network.send(edit self, envelope: Envelope, now: Minute) {
  // Colleagues in one region hand over by the same messages, which don't leave their node.
  if envelope.from == envelope.to { return @schedule(envelope, now + 1) }

  var extra_delay = 0
  for fault in @faults {
    if not fault.strikes(envelope, now) { continue }
    match fault.effect {
      :cut => return
      :delayed(length) => extra_delay += length
    }
  }

  copies = if @happens(@quality.repeat_percent) { 2 } else { 1 }
  for _ in 0..copies {
    if @happens(@quality.loss_percent) { continue }
    delay = @rng.between(@quality.min_delay, @quality.max_delay)
    @schedule(envelope, now + delay + extra_delay)
  }
}

// Removes and returns what arrives in this minute.
pub fn Network.arrivals(edit self, now: Minute) -> List<Envelope> {
  @in_flight.swap_remove(now) else []
}

fn Network.happens(edit self, chance: Percent) -> Bool { @rng.below(100) < chance }

fn Network.schedule(edit self, envelope: Envelope, arrival: Minute) {
  @in_flight.get_or_insert(arrival, []).push(envelope)
}
