fn arrival_times(
  take network: Network,
  from: RegionId,
  to: RegionId,
  sent: Minute,
) -> List<Minute> {
  network.send(Envelope { from, to, message: :received([]) }, sent)
  var times = List<Minute>()
  for now in 0..100 {
    for _ in network.arrivals(now) { times.push(now) }
  }

  times
}

test "a cut loses what's sent in one direction, while it lasts" {
  cut = Fault { sender: 0, receiver: 1, during: Span { start: 10, end: 20 }, effect: :cut }
  network = Network(Quality {}, [cut], 1)
  expect arrival_times(network, 0, 1, each(10, 19)).is_empty()
  expect arrival_times(network, 0, 1, 20) == [21]
  expect arrival_times(network, 1, 0, 10) == [11] and arrival_times(network, 0, 2, 10) == [11]
}

test "a delay with no receiver slows all that a region sends" {
  slow = Fault {
    sender: 0,
    receiver: none,
    during: Span { start: 10, end: 20 },
    effect: :delayed(30),
  }

  expect arrival_times(Network(Quality {}, [slow], 1), 0, each(1, 2), 10) == [41]
}

test "a repeated message arrives twice, within the range of delays" (seed: Int) {
  network = Network(Quality { min_delay: 2, max_delay: 5, repeat_percent: 100 }, [], seed)
  times = arrival_times(network, 0, 1, 10)
  expect times.size == 2 and times.all(time => 12 <= time <= 15)
}

test "a region's messages to itself are never lost" {
  network = Network(Quality { loss_percent: 100 }, [], 1)
  expect arrival_times(network, 0, 1, 10).is_empty() and arrival_times(network, 0, 0, 10) == [11]
}
