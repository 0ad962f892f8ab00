const ann = DriverId("ann")
const bob = DriverId("bob")
const cy = DriverId("cy")
const r1 = RequestId("r1")
const r2 = RequestId("r2")
const r3 = RequestId("r3")
const start = Moment.epoch()
const no_reserve = Policy { accessible_reserve: 0, large_reserve: 0 }

// Ann, Bob and Cy arrive in that order, for as many vehicles as there are.
fn queue_of(vehicles: [Kind], policy: Policy = no_reserve) -> Queue {
  var queue = Queue(policy)
  for at, vehicle in vehicles { queue.arrive([ann, bob, cy][at], vehicle, start) }
  queue
}

fn three_cars() -> Queue { queue_of([:standard, :standard, :standard]) }

fn offer(request: RequestId, driver: DriverId) -> Offer { Offer { request, driver } }

test "drivers line up as they arrive, and one who comes back starts again" {
  var queue = three_cars()
  expect queue.line() == [ann, bob, cy]
  queue.leave(ann)
  expect queue.leave(ann) fails :unknown_driver
  queue.arrive(ann, :standard, start)
  expect queue.line() == [bob, cy, ann]
}

test "a driver can't take a second place with another vehicle" {
  var queue = three_cars()
  expect queue.arrive(ann, :large, start) fails :already_here
}

test "the oldest request goes to the front of the line" {
  var queue = three_cars()
  for request in [r2, r1] { queue.request(request, :standard, start) }
  expect queue.request(r1, :large, start) fails :duplicate_request
  expect queue.dispatch(start).offers == [offer(r2, ann), offer(r1, bob)]
  expect queue.line() == [cy]
}

test "drivers and requests keep the order that they were reported in, whatever their times" {
  var queue = Queue(no_reserve)
  for (driver, request, now) in [(ann, r1, start + 1m), (bob, r2, start)] {
    queue.arrive(driver, :standard, now)
    queue.request(request, :standard, now)
  }

  now = start + 1m * each(-60, 0, 5, 60)
  expect queue.dispatch(now).offers == [offer(r1, ann), offer(r2, bob)]
}

test "a driver who serves every ride type still gets one offer" {
  var queue = queue_of([:large_accessible])
  queue.request(r1, :standard, start)
  queue.request(r2, :accessible, start)
  queue.request(r3, :large, start)
  first = queue.dispatch(start)
  expect first.offers == [offer(r2, ann)] and first.unserved == [r3, r1]
  expect queue.dispatch(start).offers.is_empty()
}

test "the only accessible van is left for the rider who needs it" {
  var queue = queue_of([:large_accessible, :large])
  queue.request(r1, :large, start)
  queue.request(r2, :accessible, start)
  expect queue.dispatch(start).offers == [offer(r1, bob), offer(r2, ann)]
}

test "a ride whose driver leaves goes to the next" {
  var queue = three_cars()
  queue.request(r1, :standard, start)
  _ = queue.dispatch(start)
  queue.leave(ann)
  expect queue.dispatch(start).offers == [offer(r1, bob)]
}

test "cancellations restore the line, in whichever order they come" {
  var queue = queue_of([:standard, :standard])
  for request in [r1, r2] { queue.request(request, :standard, start) }
  _ = queue.dispatch(start)
  queue.accept(ann, r1)
  queue.arrive(cy, :standard, start)
  for (request, driver) in each([(r1, ann), (r2, bob)], [(r2, bob), (r1, ann)]) {
    expect queue.cancel(request) == driver
  }

  expect queue.line() == [ann, bob, cy]
  expect queue.cancel(r1) fails :unknown_request
}

test "a first refusal is free, and a second costs the place" {
  var queue = three_cars()
  queue.request(r1, :standard, start)
  _ = queue.dispatch(start)
  expect queue.refuse(ann, r1) == :keeps_place
  queue.request(r2, :standard, start)
  expect queue.dispatch(start).offers == [offer(r1, bob), offer(r2, ann)]
  expect queue.refuse(ann, r2) == :sent_to_back
  expect queue.line() == [cy, ann]
}

test "an answer has to fit the offer that the driver holds" {
  var queue = three_cars()
  queue.request(r1, :standard, start)
  expect queue.accept(ann, r1) fails :not_offered
  _ = queue.dispatch(start)
  expect queue.accept(bob, r1) fails :not_offered
  expect queue.accept(ann, r2) fails :unknown_request
  expect queue.finish(ann, r1, 601s, start) fails :not_accepted
  queue.accept(ann, r1)
  expect queue.refuse(ann, r1) fails :already_accepted
  expect queue.arrive(ann, :standard, start) fails :already_here
  expect queue.finish(ann, r1, 601s, start) is none
  queue.arrive(ann, :standard, start)
  expect queue.line() == [bob, cy, ann]
}

test "the last scarce vehicle is kept for a rider who needs it" {
  scarce = each(Kind.large, Kind.accessible)
  var queue = queue_of([scarce, scarce, :standard], Policy {})
  for request in [r1, r2] { queue.request(request, :standard, start) }
  expect queue.dispatch(start).offers == [offer(r1, ann), offer(r2, cy)]
  queue.request(r3, scarce, start)
  expect queue.dispatch(start).offers == [offer(r3, bob)]
}

test "the reserve doesn't strand a rider, however large it is" {
  var queue = queue_of([:accessible], Policy { accessible_reserve: each(1, 1 << 56) })
  queue.request(r1, :standard, start)
  expect queue.dispatch(start + 299s).unserved == [r1]
  expect queue.dispatch(start + 5m).offers == [offer(r1, ann)]
}

test "the reserve doesn't strand a driver" {
  (waited, chosen) = each((89m, bob), (90m, ann))
  var queue = queue_of([:accessible, :standard], Policy {})
  queue.request(r1, :standard, start + waited)
  expect queue.dispatch(start + waited).offers == [offer(r1, chosen)]
}

test "a rider isn't kept waiting when the limit is 0, even if the dispatch's clock is behind" {
  var queue = queue_of([:accessible], Policy { max_rider_wait: 0s })
  queue.request(r1, :standard, start + 1ms)
  expect queue.dispatch(start).offers == [offer(r1, ann)]
}

test "a driver isn't reserved when the limit is 0, even if the dispatch's clock is behind" {
  var queue = queue_of([:accessible, :standard], Policy { max_driver_hold: 0s })
  queue.request(r1, :standard, start)
  expect queue.dispatch(start - 1ms).offers == [offer(r1, ann)]
}

const pat = DriverId("pat")
const quin = DriverId("quin")

fn Queue.next_offer(edit self, request: RequestId, now: Moment = start) -> Offer {
  @request(request, :standard, now)
  @dispatch(now).offers[0]
}

// Pat and Quin, who hold passes 1 and 2, are behind Ann, Bob and Cy.
fn queue_with_passes(ordinary_offers_per_pass: Size) -> Queue {
  var queue = Queue(Policy { ordinary_offers_per_pass })
  for driver in [pat, quin] {
    queue.arrive(driver, :standard, start)
    _ = queue.next_offer(r1)
    queue.accept(driver, r1)
    _ = queue.finish(driver, r1, 10m, start)
  }

  for driver in [ann, bob, cy, pat, quin] { queue.arrive(driver, :standard, start) }
  queue
}

test "passes are mixed in at the policy's rate, across batches" {
  var queue = queue_with_passes(2)
  turns: List<(DriverId, Int?)> = [(pat, 1), (ann, none), (bob, none), (quin, 2), (cy, none)]
  for at, (driver, pass) in turns {
    request = RequestId("r{at}")
    expect queue.next_offer(request) == Offer { request, driver, pass }
  }
}

test "a pass stops counting at the moment that it expires" {
  (elapsed, chosen) = each((1h - 1us, pat), (1h, ann))
  var queue = queue_with_passes(0)
  expect queue.next_offer(r1, start + elapsed).driver == chosen
}

test "a clock that jumps back doesn't revive a pass" {
  var queue = queue_with_passes(0)
  _ = queue.dispatch(start + 1h)
  expect queue.next_offer(r1, start) == offer(r1, ann)
}

test "a pass doesn't count if it expired before its holder was back, whatever the dispatch's time" {
  (elapsed, chosen) = each((1h - 1us, pat), (1h, ann))
  var queue = queue_with_passes(0)
  for driver in [pat, quin] { queue.leave(driver) }
  queue.arrive(pat, :standard, start + elapsed)
  expect queue.next_offer(r1, start + 1h - 1s).driver == chosen
}

test "a pass doesn't count for a ride that was requested after it expired, but does for others" {
  var queue = queue_with_passes(0)
  queue.request(r1, :standard, start + 1h)
  queue.request(r2, :standard, start + 1h - 1us)
  expect queue.dispatch(start + 1h - 1s).offers
    == [offer(r1, ann), Offer { request: r2, driver: pat, pass: 1 }]
}

test "a trip, a refusal or walking away from an offer spends the pass" {
  var queue = queue_with_passes(0)
  expect queue.next_offer(r1).driver == pat
  match each("trip", "refusal", "walking away") {
    "trip" => {
      queue.accept(pat, r1)
      _ = queue.finish(pat, r1, 20m, start)
    }
    "refusal" => _ = queue.refuse(pat, r1)
    else => queue.leave(pat)
  }

  expect queue.passes.keys() == [quin]
}

test "a cancellation leaves the pass, with its first expiry" {
  var queue = queue_with_passes(0)
  for request in [r1, r2] {
    expect queue.next_offer(request, start + 59m) == Offer { request, driver: pat, pass: 1 }
    expect queue.cancel(request) == pat
  }

  expect queue.next_offer(r3, start + 1h) == offer(r3, ann)
  expect queue.line() == [bob, cy, pat, quin]
}

test "each skipped driver hears each reason once" {
  var queue = queue_of([:standard, :accessible, :large], Policy { large_reserve: 0 })
  for driver in [pat, quin] { queue.arrive(driver, :standard, start) }
  _ = queue.next_offer(r1)
  _ = queue.refuse(ann, r1)
  queue.request(r2, :large, start)
  expect queue.dispatch(start).notices == [
    Notice { driver: ann, request: r2, went_first: cy, reason: :wrong_vehicle },
    Notice { driver: ann, request: r1, went_first: pat, reason: :refused },
    Notice { driver: bob, request: r2, went_first: cy, reason: :wrong_vehicle },
    Notice { driver: bob, request: r1, went_first: pat, reason: :reserved },
  ]
}

test "a pass is explained to those that it left waiting" {
  var queue = queue_with_passes(1)
  for request in [r1, r2, r3] { queue.request(request, :standard, start) }
  result = queue.dispatch(start)
  expect result.offers.map(made => made.driver) == [pat, ann, quin]
  expect result.notices == [bob, cy].map(driver => Notice {
    driver,
    request: r1,
    went_first: pat,
    reason: :return_pass,
  })
}
