// Plays long runs of random events on the queue and on the model, and compares every answer.
import airport { Dispatch, DriverId, Kind, Pass, Policy, Queue, Reason, Rejection, RequestId }
import random
import ./model { Model, fits }

type Answer<T> = returned(T) | rejected(Rejection)

fn answer<T: Owned>(call: fn() -> T fails Rejection) -> Answer<T> {
  value = call() catch rejection { return :rejected(rejection) }
  :returned(value)
}

fn random_policy(edit rng: random.Rng) -> Policy {
  Policy {
    free_refusals: rng.below(3),
    accessible_reserve: rng.below(3),
    large_reserve: rng.below(3),
    max_rider_wait: 10m * rng.below(3),
    max_driver_hold: 20m * rng.below(4),
    short_trip: 4m * rng.below(5),
    pass_lifetime: 15m * rng.below(5),
    ordinary_offers_per_pass: rng.below(4),
  }
}

// The time that one call reports, which now and then is well ahead of the true time or behind it.
fn reported_time(edit rng: random.Rng, clock: Moment) -> Moment {
  if rng.below(8) == 0 { clock + 5m * (rng.below(17) - 8) } else { clock }
}

// Half of all trips are at the policy's limit, or just to one side of it.
fn random_trip(edit rng: random.Rng, policy: Policy) -> Duration {
  if rng.below(2) == 0 { return 1m * rng.below(20) }
  max(policy.short_trip + 1us * (rng.below(3) - 1), 0s)
}

// What must never happen to a rider or a driver, whatever the model says.
fn expect_no_harm(before: Queue, result: Dispatch, now: Moment) {
  line = before.line()
  for at, driver in line {
    own = result.offers.first_where(offer => offer.driver == driver)
    was_skipped = own is none and result.offers.any(offer => line[at..].has(offer.driver))
    expect was_skipped == result.notices.any(notice => notice.driver == driver)

    for request in result.unserved {
      ride = before.rides[request]
      if ride.refused_by.has(driver) or not fits(before.drivers[driver].vehicle, ride.needs) {
        continue
      }

      // This driver could have carried a rider who was left waiting.
      if ride.needs != :standard {
        expect own is some(offer) and before.rides[offer.request].needs != :standard
      } else if own is none {
        expect before.drivers[driver].vehicle != :standard
        expect now < ride.requested + before.policy.max_rider_wait
        expect now < before.drivers[driver].arrived + before.policy.max_driver_hold
      }
    }
  }
}

// The situations that a run of days has to reach, or the comparison would say little about them.
type Situation = before_an_arrival | before_a_request | before_a_lapsed_pass_expires

data Reached { reasons: Set<Reason> = Set(), dispatches: Set<Situation> = Set() }

// `lapsed` has the passes that earlier dispatches found expired.
fn Reached.add_dispatch(edit self, before: Queue, lapsed: Map<DriverId, Pass>, now: Moment) {
  line = before.line()
  open = before.open_requests()
  if line.is_empty() or open.is_empty() { return }

  if line.any(id => now < before.drivers[id].arrived) { @dispatches.add(:before_an_arrival) }
  if open.any(id => now < before.rides[id].requested) { @dispatches.add(:before_a_request) }
  if line.any(id => lapsed.get(id) is some(pass) and now < pass.expires) {
    @dispatches.add(:before_a_lapsed_pass_expires)
  }
}

fn play_day(seed: u64, edit reached: Reached) {
  var rng = random.new(seed)
  policy = random_policy(edit rng)
  var queue = Queue(policy), model = Model(policy), clock = Moment.epoch()
  var lapsed = Map<DriverId, Pass>()
  for _ in 0..400 {
    clock += 1m * rng.below(2)
    now = reported_time(edit rng, clock)
    kind = if rng.below(3) == 0 { Kind.standard } else { Kind.all[rng.below(4)] }
    anyone = DriverId("d{rng.below(7)}")
    any_request = RequestId("r{rng.below(6)}")

    // Most answers come from a driver who holds an offer, or few trips would ever end.
    held = model.jobs.filter_map(job => (try job.holder, job.id))
    (driver, request) = if held.is_empty() or rng.below(8) == 0 {
      (anyone, any_request)
    } else {
      held[rng.below(held.size)]
    }

    match rng.below(22) {
      0..=5 => expect answer(() => queue.arrive(anyone, kind, now))
        == answer(() => model.arrive(anyone, kind, now))
      6..=8 => expect answer(() => queue.request(any_request, kind, now))
        == answer(() => model.request(any_request, kind, now))
      9 => expect answer(() => queue.leave(anyone)) == answer(() => model.leave(anyone))
      10 => expect answer(() => queue.cancel(any_request))
        == answer(() => model.cancel(any_request))
      11..=12 => expect answer(() => queue.refuse(driver, request))
        == answer(() => model.refuse(driver, request))
      13..=15 => expect answer(() => queue.accept(driver, request))
        == answer(() => model.accept(driver, request))
      16..=19 => {
        trip = random_trip(edit rng, policy)
        expect answer(() => queue.finish(driver, request, trip, now)?.expires)
          == answer(() => model.finish(driver, request, trip, now))
      }
      else => {
        before = copy queue
        result = queue.dispatch(now)
        expect_no_harm(before, result, now)
        expect result == model.dispatch(now)

        reached.reasons.extend(result.notices.map(notice => notice.reason))
        reached.add_dispatch(before, lapsed, now)
        for id, pass in before.passes {
          if now >= pass.expires { lapsed[id] = pass }
        }
      }
    }

    expect queue.line() == model.line()
    expect queue.passes == model.passes()
  }
}

test "the queue agrees with the model, and harms nobody" (seed: u64) {
  var reached = Reached {}
  play_day(seed, edit reached)
}

test "random days reach every reason for skipping a driver, and times that run backward" {
  var reached = Reached {}
  for seed in 0..20 { play_day(u64(seed), edit reached) }
  expect reached.reasons == Set.of(Reason.all)
  expect reached.dispatches == Set.of(Situation.all)
}
