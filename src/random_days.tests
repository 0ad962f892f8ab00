// Plays long runs of random events on the queue and on the model, and compares every answer.
import random
import ./airport { Dispatch, Queue, Rejection }
import ./batch { Reason }
import ./ids { DriverId, RequestId }
import ./model { Model, fits }
import ./policy { Policy }
import ./vehicles { Kind }

type Answer<T> = returned(T) | rejected(Rejection)

fn answer<T: Owned>(call: fn() -> T fails Rejection) -> Answer<T> {
  value = call() catch rejection { return :rejected(rejection) }
  :returned(value)
}

fn random_policy(edit rng: random.Rng) -> Policy {
  Policy {
    free_refusals: rng.below(3),
    accessible_reserve: rng.below(3),
    large_reserve: rng.below(3),
    max_rider_wait: 10m * rng.below(3),
    max_driver_hold: 20m * rng.below(4),
    pass_lifetime: 15m * rng.below(5),
    ordinary_offers_per_pass: rng.below(4),
  }
}

// What must never happen to a rider or a driver, whatever the model says.
fn expect_no_harm(before: Queue, result: Dispatch, now: Moment) {
  line = before.line()
  for at, driver in line {
    own = result.offers.first_where(offer => offer.driver == driver)
    was_skipped = own is none and result.offers.any(offer => line[at..].has(offer.driver))
    expect was_skipped == result.notices.any(notice => notice.driver == driver)

    for request in result.unserved {
      ride = before.rides[request]
      if ride.refused_by.has(driver) or not fits(before.drivers[driver].vehicle, ride.needs) {
        continue
      }

      // This driver could have carried a rider who was left waiting.
      if ride.needs != :standard {
        expect own is some(offer) and before.rides[offer.request].needs != :standard
      } else if own is none {
        expect before.drivers[driver].vehicle != :standard
        expect now < ride.requested + before.policy.max_rider_wait
        expect now < before.drivers[driver].arrived + before.policy.max_driver_hold
      }
    }
  }
}

// Returns the reasons that drivers were given.
fn play_day(seed: u64) -> Set<Reason> {
  var rng = random.new(seed)
  policy = random_policy(edit rng)
  var queue = Queue(policy), model = Model(policy), now = Moment.epoch(), reasons = Set<Reason>()
  for _ in 0..400 {
    now += 1m * rng.below(2)
    kind = if rng.below(3) == 0 { Kind.standard } else { Kind.all[rng.below(4)] }
    anyone = DriverId("d{rng.below(7)}")
    any_request = RequestId("r{rng.below(6)}")

    // Most answers come from a driver who holds an offer, or few trips would ever end.
    held = model.jobs.filter_map(job => (try job.holder, job.id))
    (driver, request) = if held.is_empty() or rng.below(8) == 0 {
      (anyone, any_request)
    } else {
      held[rng.below(held.size)]
    }

    match rng.below(22) {
      0..=5 => expect answer(() => queue.arrive(anyone, kind, now))
        == answer(() => model.arrive(anyone, kind, now))
      6..=8 => expect answer(() => queue.request(any_request, kind, now))
        == answer(() => model.request(any_request, kind, now))
      9 => expect answer(() => queue.leave(anyone)) == answer(() => model.leave(anyone))
      10 => expect answer(() => queue.cancel(any_request))
        == answer(() => model.cancel(any_request))
      11..=12 => expect answer(() => queue.refuse(driver, request))
        == answer(() => model.refuse(driver, request))
      13..=15 => expect answer(() => queue.accept(driver, request))
        == answer(() => model.accept(driver, request))
      16..=19 => {
        trip = 9m + 1m * rng.below(3)
        expect answer(() => queue.finish(driver, request, trip, now)?.expires)
          == answer(() => model.finish(driver, request, trip, now))
      }
      else => {
        before = copy queue
        result = queue.dispatch(now)
        expect_no_harm(before, result, now)
        expect result == model.dispatch(now)
        for notice in result.notices { reasons.add(notice.reason) }
      }
    }

    expect queue.line() == model.line()
  }

  reasons
}

test "the queue agrees with the model, and harms nobody" (seed: u64) { _ = play_day(seed) }

test "random days reach every reason for skipping a driver" {
  var reasons = Set<Reason>()
  for seed in 0..20 { reasons.add_all(play_day(u64(seed))) }
  expect reasons == Set.of(Reason.all)
}
