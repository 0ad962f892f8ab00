// The queue of one airport, which is the library's way in. It reads no clock and does no input or
// output, so the same calls always give the same answers. A call that fails changes nothing.
part dispatch, proofs/queue

import ./batch { Plan, Reason }
import ./ids { DriverId, RequestId }
import ./matching { Candidate, Demand }
import ./policy { Policy, Span }
import ./vehicles { Kind }

pub table Rejection | message: Str {
  already_here      | "the driver already holds a place"
  unknown_driver    | "the driver holds no place"
  duplicate_request | "a request with that id is already in progress"
  unknown_request   | "no request with that id is in progress"
  not_offered       | "the driver holds no offer for that request"
  already_accepted  | "the driver has already accepted that request"
  not_accepted      | "the driver hasn't accepted that request"
}

pub data Driver {
  vehicle: Kind,
  arrived: Moment,
  place: Int,  // Like a numbered ticket: the lowest is first, and no number is given out twice.
  refusals: Size = 0,  // Counted since they took this place.
  ride: RequestId? = none,  // A driver keeps their place until this ride is over.
}

pub data Ride {
  needs: Kind,
  requested: Moment,
  number: Int,  // Older requests have lower numbers.
  refused_by: Set<DriverId> = Set(),
  driver: DriverId? = none,
  is_accepted: Bool = false,
}

// A return pass, which a short trip earns.
pub data Pass { number: Int, expires: Moment }

pub data Offer {
  request: RequestId,
  driver: DriverId,
  pass: Int? = none,  // The number of the pass that put this driver ahead of the line, if one did.
}

// Tells a driver who got no offer why a request went to someone behind them.
pub data Notice { driver: DriverId, request: RequestId, went_first: DriverId, reason: Reason }

// What came of one batch. The unserved requests stay open for the next.
pub data Dispatch { offers: List<Offer>, notices: List<Notice>, unserved: List<RequestId> }

pub type Queue {
  pub readonly policy: Policy,
  pub readonly drivers: Map<DriverId, Driver> = Map(),
  pub readonly rides: Map<RequestId, Ride> = Map(),
  pub readonly passes: Map<DriverId, Pass> = Map(),
  owed_to_line: Size = 0,  // The ordinary offers that are due before the next pass counts.
  next_place: Int = 1,
  next_ride: Int = 1,
  next_pass: Int = 1,
}
  claim every _, driver in @drivers { driver.place < @next_place }
  // No two drivers hold the same place.
  claim every a, first in @drivers {
    every b, second in @drivers { a == b or first.place != second.place }
  }
  // A ride and its driver name each other, so neither can have two of the other.
  claim every id, driver in @drivers {
    if driver.ride is some(request) { @rides.get(request) is some(ride) and ride.driver == id }
  }
  claim every request, ride in @rides {
    if ride.driver is some(id) { @drivers.get(id) is some(driver) and driver.ride == request }
  }
  // A driver only loses their place by leaving, refusing or finishing a trip.
  claim every method except [leave, refuse, finish] { keeps_places(old self, self) }
  claim every method { nobody_cuts_in(old self, self) }
  // A pass is used at most once: it goes when its holder's offer ends, and it never comes back.
  claim every _, pass in @passes { pass.number < @next_pass }
  claim every method except [cancel] { spends_passes(old self, self) }
  claim every method { revives_no_pass(old self, self) }
  // A pass is never lost. The methods that may take one each claim whose it is, and when.
  claim every method except [dispatch, leave, refuse, finish] { identical(@passes, old @passes) }
  // Only the end of a trip gives out a pass.
  claim every method except [finish] { @next_pass == old @next_pass }
  // Nothing that happens between batches brings the next pass's turn closer.
  claim every method except [dispatch] { @owed_to_line == old @owed_to_line }
  claim every method { @policy == old @policy }
  // Requests are numbered in the order that they came.
  claim every _, ride in @rides { ride.number < @next_ride }
  claim every a, first in @rides {
    every b, second in @rides { a == b or first.number != second.number }
  }
  // A ride that has no driver isn't accepted.
  claim every _, ride in @rides { ride.driver is not none or not ride.is_accepted }
  // A rider is only sent a vehicle that can carry them.
  claim every _, ride in @rides {
    if ride.driver is some(id) and @drivers.get(id) is some(driver) {
      driver.vehicle.can_serve(ride.needs)
    }
  }

pub fn Queue.new(policy: Policy = Policy {}) -> Queue {
  claim result.policy == policy and result.owed_to_line == 0
  claim result.drivers.is_empty() and result.rides.is_empty() and result.passes.is_empty()

  Queue { policy }
}

spec fn keeps_places(before: Queue, after: Queue) -> Bool {
  every id, was in before.drivers {
    after.drivers.get(id) is some(driver) and driver.place == was.place
  }
}

// Whether any place that's new is behind everyone, even those who are out on an offer.
spec fn nobody_cuts_in(before: Queue, after: Queue) -> Bool {
  every id, driver in after.drivers {
    before.drivers.get(id)?.place == driver.place
      or every _, other in before.drivers { other.place < driver.place }
  }
}

spec fn spends_passes(before: Queue, after: Queue) -> Bool {
  every id, was in before.drivers {
    if was.ride is not none
        and after.passes.get(id) is some(pass)
        and pass.number < before.next_pass {
      after.drivers.get(id) is some(driver) and driver.ride == was.ride
    }
  }
}

spec fn revives_no_pass(before: Queue, after: Queue) -> Bool {
  after.next_pass >= before.next_pass and every id, pass in after.passes {
    before.passes.get(id) == pass or pass.number >= before.next_pass
  }
}

// Whether every driver but this one is just as they were.
spec fn only_changes(before: Queue, after: Queue, driver: DriverId) -> Bool {
  every other: DriverId {
    other == driver or after.drivers.get(other) == before.drivers.get(other)
  }
}

spec fn keeps_other_rides(before: Queue, after: Queue, request: RequestId) -> Bool {
  every other: RequestId {
    other == request or after.rides.get(other) == before.rides.get(other)
  }
}

// Whether this ride is open again, as old as it was, and closed to one more driver.
spec fn reopens(before: Queue, after: Queue, request: RequestId, refuser: DriverId) -> Bool {
  keeps_other_rides(before, after, request)
    and before.rides.get(request) is some(was)
    and after.rides.get(request) is some(ride)
    and ride.driver is none
    and (ride.needs, ride.requested, ride.number) == (was.needs, was.requested, was.number)
    and every id: DriverId {
      ride.refused_by.has(id) == (id == refuser or was.refused_by.has(id))
    }
}

spec fn keeps_other_passes(before: Queue, after: Queue, driver: DriverId) -> Bool {
  every other: DriverId {
    other == driver or after.passes.get(other) == before.passes.get(other)
  }
}

// The drivers who are waiting for an offer, from the front of the line to the back.
pub fn Queue.line(self) -> List<DriverId> {
  claim every id in result { @drivers.get(id) is some(driver) and driver.ride is none }
  claim every id, driver in @drivers {
    if driver.ride is none { result.has(id) }
  }

  claim every i in 0..result.size {
    every j in 0..i { @drivers[result[j]].place < @drivers[result[i]].place }
  }

  @drivers.keys().filter(id => @drivers[id].ride is none).sorted_by(id => @drivers[id].place)
}

// The requests that have no driver, in the order that they're served: those that need a large or
// accessible vehicle and then the rest, with the oldest first in each group.
pub fn Queue.open_requests(self) -> List<RequestId> {
  claim every id in result { @rides.get(id) is some(ride) and ride.driver is none }
  claim every id, ride in @rides {
    if ride.driver is none { result.has(id) }
  }

  claim every i in 0..result.size {
    every j in 0..i { result[j] != result[i] }
  }

  claim every i in 0..result.size {
    every j in 0..i { @rides[result[j]].is_listed_before(@rides[result[i]]) }
  }

  open = @rides.keys().filter(id => @rides[id].driver is none)
  open.sorted_by(id => (@rides[id].needs is :standard, @rides[id].number))
}

spec fn Ride.is_listed_before(self, other: Ride) -> Bool {
  if (@needs is :standard) == (other.needs is :standard) {
    @number < other.number
  } else {
    other.needs is :standard
  }
}

// Puts a driver at the back of the line.
pub fn Queue.arrive(edit self, driver: DriverId, vehicle: Kind, now: Moment) fails Rejection {
  claim fails == (old @drivers).has(driver)
  claim if fails { identical(self, old self) }
  claim only_changes(old self, self, driver) and identical(@rides, old @rides)
  claim if succeeds {
    @drivers.get(driver) is some(newcomer)
      and newcomer == Driver { vehicle, arrived: now, place: newcomer.place }
      and every _, other in old @drivers { other.place < newcomer.place }
  }

  if @drivers.has(driver) { fail Rejection.already_here }
  @drivers[driver] = Driver { vehicle, arrived: now, place: @next_place }
  @next_place += 1
}

// Gives up a driver's place. A ride that they held is open again, and counts as refused.
pub fn Queue.leave(edit self, driver: DriverId) fails Rejection {
  claim succeeds == (old @drivers).has(driver)
  claim if fails { identical(self, old self) }
  claim only_changes(old self, self, driver) and not @drivers.has(driver)
  claim keeps_other_passes(old self, self, driver)
  claim if (old @drivers).get(driver) is some(was) {
    @passes.get(driver) == if was.ride is none { (old @passes).get(driver) } else { none }
  }

  claim if (old @drivers).get(driver)?.ride is some(request) {
    reopens(old self, self, request, driver)
  } else {
    identical(@rides, old @rides)
  }

  leaver = @drivers.swap_remove(driver) else fail Rejection.unknown_driver
  if leaver.ride is some(request) {
    @rides[request].reopen(driver)
    @passes.swap_remove(driver)
  }
}

fn Ride.reopen(edit self, refuser: DriverId) {
  @driver = none
  @is_accepted = false
  @refused_by.add(refuser)
}

// Adds a request to the next batch.
pub fn Queue.request(edit self, request: RequestId, needs: Kind, now: Moment) fails Rejection {
  claim fails == (old @rides).has(request)
  claim if fails { identical(self, old self) }
  claim keeps_other_rides(old self, self, request) and identical(@drivers, old @drivers)
  claim if succeeds {
    @rides.get(request) is some(ride)
      and (ride.needs, ride.requested) == (needs, now)
      and ride.driver is none
      and ride.refused_by.is_empty()
      and every _, other in old @rides { other.number < ride.number }
  }

  if @rides.has(request) { fail Rejection.duplicate_request }
  @rides[request] = Ride { needs, requested: now, number: @next_ride }
  @next_ride += 1
}

// The ride that this driver has been offered, or has accepted. An answer names both, so that a late
// one can't be taken for an answer to the driver's next offer.
fn Queue.held_ride(self, driver: DriverId, request: RequestId) -> read Ride {
  ride = @rides.get(request) else fail Rejection.unknown_request
  if ride.driver != driver { fail Rejection.not_offered }
  ride
}

spec fn Queue.is_held(self, driver: DriverId, request: RequestId, is_accepted: Bool) -> Bool {
  @rides.get(request) is some(ride) and ride.driver == driver and ride.is_accepted == is_accepted
}

// Takes an offer. The driver keeps their place until the trip ends, in case the rider cancels.
pub fn Queue.accept(edit self, driver: DriverId, request: RequestId) fails Rejection {
  claim succeeds == (old self).is_held(driver, request, is_accepted: false)
  claim if succeeds { @is_held(driver, request, is_accepted: true) }
  claim if succeeds {
    @rides[request] == Ride { ..(old @rides)[request], is_accepted: true }
  }

  claim if fails { identical(self, old self) }
  claim keeps_other_rides(old self, self, request) and identical(@drivers, old @drivers)

  if @held_ride(driver, request).is_accepted { fail Rejection.already_accepted }
  @rides[request].is_accepted = true
}

pub type Penalty = keeps_place | sent_to_back

// Turns an offer down. The request joins the next batch, and isn't offered to this driver again.
pub fn Queue.refuse(edit self, driver: DriverId, request: RequestId) -> Penalty fails Rejection {
  claim succeeds == (old self).is_held(driver, request, is_accepted: false)
  claim if succeeds { @drivers[driver].ride is none and not @passes.has(driver) }
  claim if fails { identical(self, old self) }
  claim only_changes(old self, self, driver) and keeps_other_passes(old self, self, driver)
  claim if succeeds { reopens(old self, self, request, driver) }

  // A refusal costs the place just when the free ones are used up.
  claim if succeeds and (old @drivers).get(driver) is some(was) {
    refuser = @drivers[driver]
    if was.refusals < @policy.free_refusals {
      result is :keeps_place and refuser == Driver { ..was, refusals: was.refusals + 1, ride: none }
    } else {
      result is :sent_to_back
        and refuser == Driver { ..was, place: refuser.place, refusals: 0, ride: none }
        and every _, other in old @drivers { other.place < refuser.place }
    }
  }

  if @held_ride(driver, request).is_accepted { fail Rejection.already_accepted }
  @rides[request].reopen(driver)
  @passes.swap_remove(driver)  // Otherwise a pass would let its holder shop for a better fare.
  edit refuser = @drivers[driver]
  if refuser.refusals < @policy.free_refusals {
    refuser.refusals += 1
    refuser.ride = none
    return :keeps_place
  }

  refuser = Driver { vehicle: refuser.vehicle, arrived: refuser.arrived, place: @next_place }
  @next_place += 1
  :sent_to_back
}

// Withdraws a request for its rider. Returns the driver who held it, who is back in their old
// place.
pub fn Queue.cancel(edit self, request: RequestId) -> DriverId? fails Rejection {
  claim succeeds == (old @rides).has(request) and not @rides.has(request)
  claim if fails { identical(self, old self) }
  claim if succeeds { result == (old @rides)[request].driver }
  claim keeps_other_rides(old self, self, request) and identical(@passes, old @passes)
  claim every id, was in old @drivers {
    @drivers.get(id) == if was.ride == request { Driver { ..was, ride: none } } else { was }
  }

  ride = @rides.swap_remove(request) else fail Rejection.unknown_request
  if ride.driver is some(driver) { @drivers[driver].ride = none }
  ride.driver
}

// Ends an accepted trip, and with it the driver's place. Returns the pass that the trip earned, if
// it was short.
pub fn Queue.finish(
  edit self,
  driver: DriverId,
  request: RequestId,
  trip: Span,
  now: Moment,
) -> Pass? fails Rejection {
  claim succeeds == (old self).is_held(driver, request, is_accepted: true)
  claim if succeeds { not @drivers.has(driver) and not @rides.has(request) }
  claim if fails { identical(self, old self) }
  claim only_changes(old self, self, driver) and keeps_other_passes(old self, self, driver)
  claim keeps_other_rides(old self, self, request)

  claim if succeeds {
    (result is not none) == (trip <= @policy.short_trip) and @passes.get(driver) == result
  }

  claim if succeeds and result is some(pass) { pass.expires == now + @policy.pass_lifetime }

  if not @held_ride(driver, request).is_accepted { fail Rejection.not_accepted }
  @rides.swap_remove(request)
  @drivers.swap_remove(driver)
  @passes.swap_remove(driver)
  if trip > @policy.short_trip { return none }

  pass = Pass { number: @next_pass, expires: now + @policy.pass_lifetime }
  @passes[driver] = pass
  @next_pass += 1
  pass
}
