// The queue of one airport, which is the library's way in. It reads no clock and does no input or
// output, so the same calls always give the same answers. A call that fails changes nothing.
part proofs/airport

import ./batch { Plan, Reason }
import ./ids { DriverId, RequestId }
import ./matching { Candidate, Demand }
import ./policy { Policy, Span }
import ./vehicles { Kind }

pub table Rejection | message: Str {
  already_here      | "the driver already holds a place"
  unknown_driver    | "the driver holds no place"
  duplicate_request | "a request with that id is already in progress"
  unknown_request   | "no request with that id is in progress"
  not_offered       | "the driver holds no offer for that request"
  already_accepted  | "the driver has already accepted that request"
  not_accepted      | "the driver hasn't accepted that request"
}

pub data Driver {
  vehicle: Kind,
  arrived: Moment,
  place: Int,  // Like a numbered ticket: the lowest is first, and no number is given out twice.
  refusals: Size = 0,  // Counted since they took this place.
  ride: RequestId? = none,  // A driver keeps their place until this ride is over.
}

pub data Ride {
  needs: Kind,
  requested: Moment,
  number: Int,  // Older requests have lower numbers.
  refused_by: Set<DriverId> = Set(),
  driver: DriverId? = none,
  is_accepted: Bool = false,
}

// A return pass, which a short trip earns.
pub data Pass { number: Int, expires: Moment }

pub data Offer {
  request: RequestId,
  driver: DriverId,
  pass: Int? = none,  // The number of the pass that put this driver ahead of the line, if one did.
}

// Tells a driver who got no offer why a request went to someone behind them.
pub data Notice { driver: DriverId, request: RequestId, went_first: DriverId, reason: Reason }

// What came of one batch. The unserved requests stay open for the next.
pub data Dispatch { offers: List<Offer>, notices: List<Notice>, unserved: List<RequestId> }

pub type Queue {
  pub readonly policy: Policy,
  pub readonly drivers: Map<DriverId, Driver> = Map(),
  pub readonly rides: Map<RequestId, Ride> = Map(),
  pub readonly passes: Map<DriverId, Pass> = Map(),
  owed_to_line: Size = 0,  // The ordinary offers that are due before the next pass counts.
  next_place: Int = 1,
  next_ride: Int = 1,
  next_pass: Int = 1,
}
  claim every _, driver in @drivers { driver.place < @next_place }
  // No two drivers hold the same place.
  claim every a, first in @drivers {
    every b, second in @drivers { a == b or first.place != second.place }
  }
  // A ride and its driver name each other, so neither can have two of the other.
  claim every id, driver in @drivers {
    if driver.ride is some(request) { @rides.get(request) is some(ride) and ride.driver == id }
  }
  claim every request, ride in @rides {
    if ride.driver is some(id) { @drivers.get(id) is some(driver) and driver.ride == request }
  }
  // A driver only loses their place by leaving, refusing or finishing a trip.
  claim every method except [leave, refuse, finish] { keeps_places(old self, self) }
  claim every method { nobody_cuts_in(old self, self) }
  // A pass is used at most once: it goes when its holder's offer ends, and it never comes back.
  claim every _, pass in @passes { pass.number < @next_pass }
  claim every method except [cancel] { spends_passes(old self, self) }
  claim every method { revives_no_pass(old self, self) }
  // A pass is never lost. The methods that may take one each claim whose it is, and when.
  claim every method except [dispatch, leave, refuse, finish] { identical(@passes, old @passes) }
  // Only the end of a trip gives out a pass.
  claim every method except [finish] { @next_pass == old @next_pass }
  // Nothing that happens between batches brings the next pass's turn closer.
  claim every method except [dispatch] { @owed_to_line == old @owed_to_line }
  claim every method { @policy == old @policy }
  // Requests are numbered in the order that they came.
  claim every _, ride in @rides { ride.number < @next_ride }
  claim every a, first in @rides {
    every b, second in @rides { a == b or first.number != second.number }
  }
  // A ride that has no driver isn't accepted.
  claim every _, ride in @rides { ride.driver is not none or not ride.is_accepted }
  // A rider is only sent a vehicle that can carry them.
  claim every _, ride in @rides {
    if ride.driver is some(id) and @drivers.get(id) is some(driver) {
      driver.vehicle.can_serve(ride.needs)
    }
  }

pub fn Queue.new(policy: Policy = Policy {}) -> Queue { Queue { policy } }

spec fn keeps_places(before: Queue, after: Queue) -> Bool {
  every id, was in before.drivers {
    after.drivers.get(id) is some(driver) and driver.place == was.place
  }
}

// Whether any place that's new is behind everyone, even those who are out on an offer.
spec fn nobody_cuts_in(before: Queue, after: Queue) -> Bool {
  every id, driver in after.drivers {
    before.drivers.get(id)?.place == driver.place
      or every _, other in before.drivers { other.place < driver.place }
  }
}

spec fn spends_passes(before: Queue, after: Queue) -> Bool {
  every id, was in before.drivers {
    if was.ride is not none
        and after.passes.get(id) is some(pass)
        and pass.number < before.next_pass {
      after.drivers.get(id) is some(driver) and driver.ride == was.ride
    }
  }
}

spec fn revives_no_pass(before: Queue, after: Queue) -> Bool {
  after.next_pass >= before.next_pass and every id, pass in after.passes {
    before.passes.get(id) == pass or pass.number >= before.next_pass
  }
}

// Whether every driver but this one is just as they were.
spec fn only_changes(before: Queue, after: Queue, driver: DriverId) -> Bool {
  every other: DriverId {
    other == driver or after.drivers.get(other) == before.drivers.get(other)
  }
}

spec fn keeps_other_rides(before: Queue, after: Queue, request: RequestId) -> Bool {
  every other: RequestId {
    other == request or after.rides.get(other) == before.rides.get(other)
  }
}

// Whether this ride is open again, as old as it was, and closed to one more driver.
spec fn reopens(before: Queue, after: Queue, request: RequestId, refuser: DriverId) -> Bool {
  keeps_other_rides(before, after, request)
    and before.rides.get(request) is some(was)
    and after.rides.get(request) is some(ride)
    and ride.driver is none
    and (ride.needs, ride.requested, ride.number) == (was.needs, was.requested, was.number)
    and every id: DriverId {
      ride.refused_by.has(id) == (id == refuser or was.refused_by.has(id))
    }
}

spec fn keeps_other_passes(before: Queue, after: Queue, driver: DriverId) -> Bool {
  every other: DriverId {
    other == driver or after.passes.get(other) == before.passes.get(other)
  }
}

// The drivers who are waiting for an offer, from the front of the line to the back.
pub fn Queue.line(self) -> List<DriverId> {
  claim every id in result { @drivers.get(id) is some(driver) and driver.ride is none }
  claim every id, driver in @drivers {
    if driver.ride is none { result.has(id) }
  }

  claim every i in 0..result.size {
    every j in 0..i { @drivers[result[j]].place < @drivers[result[i]].place }
  }

  @drivers.keys().filter(id => @drivers[id].ride is none).sorted_by(id => @drivers[id].place)
}

// The requests that have no driver, in the order that they're served: those that need a large or
// accessible vehicle and then the rest, with the oldest first in each group.
pub fn Queue.open_requests(self) -> List<RequestId> {
  claim every id in result { @rides.get(id) is some(ride) and ride.driver is none }
  claim every id, ride in @rides {
    if ride.driver is none { result.has(id) }
  }

  claim every i in 0..result.size {
    every j in 0..i { result[j] != result[i] }
  }

  claim every i in 0..result.size {
    every j in 0..i { @rides[result[j]].is_listed_before(@rides[result[i]]) }
  }

  open = @rides.keys().filter(id => @rides[id].driver is none)
  open.sorted_by(id => (@rides[id].needs is :standard, @rides[id].number))
}

spec fn Ride.is_listed_before(self, other: Ride) -> Bool {
  if (@needs is :standard) == (other.needs is :standard) {
    @number < other.number
  } else {
    other.needs is :standard
  }
}

// Puts a driver at the back of the line.
pub fn Queue.arrive(edit self, driver: DriverId, vehicle: Kind, now: Moment) {
  claim fails == (old @drivers).has(driver)
  claim if fails { identical(self, old self) }
  claim only_changes(old self, self, driver) and identical(@rides, old @rides)
  claim if succeeds {
    @drivers.get(driver) is some(newcomer)
      and newcomer == Driver { vehicle, arrived: now, place: newcomer.place }
      and every _, other in old @drivers { other.place < newcomer.place }
  }

  if @drivers.has(driver) { fail Rejection.already_here }
  @drivers[driver] = Driver { vehicle, arrived: now, place: @next_place }
  @next_place += 1
}

// Gives up a driver's place. A ride that they held is open again, and counts as refused.
pub fn Queue.leave(edit self, driver: DriverId) {
  claim succeeds == (old @drivers).has(driver)
  claim if fails { identical(self, old self) }
  claim only_changes(old self, self, driver) and not @drivers.has(driver)
  claim keeps_other_passes(old self, self, driver)
  claim if (old @drivers).get(driver) is some(was) {
    @passes.get(driver) == if was.ride is none { (old @passes).get(driver) } else { none }
  }

  claim if (old @drivers).get(driver)?.ride is some(request) {
    reopens(old self, self, request, driver)
  } else {
    identical(@rides, old @rides)
  }

  leaver = @drivers.swap_remove(driver) else fail Rejection.unknown_driver
  if leaver.ride is some(request) {
    @rides[request].reopen(driver)
    @passes.swap_remove(driver)
  }
}

fn Ride.reopen(edit self, refuser: DriverId) {
  @driver = none
  @is_accepted = false
  @refused_by.add(refuser)
}

// Adds a request to the next batch.
pub fn Queue.request(edit self, request: RequestId, needs: Kind, now: Moment) {
  claim fails == (old @rides).has(request)
  claim if fails { identical(self, old self) }
  claim keeps_other_rides(old self, self, request) and identical(@drivers, old @drivers)
  claim if succeeds {
    @rides.get(request) is some(ride)
      and (ride.needs, ride.requested) == (needs, now)
      and ride.driver is none
      and ride.refused_by.is_empty()
      and every _, other in old @rides { other.number < ride.number }
  }

  if @rides.has(request) { fail Rejection.duplicate_request }
  @rides[request] = Ride { needs, requested: now, number: @next_ride }
  @next_ride += 1
}

// Matches the open requests with the waiting drivers.
pub fn Queue.dispatch(edit self, now: Moment) -> Dispatch {
  claim terminates
  claim never panics
  claim are_apart(result.offers)
  claim every offer in result.offers { (old self).can_offer(offer) and @holds(offer) }
  claim only_makes(old self, self, result.offers)
  claim result.unserved == @open_requests()

  // A request is only left open if each driver who could take it went to a rider who comes first,
  // or is needed for the reserve and the rider can still wait.
  claim every request in result.unserved {
    every id, _ in @drivers {
      if (old self).can_pair(id, request) { @had_better_use(id, request, (old self).line(), now) }
    }
  }

  // A rider who needs a large or accessible vehicle never loses one to a rider who could take any
  // car, or sees it left waiting.
  claim every request in result.unserved {
    every id, driver in @drivers {
      if (old self).can_pair(id, request) and @rides[request].needs is not :standard {
        driver.ride is some(own) and @rides[own].needs is not :standard
      }
    }
  }

  // A rider who can still wait only gets a scarce vehicle if the reserve is full without it.
  claim every offer in result.offers {
    if @rides[offer.request].can_wait(@policy, now) {
      @policy.reserve_can_spare(
        @reservable(offer.driver, now),
        @left_for_reserve((old self).line(), now),
      )
    }
  }

  // Nobody goes ahead of a driver who could have had the ride, except on a pass, and then not ahead
  // of another holder.
  claim every offer in result.offers {
    every id, driver in @drivers {
      if (old self).can_pair(id, offer.request) and driver.place < @drivers[offer.driver].place {
        (offer.pass is not none and not @passes.has(id))
          or was_spoken_for(id, offer, old self, self, (old self).line(), now)
      }
    }
  }

  // So an offer with no pass on it never leaves waiting a driver who's ahead, came no later, and
  // has the same vehicle.
  claim every offer in result.offers {
    every id, driver in @drivers {
      if offer.pass is none
          and (old self).can_pair(id, offer.request)
          and @is_left_ahead_of(id, offer.driver) {
        driver.vehicle != @drivers[offer.driver].vehicle
          or driver.arrived > @drivers[offer.driver].arrived
      }
    }
  }

  // A driver who's left waiting ahead of an offer gets a notice.
  claim every offer in result.offers {
    every id, driver in @drivers {
      if driver.ride is none and driver.place < @drivers[offer.driver].place {
        any notice in result.notices { notice.driver == id }
      }
    }
  }

  // Nobody else gets one. It names an offer of this batch, and its reason is true.
  claim every notice in result.notices {
    @is_left_ahead_of(notice.driver, notice.went_first)
      and any offer in result.offers { (old self).is_reason_for(notice, offer) }
  }

  claim every notice in result.notices {
    if notice.reason is :reserved {
      @is_saved(notice.driver, notice.went_first, (old self).line(), now)
    }
  }

  // A pass only counts for its holder, before it expires, and at the policy's rate.
  claim every offer in result.offers {
    if offer.pass is some(number) {
      (old @passes).get(offer.driver) is some(pass) and pass.number == number and now < pass.expires
    }
  }

  // A batch takes away the passes that have expired, and no others.
  claim every id, pass in old @passes {
    @passes.get(id) == if now < pass.expires { pass } else { none }
  }

  claim batch.keeps_pass_rate(marks(result.offers), @policy, old @owed_to_line, @owed_to_line)

  // Whenever the rate allows a pass, the ride goes to a holder, if any could have had it.
  claim batch.owes_no_more(marks(result.offers), @policy, old @owed_to_line, @owed_to_line)
  claim every at, offer in result.offers {
    if batch.allows_pass(at, marks(result.offers), @policy, old @owed_to_line)
        and not @passes.has(offer.driver) {
      every id, _ in @passes {
        if (old self).can_pair(id, offer.request) {
          was_spoken_for(id, offer, old self, self, (old self).line(), now)
        }
      }
    }
  }

  @passes.retain((_, pass) => now < pass.expires)
  requests = @open_requests()
  ids = @line()
  line = ids.map(id => @candidate(id, now))
  demands = requests.map(id => @rides[id].demand(@policy, now))
  plan = batch.plan(line, demands, @policy, @owed_to_line)
  offers = plan.pairings.map(pairing => {
    driver = line[pairing.driver].id
    pass = if pairing.by_pass { @passes[driver].number } else { none }
    Offer { request: requests[pairing.ride], driver, pass }
  })

  notices = plan.skips.map(skip => Notice {
    driver: line[skip.driver].id,
    request: requests[skip.went_first.ride],
    went_first: line[skip.went_first.driver].id,
    reason: skip.reason,
  })

  @record(offers)

  @owed_to_line = plan.owed_to_line

  spec view = View {
    before: old self,
    after: self,
    now,
    ids,
    line,
    requests,
    demands,
    plan,
    offers,
    notices,
  }

  prove view.shows_line() and view.shows_requests() and view.shows_offers() and view.shows_notices()
  proof tells_the_skipped(view)
  prove marks(offers) == plan.pairings.map(pairing => pairing.by_pass)
  proof serves_in_turn(view)
  proof spares_the_reserve(view)
  proof gives_passes_turns(view)
  proof keeps_the_order(view)
  proof reserves_truly(view)
  Dispatch { offers, notices, unserved: @open_requests() }
}

fn Queue.candidate(self, id: DriverId, now: Moment) -> Candidate {
  driver = @drivers[id]
  Candidate {
    id,
    vehicle: driver.vehicle,
    may_be_held: now - driver.arrived < @policy.max_driver_hold,
    has_pass: @passes.has(id),
  }
}

// A ride comes before the reserve if it needs a scarce vehicle, or its rider has waited too long.
fn Ride.demand(self, policy: Policy, now: Moment) -> Demand {
  is_urgent = @needs is not :standard or now - @requested >= policy.max_rider_wait
  Demand {
    needs: @needs,
    priority: if is_urgent { :urgent } else { :ordinary },
    refused_by: @refused_by,
  }
}

// Whether the driver is waiting, the ride is open, and the one could be offered the other.
spec fn Queue.can_pair(self, id: DriverId, request: RequestId) -> Bool {
  @drivers.get(id) is some(driver)
    and driver.ride is none
    and @rides.get(request) is some(ride)
    and ride.driver is none
    and driver.vehicle.can_serve(ride.needs)
    and not ride.refused_by.has(id)
}

spec fn Queue.can_offer(self, offer: Offer) -> Bool { @can_pair(offer.driver, offer.request) }

spec fn Ride.can_wait(self, policy: Policy, now: Moment) -> Bool {
  @needs is :standard and now - @requested < policy.max_rider_wait
}

// Whether this rider is served first, when there aren't enough vehicles for both.
spec fn Ride.comes_before(self, other: Ride, policy: Policy, now: Moment) -> Bool {
  can_wait = @can_wait(policy, now)
  if can_wait == other.can_wait(policy, now) { @is_listed_before(other) } else { not can_wait }
}

spec fn Queue.had_better_use(
  self,
  id: DriverId,
  request: RequestId,
  line: [DriverId],
  now: Moment,
) -> Bool {
  @drivers.get(id) is some(driver) and @rides.get(request) is some(ride) and match driver.ride {
    some(own) => @rides.get(own) is some(served) and served.comes_before(ride, @policy, now)
    none => ride.can_wait(@policy, now) and @is_saved(id, none, line, now)
  }
}

// Whether this driver got a ride that's listed before the offer's, or was needed for a ride or a
// place in the reserve that the offer's driver couldn't have taken.
spec fn was_spoken_for(
  id: DriverId,
  offer: Offer,
  before: Queue,
  after: Queue,
  line: [DriverId],
  now: Moment,
) -> Bool {
  own = after.drivers.get(id)?.ride else return after.is_saved(id, offer.driver, line, now)
  before.rides.get(own) is some(ride)
    and before.rides.get(offer.request) is some(offered)
    and (ride.is_listed_before(offered) or not before.can_pair(offer.driver, own))
}

// The vehicle that this driver could put in the reserve. A standard one is no use to it.
spec fn Queue.reservable(self, id: DriverId, now: Moment) -> Kind {
  driver = @drivers.get(id) else return :standard
  if now - driver.arrived < @policy.max_driver_hold { driver.vehicle } else { :standard }
}

// Whether the reserve, among those of this line who still wait, needs the driver for a place that
// the rival couldn't have filled.
spec fn Queue.is_saved(
  self,
  id: DriverId,
  rival: DriverId?,
  line: [DriverId],
  now: Moment,
) -> Bool {
  instead = if rival is some(other) { @reservable(other, now) } else { Kind.standard }
  @policy.reserve_needs(@reservable(id, now), instead, @left_for_reserve(line, now))
}

spec fn Queue.left_for_reserve(self, line: [DriverId], now: Moment) -> [Kind] {
  line.map(id => if @drivers.get(id)?.ride is none { @reservable(id, now) } else { Kind.standard })
}

spec fn Queue.is_left_ahead_of(self, id: DriverId, other: DriverId) -> Bool {
  @drivers.get(id) is some(driver)
    and driver.ride is none
    and @drivers.get(other) is some(behind)
    and driver.place < behind.place
}

// Whether the notice is about this offer, and its reason fits.
spec fn Queue.is_reason_for(self, notice: Notice, offer: Offer) -> Bool {
  offer.request == notice.request
    and offer.driver == notice.went_first
    and @drivers.get(notice.driver) is some(driver)
    and @rides.get(notice.request) is some(ride)
    and match notice.reason {
      :wrong_vehicle => not driver.vehicle.can_serve(ride.needs)
      :refused => ride.refused_by.has(notice.driver)
      :reserved => @can_pair(notice.driver, notice.request)
      :return_pass => @can_pair(notice.driver, notice.request) and offer.pass is not none
    }
}

spec fn Queue.holds(self, offer: Offer) -> Bool {
  @drivers.get(offer.driver) is some(driver) and driver.ride == offer.request
}

// Whether the drivers and rides are just as they were, except that these offers pair some of them.
spec fn only_makes(before: Queue, after: Queue, offers: [Offer]) -> Bool {
  (every id, _ in after.drivers { before.drivers.has(id) })
    and (every id, _ in after.rides { before.rides.has(id) })
    and (every id, was in before.drivers {
      after.drivers.get(id) is some(driver)
        and driver == Driver { ..was, ride: driver.ride }
        and (driver.ride == was.ride or any offer in offers { offer.driver == id })
    })
    and (every id, was in before.rides {
      after.rides.get(id) is some(ride)
        and identical(ride, Ride { ..was, driver: ride.driver })
        and (ride.driver == was.driver or any offer in offers { offer.request == id })
    })
}

// Which of the offers are made on a pass.
spec fn marks(offers: [Offer]) -> [Bool] { offers.map(offer => offer.pass is not none) }

spec fn are_apart(offers: [Offer]) -> Bool {
  every i in 0..offers.size {
    every j in 0..i {
      offers[i].driver != offers[j].driver and offers[i].request != offers[j].request
    }
  }
}

fn Queue.record(edit self, offers: [Offer]) {
  proved require are_apart(offers) and every offer in offers { @can_offer(offer) }
  claim every offer in offers { @holds(offer) }
  claim only_makes(old self, self, offers)
  claim every id, driver in @drivers {
    if driver.ride is none { (old @drivers).get(id) == driver }
  }

  for at, offer in offers {
    invariant every later in at..offers.size { @can_offer(offers[later]) }
    invariant every earlier in 0..at { @holds(offers[earlier]) }
    invariant only_makes(old self, self, offers)

    @drivers[offer.driver].ride = offer.request
    @rides[offer.request].driver = offer.driver
  }
}

// The ride that this driver has been offered, or has accepted. An answer names both, so that a late
// one can't be taken for an answer to the driver's next offer.
fn Queue.held_ride(self, driver: DriverId, request: RequestId) -> read Ride {
  ride = @rides.get(request) else fail Rejection.unknown_request
  if ride.driver != driver { fail Rejection.not_offered }
  ride
}

spec fn Queue.is_held(self, driver: DriverId, request: RequestId, is_accepted: Bool) -> Bool {
  @rides.get(request) is some(ride) and ride.driver == driver and ride.is_accepted == is_accepted
}

// Takes an offer. The driver keeps their place until the trip ends, in case the rider cancels.
pub fn Queue.accept(edit self, driver: DriverId, request: RequestId) {
  claim succeeds == (old self).is_held(driver, request, is_accepted: false)
  claim if succeeds { @is_held(driver, request, is_accepted: true) }
  claim if succeeds {
    @rides[request] == Ride { ..(old @rides)[request], is_accepted: true }
  }

  claim if fails { identical(self, old self) }
  claim keeps_other_rides(old self, self, request) and identical(@drivers, old @drivers)

  if @held_ride(driver, request).is_accepted { fail Rejection.already_accepted }
  @rides[request].is_accepted = true
}

pub type Penalty = keeps_place | sent_to_back

// Turns an offer down. The request joins the next batch, and isn't offered to this driver again.
pub fn Queue.refuse(edit self, driver: DriverId, request: RequestId) -> Penalty {
  claim succeeds == (old self).is_held(driver, request, is_accepted: false)
  claim if succeeds { @drivers[driver].ride is none and not @passes.has(driver) }
  claim if fails { identical(self, old self) }
  claim only_changes(old self, self, driver) and keeps_other_passes(old self, self, driver)
  claim if succeeds { reopens(old self, self, request, driver) }

  // A refusal costs the place just when the free ones are used up.
  claim if succeeds and (old @drivers).get(driver) is some(was) {
    refuser = @drivers[driver]
    if was.refusals < @policy.free_refusals {
      result is :keeps_place and refuser == Driver { ..was, refusals: was.refusals + 1, ride: none }
    } else {
      result is :sent_to_back
        and refuser == Driver { ..was, place: refuser.place, refusals: 0, ride: none }
        and every _, other in old @drivers { other.place < refuser.place }
    }
  }

  if @held_ride(driver, request).is_accepted { fail Rejection.already_accepted }
  @rides[request].reopen(driver)
  @passes.swap_remove(driver)  // Otherwise a pass would let its holder shop for a better fare.
  edit refuser = @drivers[driver]
  if refuser.refusals < @policy.free_refusals {
    refuser.refusals += 1
    refuser.ride = none
    return :keeps_place
  }

  refuser = Driver { vehicle: refuser.vehicle, arrived: refuser.arrived, place: @next_place }
  @next_place += 1
  :sent_to_back
}

// Withdraws a request for its rider. Returns the driver who held it, who is back in their old
// place.
pub fn Queue.cancel(edit self, request: RequestId) -> DriverId? {
  claim succeeds == (old @rides).has(request) and not @rides.has(request)
  claim if fails { identical(self, old self) }
  claim if succeeds { result == (old @rides)[request].driver }
  claim keeps_other_rides(old self, self, request) and identical(@passes, old @passes)
  claim every id, was in old @drivers {
    @drivers.get(id) == if was.ride == request { Driver { ..was, ride: none } } else { was }
  }

  ride = @rides.swap_remove(request) else fail Rejection.unknown_request
  if ride.driver is some(driver) { @drivers[driver].ride = none }
  ride.driver
}

// Ends an accepted trip, and with it the driver's place. Returns the pass that the trip earned, if
// it was short.
pub fn Queue.finish(
  edit self,
  driver: DriverId,
  request: RequestId,
  trip: Span,
  now: Moment,
) -> Pass? {
  claim succeeds == (old self).is_held(driver, request, is_accepted: true)
  claim if succeeds { not @drivers.has(driver) and not @rides.has(request) }
  claim if fails { identical(self, old self) }
  claim only_changes(old self, self, driver) and keeps_other_passes(old self, self, driver)
  claim keeps_other_rides(old self, self, request)

  claim if succeeds {
    (result is not none) == (trip <= @policy.short_trip) and @passes.get(driver) == result
  }

  claim if succeeds and result is some(pass) { pass.expires == now + @policy.pass_lifetime }

  if not @held_ride(driver, request).is_accepted { fail Rejection.not_accepted }
  @rides.swap_remove(request)
  @drivers.swap_remove(driver)
  @passes.swap_remove(driver)
  if trip > @policy.short_trip { return none }

  pass = Pass { number: @next_pass, expires: now + @policy.pass_lifetime }
  @passes[driver] = pass
  @next_pass += 1
  pass
}
