// Runs one batch on the queue. Its claims are the rules that riders and drivers rely on.
part of queue

// Matches the open requests with the waiting drivers.
pub fn Queue.dispatch(edit self, now: Moment) -> Dispatch {
  claim terminates
  claim never panics
  claim are_apart(result.offers)
  claim every offer in result.offers { (old self).can_offer(offer) and @holds(offer) }
  claim only_makes(old self, self, result.offers)
  claim result.unserved == @open_requests()

  // A request is only left open if each driver who could take it went to a rider who comes first,
  // or is needed for the reserve and the rider can still wait.
  claim every request in result.unserved {
    every id, _ in @drivers {
      if (old self).can_pair(id, request) { @had_better_use(id, request, (old self).line(), now) }
    }
  }

  // A rider who needs a large or accessible vehicle never loses one to a rider who could take any
  // car, or sees it left waiting.
  claim every request in result.unserved {
    every id, driver in @drivers {
      if (old self).can_pair(id, request) and @rides[request].needs is not :standard {
        driver.ride is some(own) and @rides[own].needs is not :standard
      }
    }
  }

  // A rider who can still wait only gets a scarce vehicle if the reserve is full without it.
  claim every offer in result.offers {
    if @rides[offer.request].can_wait(@policy, now) {
      @policy.reserve_can_spare(
        @reservable(offer.driver, now),
        @left_for_reserve((old self).line(), now),
      )
    }
  }

  // If the policy lets nobody wait for the reserve, nobody does, whatever the clocks say.
  claim if @policy.max_rider_wait == 0s or @policy.max_driver_hold == 0s {
    every request in result.unserved { @leaves_nobody_for(@rides[request]) }
  }

  claim if @policy.max_driver_hold == 0s {
    every notice in result.notices { notice.reason is not :reserved }
  }

  // Nobody goes ahead of a driver who could have had the ride, except on a pass, and then not ahead
  // of another holder.
  claim every offer in result.offers {
    every id, driver in @drivers {
      if (old self).can_pair(id, offer.request) and driver.place < @drivers[offer.driver].place {
        (offer.pass is not none and not @has_pass_for(id, offer.request))
          or was_spoken_for(id, offer, old self, self, (old self).line(), now)
      }
    }
  }

  // So an offer with no pass on it never leaves waiting a driver who's ahead, came no later, and
  // has the same vehicle.
  claim every offer in result.offers {
    every id, driver in @drivers {
      if offer.pass is none
          and (old self).can_pair(id, offer.request)
          and @is_left_ahead_of(id, offer.driver) {
        driver.vehicle != @drivers[offer.driver].vehicle
          or driver.arrived > @drivers[offer.driver].arrived
      }
    }
  }

  // A driver who's left waiting ahead of an offer gets a notice.
  claim every offer in result.offers {
    every id, driver in @drivers {
      if driver.ride is none and driver.place < @drivers[offer.driver].place {
        any notice in result.notices { notice.driver == id }
      }
    }
  }

  // Nobody else gets one. It names an offer of this batch, and its reason is true.
  claim every notice in result.notices {
    @is_left_ahead_of(notice.driver, notice.went_first)
      and any offer in result.offers { (old self).is_reason_for(notice, offer) }
  }

  // A driver who's told "reserved" is needed there, and the one who went first wouldn't have done.
  claim every notice in result.notices {
    if notice.reason is :reserved {
      @is_saved(notice.driver, notice.went_first, (old self).line(), now)
    }
  }

  // A pass only counts for its holder, before it expires, and at the policy's rate.
  claim every offer in result.offers {
    if offer.pass is some(number) {
      (old @passes).get(offer.driver) is some(pass) and pass.number == number and now < pass.expires
    }
  }

  claim batch.keeps_pass_rate(marks(result.offers), @policy, old @owed_to_line, @owed_to_line)

  // An offer is never earlier than its driver's arrival or its request, whatever the dispatch's
  // clock says. So a pass that had expired by either of those isn't used.
  claim every offer in result.offers {
    if offer.pass is not none {
      @passes.get(offer.driver) is some(pass)
        and @drivers[offer.driver].arrived < pass.expires
        and @rides[offer.request].requested < pass.expires
    }
  }

  // A batch takes away the passes that have expired, and no others.
  claim every id, pass in old @passes {
    @passes.get(id) == if now < pass.expires { pass } else { none }
  }

  // Whenever the rate allows a pass, the ride goes to a holder, if any could have had it.
  claim batch.owes_no_more(marks(result.offers), @policy, old @owed_to_line, @owed_to_line)
  claim every at, offer in result.offers {
    if batch.allows_pass(at, marks(result.offers), @policy, old @owed_to_line)
        and not @has_pass_for(offer.driver, offer.request) {
      every id, _ in @passes {
        if (old self).can_pair(id, offer.request) and @has_pass_for(id, offer.request) {
          was_spoken_for(id, offer, old self, self, (old self).line(), now)
        }
      }
    }
  }

  @passes.retain((_, pass) => now < pass.expires)
  requests = @open_requests()
  ids = @line()
  line = ids.map(id => @candidate(id, now))
  demands = requests.map(id => @rides[id].demand(@policy, now))
  plan = batch.plan(line, demands, @policy, @owed_to_line)
  offers = plan.pairings.map(pairing => {
    driver = line[pairing.driver].id
    pass = if pairing.by_pass { @passes[driver].number } else { none }
    Offer { request: requests[pairing.ride], driver, pass }
  })

  notices = plan.skips.map(skip => Notice {
    driver: line[skip.driver].id,
    request: requests[skip.went_first.ride],
    went_first: line[skip.went_first.driver].id,
    reason: skip.reason,
  })

  @record(offers)
  @owed_to_line = plan.owed_to_line

  // The plan's claims go by position. These steps restate them by id and place.
  spec view = View {
    before: old self,
    after: self,
    now,
    ids,
    line,
    requests,
    demands,
    plan,
    offers,
    notices,
  }

  prove view.shows_line() and view.shows_requests() and view.shows_offers() and view.shows_notices()
  prove marks(offers) == plan.pairings.map(pairing => pairing.by_pass)
  proof tells_the_skipped(view)
  proof serves_in_turn(view)
  proof spares_the_reserve(view)
  proof gives_passes_turns(view)
  proof keeps_the_order(view)
  proof reserves_truly(view)
  Dispatch { offers, notices, unserved: @open_requests() }
}

// A wait that has begun is never negative, even if the dispatch's clock is behind.
fn waited(since: Moment, now: Moment) -> Duration { max(now - since, 0s) }

// A pass doesn't count if it expired before its holder arrived.
fn Queue.candidate(self, id: DriverId, now: Moment) -> Candidate {
  driver = @drivers[id]
  Candidate {
    id,
    vehicle: driver.vehicle,
    may_be_held: waited(driver.arrived, now) < @policy.max_driver_hold,
    pass_expires: match @passes.get(id) {
      some(pass) if driver.arrived < pass.expires => pass.expires
      else => none
    },
  }
}

// A ride comes before the reserve if it needs a scarce vehicle, or its rider has waited too long.
fn Ride.demand(self, policy: Policy, now: Moment) -> Demand {
  is_urgent = @needs is not :standard or waited(@requested, now) >= policy.max_rider_wait
  Demand {
    needs: @needs,
    priority: if is_urgent { :urgent } else { :ordinary },
    refused_by: @refused_by,
    requested: @requested,
  }
}

fn Queue.record(edit self, offers: [Offer]) {
  proved require are_apart(offers) and every offer in offers { @can_offer(offer) }
  claim every offer in offers { @holds(offer) }
  claim only_makes(old self, self, offers)
  claim every id, driver in @drivers {
    if driver.ride is none { (old @drivers).get(id) == driver }
  }

  for at, offer in offers {
    invariant every later in at..offers.size { @can_offer(offers[later]) }
    invariant every earlier in 0..at { @holds(offers[earlier]) }
    invariant only_makes(old self, self, offers)

    @drivers[offer.driver].ride = offer.request
    @rides[offer.request].driver = offer.driver
  }
}

// Whether the driver is waiting, the ride is open, and the one could be offered the other.
spec fn Queue.can_pair(self, id: DriverId, request: RequestId) -> Bool {
  @drivers.get(id) is some(driver)
    and driver.ride is none
    and @rides.get(request) is some(ride)
    and ride.driver is none
    and driver.vehicle.can_serve(ride.needs)
    and not ride.refused_by.has(id)
}

spec fn Queue.can_offer(self, offer: Offer) -> Bool { @can_pair(offer.driver, offer.request) }

// Whether the driver holds a pass that was still good when they arrived and the ride was requested.
spec fn Queue.has_pass_for(self, id: DriverId, request: RequestId) -> Bool {
  @passes.get(id) is some(pass)
    and @drivers.get(id) is some(driver)
    and @rides.get(request) is some(ride)
    and max(driver.arrived, ride.requested) < pass.expires
}

spec fn Ride.can_wait(self, policy: Policy, now: Moment) -> Bool {
  @needs is :standard and max(now - @requested, 0s) < policy.max_rider_wait
}

// Whether this rider is served first, when there aren't enough vehicles for both.
spec fn Ride.comes_before(self, other: Ride, policy: Policy, now: Moment) -> Bool {
  can_wait = @can_wait(policy, now)
  if can_wait == other.can_wait(policy, now) { @is_listed_before(other) } else { not can_wait }
}

// Whether no driver who's waiting could have taken this ride.
spec fn Queue.leaves_nobody_for(self, ride: Ride) -> Bool {
  every id, driver in @drivers {
    if driver.ride is none {
      not driver.vehicle.can_serve(ride.needs) or ride.refused_by.has(id)
    }
  }
}

// Whether it was right not to offer this driver the request. If its rider can't wait, nobody who's
// left could have taken over the driver's own ride to free them.
spec fn Queue.had_better_use(
  self,
  id: DriverId,
  request: RequestId,
  line: [DriverId],
  now: Moment,
) -> Bool {
  @drivers.get(id) is some(driver) and @rides.get(request) is some(ride) and match driver.ride {
    some(own) => @rides.get(own) is some(served)
      and served.comes_before(ride, @policy, now)
      and (ride.can_wait(@policy, now) or @leaves_nobody_for(served))
    none => ride.can_wait(@policy, now) and @is_saved(id, none, line, now)
  }
}

// Whether this driver got a ride that's listed before the offer's, or was needed for a ride or a
// place in the reserve that the offer's driver couldn't have taken.
spec fn was_spoken_for(
  id: DriverId,
  offer: Offer,
  before: Queue,
  after: Queue,
  line: [DriverId],
  now: Moment,
) -> Bool {
  own = after.drivers.get(id)?.ride else return after.is_saved(id, offer.driver, line, now)
  before.rides.get(own) is some(ride)
    and before.rides.get(offer.request) is some(offered)
    and (ride.is_listed_before(offered) or not before.can_pair(offer.driver, own))
}

// The vehicle that this driver could put in the reserve. A standard one is no use to it.
spec fn Queue.reservable(self, id: DriverId, now: Moment) -> Kind {
  driver = @drivers.get(id) else return :standard
  if max(now - driver.arrived, 0s) < @policy.max_driver_hold { driver.vehicle } else { :standard }
}

// Whether the reserve, among those of this line who still wait, needs the driver for a place that
// the rival couldn't have filled.
spec fn Queue.is_saved(
  self,
  id: DriverId,
  rival: DriverId?,
  line: [DriverId],
  now: Moment,
) -> Bool {
  instead = if rival is some(other) { @reservable(other, now) } else { Kind.standard }
  @policy.reserve_needs(@reservable(id, now), instead, @left_for_reserve(line, now))
}

spec fn Queue.left_for_reserve(self, line: [DriverId], now: Moment) -> [Kind] {
  line.map(id => if @drivers.get(id)?.ride is none { @reservable(id, now) } else { Kind.standard })
}

spec fn Queue.is_left_ahead_of(self, id: DriverId, other: DriverId) -> Bool {
  @drivers.get(id) is some(driver)
    and driver.ride is none
    and @drivers.get(other) is some(behind)
    and driver.place < behind.place
}

// Whether the notice is about this offer, and its reason fits.
spec fn Queue.is_reason_for(self, notice: Notice, offer: Offer) -> Bool {
  offer.request == notice.request
    and offer.driver == notice.went_first
    and @drivers.get(notice.driver) is some(driver)
    and @rides.get(notice.request) is some(ride)
    and match notice.reason {
      :wrong_vehicle => not driver.vehicle.can_serve(ride.needs)
      :refused => ride.refused_by.has(notice.driver)
      :reserved => @can_pair(notice.driver, notice.request)
      :return_pass => @can_pair(notice.driver, notice.request) and offer.pass is not none
    }
}

spec fn Queue.holds(self, offer: Offer) -> Bool {
  @drivers.get(offer.driver) is some(driver) and driver.ride == offer.request
}

// Whether the drivers and rides are just as they were, except that these offers pair some of them.
spec fn only_makes(before: Queue, after: Queue, offers: [Offer]) -> Bool {
  (every id, _ in after.drivers { before.drivers.has(id) })
    and (every id, _ in after.rides { before.rides.has(id) })
    and (every id, was in before.drivers {
      after.drivers.get(id) is some(driver)
        and driver == Driver { ..was, ride: driver.ride }
        and (driver.ride == was.ride or any offer in offers { offer.driver == id })
    })
    and (every id, was in before.rides {
      after.rides.get(id) is some(ride)
        and identical(ride, Ride { ..was, driver: ride.driver })
        and (ride.driver == was.driver or any offer in offers { offer.request == id })
    })
}

// Which of the offers are made on a pass.
spec fn marks(offers: [Offer]) -> [Bool] { offers.map(offer => offer.pass is not none) }

spec fn are_apart(offers: [Offer]) -> Bool {
  every i in 0..offers.size {
    every j in 0..i {
      offers[i].driver != offers[j].driver and offers[i].request != offers[j].request
    }
  }
}
