// A plan names drivers and rides by position. These lemmas restate its claims by id and place.
part of queue

// One dispatch, with the lists that it gave the plan, and what it made of the answer.
spec data View {
  before: Queue,
  after: Queue,
  now: Moment,
  ids: [DriverId],
  line: [Candidate],
  requests: [RequestId],
  demands: [Demand],
  plan: Plan,
  offers: [Offer],
  notices: [Notice],
}

spec fn View.shows_line(self) -> Bool {
  @line.size == @ids.size
    and (every at, id in @ids {
      @before.drivers.get(id) is some(driver)
        and driver.ride is none
        and @line[at].id == id
        and @line[at].pass_expires == match @after.passes.get(id) {
          some(pass) if driver.arrived < pass.expires => pass.expires
          else => none
        }
        and @line[at].vehicle == driver.vehicle
        and @line[at].may_be_held
          == (max(@now - driver.arrived, 0s) < @before.policy.max_driver_hold)
    })
    and (every id, driver in @before.drivers { driver.ride is not none or @ids.has(id) })
    and every i in 0..@ids.size {
      every j in 0..i {
        @before.drivers[@ids[j]].place < @before.drivers[@ids[i]].place
      }
    }
}

spec fn View.shows_requests(self) -> Bool {
  @demands.size == @requests.size
    and (every at, id in @requests {
      @before.rides.get(id) is some(ride)
        and ride.driver is none
        and @demands[at].needs == ride.needs
        and @demands[at].requested == ride.requested
        and identical(@demands[at].refused_by, ride.refused_by)
        and @demands[at].priority
          == if ride.can_wait(@before.policy, @now) { :ordinary } else { :urgent }
    })
    and (every id, ride in @before.rides { ride.driver is not none or @requests.has(id) })
    and every i in 0..@requests.size {
      every j in 0..i {
        @before.rides[@requests[j]].is_listed_before(@before.rides[@requests[i]])
      }
    }
}

spec fn View.shows_offers(self) -> Bool {
  only_makes(@before, @after, @offers)
    and @after.policy == @before.policy
    and @offers.size == @plan.pairings.size
    and every at, pairing in @plan.pairings {
      @ids.get(pairing.driver) == @offers[at].driver
        and @requests.get(pairing.ride) == @offers[at].request
        and pairing.by_pass == (@offers[at].pass is not none)
        and @after.holds(@offers[at])
    }
}

spec fn View.shows_notices(self) -> Bool {
  @notices.size == @plan.skips.size and every at, skip in @plan.skips {
    @ids.get(skip.driver) == @notices[at].driver
      and @ids.get(skip.went_first.driver) == @notices[at].went_first
      and @requests.get(skip.went_first.ride) == @notices[at].request
      and skip.reason == @notices[at].reason
  }
}

spec fn View.is_faithful(self) -> Bool {
  @shows_line() and @shows_requests() and @shows_offers() and @shows_notices()
}

proof fn relates_drivers(view: View) {
  require view.shows_line(), view.shows_offers()
  claim every at, id in view.ids {
    view.after.drivers.get(id) is some(driver)
      and driver.place == view.before.drivers[id].place
      and (driver.ride is none) != view.plan.pairings.any(pairing => pairing.driver == at)
      and view.line[at].reservable() == view.after.reservable(id, view.now)
  }

  claim view.after.left_for_reserve(view.ids, view.now)
    == batch.left_for_reserve(view.plan.pairings, view.line)
}

proof fn tells_the_skipped(view: View) {
  spec (before, after, plan) = (view.before, view.after, view.plan)

  require view.is_faithful()
  require every pairing in plan.pairings {
    every ahead in 0..pairing.driver { plan.answers(ahead) }
  }

  require every skip in plan.skips {
    batch.is_accurate(skip, plan.pairings, view.line, view.demands)
      and every pairing in plan.pairings { pairing.driver != skip.driver }
  }

  claim every offer in view.offers {
    every id, _ in after.drivers {
      if after.is_left_ahead_of(id, offer.driver) {
        any notice in view.notices { notice.driver == id }
      }
    }
  }

  claim every notice in view.notices {
    after.is_left_ahead_of(notice.driver, notice.went_first)
      and any offer in view.offers { before.is_reason_for(notice, offer) }
  }

  relates_drivers(view)
  prove every id, driver in after.drivers { driver.ride is not none or view.ids.has(id) }
}

proof fn serves_in_turn(view: View) {
  spec (before, after) = (view.before, view.after)

  require view.is_faithful()
  require every ride in 0..view.demands.size {
    batch.is_served_in_turn(ride, view.plan.pairings, view.line, view.demands, before.policy)
  }

  claim every request, ride in after.rides {
    every id, _ in after.drivers {
      if ride.driver is none and before.can_pair(id, request) {
        after.had_better_use(id, request, view.ids, view.now)
      }
    }
  }

  relates_drivers(view)
  prove every id, driver in after.drivers { driver.ride is not none or view.ids.has(id) }
  prove every at, request in view.requests {
    if batch.leaves_nobody_for(at, view.plan.pairings, view.line, view.demands) {
      after.leaves_nobody_for(after.rides[request])
    }
  }

  prove every i, first in view.requests {
    every j, second in view.requests {
      if batch.outranks(i, j, view.demands) {
        after.rides[first].comes_before(after.rides[second], after.policy, view.now)
      }
    }
  }

  prove every request in view.requests {
    every id in view.ids {
      if after.rides[request].driver is none and before.can_pair(id, request) {
        after.had_better_use(id, request, view.ids, view.now)
      }
    }
  } by {
    prove every pairing in view.plan.pairings {
      after.rides[view.requests[pairing.ride]].driver is not none
        and after.drivers[view.ids[pairing.driver]].ride == view.requests[pairing.ride]
    }
  }
}

proof fn reserves_truly(view: View) {
  require view.is_faithful()
  require every skip in view.plan.skips {
    if skip.reason is :reserved {
      batch.is_saved(
        skip.driver, skip.went_first.driver, view.plan.pairings, view.line, view.before.policy,
      )
    }
  }

  claim every notice in view.notices {
    if notice.reason is :reserved {
      view.after.is_saved(notice.driver, notice.went_first, view.ids, view.now)
    }
  }

  relates_drivers(view)
}

proof fn spares_the_reserve(view: View) {
  spec (after, pairings) = (view.after, view.plan.pairings)

  require view.is_faithful()
  require every pairing in pairings {
    batch.spares_reserve(pairing, pairings, view.line, view.demands, after.policy)
  }

  claim every offer in view.offers {
    if after.rides[offer.request].can_wait(after.policy, view.now) {
      after.policy.reserve_can_spare(
        after.reservable(offer.driver, view.now),
        after.left_for_reserve(view.ids, view.now),
      )
    }
  }

  relates_drivers(view)
}

proof fn keeps_the_order(view: View) {
  spec (before, after, pairings) = (view.before, view.after, view.plan.pairings)

  require view.is_faithful()
  require every pairing in pairings {
    every other in 0..view.line.size {
      if batch.has_precedence(other, pairing, view.line, view.demands) {
        batch.is_excused(other, pairing, pairings, view.line, view.demands, before.policy)
      }
    }
  }

  claim every offer in view.offers {
    every id, driver in after.drivers {
      if before.can_pair(id, offer.request) and driver.place < after.drivers[offer.driver].place {
        (offer.pass is not none and not after.has_pass_for(id, offer.request))
          or was_spoken_for(id, offer, before, after, view.ids, view.now)
      }
    }
  }

  relates_excuses(view)
  relates_drivers(view)
}

proof fn gives_passes_turns(view: View) {
  spec (before, after) = (view.before, view.after)

  require view.is_faithful()
  require batch.gives_passes_turns(
    view.plan.pairings, view.line, view.demands, before.policy, before.owed_to_line,
  )

  claim every at, offer in view.offers {
    if batch.allows_pass(at, marks(view.offers), before.policy, before.owed_to_line)
        and not after.has_pass_for(offer.driver, offer.request) {
      every id, _ in after.passes {
        if before.can_pair(id, offer.request) and after.has_pass_for(id, offer.request) {
          was_spoken_for(id, offer, before, after, view.ids, view.now)
        }
      }
    }
  }

  prove marks(view.offers) == view.plan.pairings.map(pairing => pairing.by_pass)
  relates_excuses(view)
}

proof fn relates_excuses(view: View) {
  spec (before, after, pairings) = (view.before, view.after, view.plan.pairings)

  require view.is_faithful()

  claim every i, offer in view.offers {
    every at, id in view.ids {
      if before.can_pair(id, offer.request)
          and batch.is_excused(at, pairings[i], pairings, view.line, view.demands, before.policy) {
        was_spoken_for(id, offer, before, after, view.ids, view.now)
      }
    }
  }

  relates_drivers(view)
}
