// The terms that a plan's claims are written in. None of this is built.
part of batch

// Whether the ride gets a driver, or else everyone who suits it has something more important to do.
pub spec fn is_served_in_turn(
  ride: Int,
  pairings: [Pairing],
  line: [Candidate],
  rides: [Demand],
  policy: Policy,
) -> Bool {
  demand = rides.get(ride) else return false
  pairings.any(pairing => pairing.ride == ride) or every driver, candidate in line {
    if candidate.suits(demand) {
      (any own in pairings {
        own.driver == driver
          and outranks(own.ride, ride, rides)
          and (demand.priority is :ordinary or leaves_nobody_for(own.ride, pairings, line, rides))
      }) or (demand.priority is :ordinary and is_saved(driver, none, pairings, line, policy))
    }
  }
}

// Whether every driver who suits the ride gets an offer.
pub spec fn leaves_nobody_for(
  ride: Int,
  pairings: [Pairing],
  line: [Candidate],
  rides: [Demand],
) -> Bool {
  every driver in 0..line.size {
    if suits(driver, ride, line, rides) { pairings.any(pairing => pairing.driver == driver) }
  }
}

// Whether this driver has a better right to the ride than the one who got it, other things being
// equal. A pass only puts its holder ahead of those who have none.
pub spec fn has_precedence(
  driver: Int,
  pairing: Pairing,
  line: [Candidate],
  rides: [Demand],
) -> Bool {
  driver < pairing.driver and (has_pass(driver, pairing.ride, line, rides) or not pairing.by_pass)
}

// Whether this driver couldn't have had the ride: it doesn't suit them, they got an earlier one, or
// they were needed for something that the driver who got it couldn't do.
pub spec fn is_excused(
  driver: Int,
  pairing: Pairing,
  pairings: [Pairing],
  line: [Candidate],
  rides: [Demand],
  policy: Policy,
) -> Bool {
  not suits(driver, pairing.ride, line, rides)
    or is_saved(driver, pairing.driver, pairings, line, policy)
    or any own in pairings {
      own.driver == driver
        and (own.ride < pairing.ride or not suits(pairing.driver, own.ride, line, rides))
    }
}

spec fn suits(driver: Int, ride: Int, line: [Candidate], rides: [Demand]) -> Bool {
  line.get(driver) is some(candidate)
    and rides.get(ride) is some(demand)
    and candidate.suits(demand)
}

spec fn has_pass(driver: Int, ride: Int, line: [Candidate], rides: [Demand]) -> Bool {
  line.get(driver) is some(candidate)
    and rides.get(ride) is some(demand)
    and candidate.has_pass_for(demand)
}

// Whether the ride is urgent, or the reserve is full without its vehicle.
pub spec fn spares_reserve(
  pairing: Pairing,
  pairings: [Pairing],
  line: [Candidate],
  rides: [Demand],
  policy: Policy,
) -> Bool {
  if rides.get(pairing.ride)?.priority == :ordinary and line.get(pairing.driver) is some(chosen) {
    policy.reserve_can_spare(chosen.reservable(), left_for_reserve(pairings, line))
  }
}

// Whether one demand is served before another, when there aren't enough vehicles for both.
pub spec fn outranks(demand: Int, other: Int, demands: [Demand]) -> Bool {
  demands.get(demand) is some(first)
    and demands.get(other) is some(second)
    and (Int(first.priority), demand) < (Int(second.priority), other)
}

// Whether this driver is left waiting because the reserve needs them, in a place that the rival
// couldn't have filled.
pub spec fn is_saved(
  driver: Int,
  rival: Int?,
  pairings: [Pairing],
  line: [Candidate],
  policy: Policy,
) -> Bool {
  pool = left_for_reserve(pairings, line)
  instead = if rival is some(at) and line.get(at) is some(other) {
    other.reservable()
  } else {
    Kind.standard
  }

  pool.get(driver) is some(vehicle) and policy.reserve_needs(vehicle, instead, pool)
}

// What each driver in line adds to the reserve, once the offers have gone out.
pub spec fn left_for_reserve(pairings: [Pairing], line: [Candidate]) -> [Kind] {
  range_list(0, line.size).map(at => {
    if pairings.any(pairing => pairing.driver == at) {
      Kind.standard
    } else {
      line[at].reservable()
    }
  })
}

// Whether this driver gets either an offer or a reason.
pub spec fn Plan.answers(self, driver: Int) -> Bool {
  @pairings.any(pairing => pairing.driver == driver) or @skips.any(skip => skip.driver == driver)
}

pub spec fn is_allowed(pairing: Pairing, line: [Candidate], rides: [Demand]) -> Bool {
  line.get(pairing.driver) is some(candidate)
    and rides.get(pairing.ride) is some(ride)
    and candidate.vehicle.can_serve(ride.needs)
    and not ride.refused_by.has(candidate.id)
    and (candidate.has_pass_for(ride) or not pairing.by_pass)
}

// Whether the skip names an offer to someone further back, and its reason fits that offer.
pub spec fn is_accurate(
  skip: Skip,
  pairings: [Pairing],
  line: [Candidate],
  rides: [Demand],
) -> Bool {
  pairings.has(skip.went_first)
    and skip.driver < skip.went_first.driver
    and line.get(skip.driver) is some(candidate)
    and rides.get(skip.went_first.ride) is some(ride)
    and skip.reason.fits(candidate, ride, skip.went_first.by_pass)
}

spec fn Reason.fits(self, skipped: Candidate, ride: Demand, by_pass: Bool) -> Bool {
  match self {
    :wrong_vehicle => not skipped.vehicle.can_serve(ride.needs)
    :refused => ride.refused_by.has(skipped.id)
    :reserved => skipped.suits(ride)
    :return_pass => skipped.suits(ride) and by_pass
  }
}

// Whether enough ordinary offers come before each one that's made by a pass. What the line is still
// owed at the end carries over, so the rate holds across batches too.
pub spec fn keeps_pass_rate(
  by_pass: [Bool],
  policy: Policy,
  owed_before: Int,
  owed_after: Int,
) -> Bool {
  gap = policy.ordinary_offers_per_pass
  owed_after >= owed_before - by_pass.size and every i in 0..by_pass.size {
    if by_pass[i] {
      i >= owed_before and owed_after >= gap - (by_pass.size - 1 - i) and every j in 0..i {
        if by_pass[j] { i - j > gap }
      }
    }
  }
}

// Whether the line is owed no more than the rate asks, so that a pass's turn does come.
pub spec fn owes_no_more(
  by_pass: [Bool],
  policy: Policy,
  owed_before: Int,
  owed_after: Int,
) -> Bool {
  owed_after <= max(owed_before - by_pass.size, 0) or any i in 0..by_pass.size {
    by_pass[i] and owed_after <= policy.ordinary_offers_per_pass - (by_pass.size - 1 - i)
  }
}

// Whether the rate would let the offer at this position be made by a pass.
pub spec fn allows_pass(at: Int, by_pass: [Bool], policy: Policy, owed_before: Int) -> Bool {
  at >= owed_before and every earlier in 0..by_pass.size {
    if earlier < at and by_pass[earlier] { at - earlier > policy.ordinary_offers_per_pass }
  }
}

// Whether each offer that the rate allows a pass goes to a holder, if any could have had it.
pub spec fn gives_passes_turns(
  pairings: [Pairing],
  line: [Candidate],
  rides: [Demand],
  policy: Policy,
  owed_before: Int,
) -> Bool {
  every at, pairing in pairings {
    if allows_pass(at, pairings.map(each => each.by_pass), policy, owed_before)
        and not has_pass(pairing.driver, pairing.ride, line, rides) {
      every holder in 0..line.size {
        if has_pass(holder, pairing.ride, line, rides) {
          is_excused(holder, pairing, pairings, line, rides, policy)
        }
      }
    }
  }
}

pub spec fn is_one_to_one(pairings: [Pairing]) -> Bool {
  every i in 0..pairings.size {
    every j in 0..i {
      pairings[i].driver != pairings[j].driver and pairings[i].ride != pairings[j].ride
    }
  }
}
