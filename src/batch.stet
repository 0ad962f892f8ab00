// Decides who gets each ride of one batch. Drivers and rides are named by their list positions.
import ./matching { Candidate, Demand, Matching, Priority }
import ./policy { Policy }
import ./vehicles { Kind }

pub data Pairing { ride: Size, driver: Size }
pub data Plan { pairings: List<Pairing> }

// The line runs from front to back, and the rides are in the order that they're served.
pub fn plan(line: [Candidate], rides: [Demand], policy: Policy) -> Plan {
  claim every pairing in result.pairings { is_allowed(pairing, line, rides) }
  claim is_one_to_one(result.pairings)

  demands = rides
    + reserve(line, :accessible, policy.accessible_reserve)
    + reserve(line, :large, policy.large_reserve)
  var matching = promise_by_priority(line, demands)

  var pairings = List<Pairing>(), has_offer = List.filled(line.size, false)
  for ride, demand in rides {
    invariant every pairing in pairings {
      is_allowed(pairing, line, rides) and pairing.ride < ride and has_offer[pairing.driver]
    }

    invariant is_one_to_one(pairings)

    if not matching.release(ride) { continue }
    standings = List.filled_by(line.size, driver => {
      standing(line[driver], demand, has_offer[driver], matching.can_spare(driver))
    })

    driver = standings.find(:eligible) else panic("a promised ride has a driver")
    matching.remove_driver(driver)
    has_offer[driver] = true
    pairings.push(Pairing { ride, driver })
  }

  Plan { pairings }
}

// A reserve can't hold more vehicles than there are, however many the policy asks for.
fn reserve(line: [Candidate], needs: Kind, wanted: Size) -> List<Demand> {
  available = line.count(candidate => candidate.vehicle.can_serve(needs))
  List.filled(min(wanted, available), Demand { needs, priority: :reserve })
}

fn promise_by_priority(line: [Candidate], demands: [Demand]) -> Matching {
  var matching = Matching(line, demands)
  for priority in Priority.all {
    for at, demand in demands {
      if demand.priority == priority { matching.try_promise(at) }
    }
  }

  matching
}

pub spec fn is_allowed(pairing: Pairing, line: [Candidate], rides: [Demand]) -> Bool {
  line.get(pairing.driver) is some(candidate)
    and rides.get(pairing.ride) is some(ride)
    and candidate.vehicle.can_serve(ride.needs)
    and not ride.refused_by.has(candidate.id)
}

pub spec fn is_one_to_one(pairings: [Pairing]) -> Bool {
  every i in 0..pairings.size {
    every j in 0..i {
      pairings[i].driver != pairings[j].driver and pairings[i].ride != pairings[j].ride
    }
  }
}

// Whether a driver may have one ride.
type Standing = eligible | has_offer | wrong_vehicle | refused | saved

fn standing(candidate: Candidate, ride: Demand, has_offer: Bool, is_spare: Bool) -> Standing {
  if has_offer { return :has_offer }
  if not candidate.vehicle.can_serve(ride.needs) { return :wrong_vehicle }
  if ride.refused_by.has(candidate.id) { return :refused }
  if is_spare { :eligible } else { :saved }
}
