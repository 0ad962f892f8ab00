// Decides who gets each ride of one batch. Drivers and rides are named by their list positions.
part plan_rules, proofs/batch

import ./matching { Candidate, Demand, Matching, Priority, Slot, stays_needed }
import ./policy { Policy }
import ./vehicles { Kind }

pub data Pairing { ride: Size, driver: Size, by_pass: Bool }

// Why someone further back in the line went first, in words for the driver who was skipped.
pub table Reason | message: Str {
  wrong_vehicle  | "The rider needed a different kind of vehicle."
  refused        | "You had already refused this ride."
  reserved       | "Your vehicle is being saved for a rider who needs a large or accessible one."
  return_pass    | "A driver who came back from a short trip used a return pass."
}

pub data Skip { driver: Size, reason: Reason, went_first: Pairing }
pub data Plan { pairings: List<Pairing>, skips: List<Skip>, owed_to_line: Size }

// The line runs from front to back, and the rides are in the order that they're served. No pass
// counts until `owed_to_line` more ordinary offers have been made.
pub fn plan(line: [Candidate], rides: [Demand], policy: Policy, owed_to_line: Size) -> Plan {
  proved require every ride in rides { ride.priority is not :reserve }
  claim never panics
  claim terminates
  claim every pairing in result.pairings { is_allowed(pairing, line, rides) }
  claim is_one_to_one(result.pairings)

  // Who drives.
  claim every pairing in result.pairings {
    every other in 0..line.size {
      if has_precedence(other, pairing, line, rides) {
        is_excused(other, pairing, result.pairings, line, rides, policy)
      }
    }
  }

  // Passes get their turns, and no more than that.
  spec by_pass = result.pairings.map(pairing => pairing.by_pass)
  claim keeps_pass_rate(by_pass, policy, owed_to_line, result.owed_to_line)
  claim owes_no_more(by_pass, policy, owed_to_line, result.owed_to_line)
  claim gives_passes_turns(result.pairings, line, rides, policy, owed_to_line)

  // Who is served.
  claim every pairing in result.pairings {
    spares_reserve(pairing, result.pairings, line, rides, policy)
  }

  claim every ride in 0..rides.size {
    is_served_in_turn(ride, result.pairings, line, rides, policy)
  }

  // Who is told what.
  claim every pairing in result.pairings {
    every ahead in 0..pairing.driver { result.answers(ahead) }
  }

  claim every skip in result.skips {
    is_accurate(skip, result.pairings, line, rides)
      and every pairing in result.pairings { pairing.driver != skip.driver }
  }

  claim every skip in result.skips {
    if skip.reason is :reserved {
      is_saved(skip.driver, skip.went_first.driver, result.pairings, line, policy)
    }
  }

  accessible = reserve(line, :accessible, policy.accessible_reserve)
  spec split = rides.size + accessible.size
  demands = rides + accessible + reserve(line, :large, policy.large_reserve)
  prove is_laid_out(demands, rides, split, policy)
  var matching = promise_by_priority(line, demands)
  spec promises = matching

  var pairings = List<Pairing>(), skips = List.filled(line.size, List<Skip>()), owed = owed_to_line
  for ride in 0..rides.size {
    invariant matching.is_valid() and mirrors(pairings, matching.slots)
    invariant every pairing in pairings { is_allowed(pairing, line, rides) and pairing.ride < ride }
    invariant every slot in matching.slots {
      if slot is :promised(demand) { demand >= ride }
    }

    invariant every ending: List<Slot> {
      if matching.can_end_as(ending) { promises.can_end_as(ending) }
    }

    invariant every pairing in pairings {
      every ahead in 0..pairing.driver {
        matching.slots[ahead] is :taken(_) or is_noted(skips, ahead)
      }
    }

    invariant every own in skips {
      every skip in own { is_accurate(skip, pairings, line, rides) }
    }

    invariant every own in skips {
      every skip in own {
        if skip.reason is :reserved { must_tie_down(skip.driver, skip.went_first.driver, matching) }
      }
    }

    invariant every pairing in pairings {
      every other in 0..line.size {
        if has_precedence(other, pairing, line, rides) { is_out_of_reach(other, pairing, matching) }
      }
    }

    invariant every at, pairing in pairings {
      if allows_pass(at, pairings.map(each => each.by_pass), policy, owed_to_line) {
        misses_no_holder(pairing, matching)
      }
    }

    invariant owes_no_more(pairings.map(pairing => pairing.by_pass), policy, owed_to_line, owed)
    invariant keeps_pass_rate(pairings.map(pairing => pairing.by_pass), policy, owed_to_line, owed)

    // The count of what's owed is 0 whenever the rate allows a pass.
    spec marks = pairings.map(each => each.by_pass)
    prove owed == 0 or not allows_pass(marks.size, marks, policy, owed_to_line)
    (pairing, standings) = fill(edit matching, ride, is_pass_turn: owed == 0) else continue

    // No holder is missed on a pass's turn, by this offer or an earlier one.
    prove owed > 0 or misses_no_holder(pairing, matching)
    prove every at, earlier in pairings {
      if allows_pass(at, marks, policy, owed_to_line) { misses_no_holder(earlier, matching) }
    }

    owed = if pairing.by_pass { policy.ordinary_offers_per_pass } else { max(owed - 1, 0) }

    // Each earlier offer's turn is unchanged by this one.
    prove every at in 0..=marks.size {
      allows_pass(at, marks + [pairing.by_pass], policy, owed_to_line)
        == allows_pass(at, marks, policy, owed_to_line)
    }

    pairings.push(pairing)
    note_skips(edit skips, standings, pairing)
  }

  proof explain_open_rides(promises, matching.slots, pairings, rides, split, policy)
  proof explain_order(matching, pairings, rides, split, policy)
  proof explain_spared(promises, matching.slots, pairings, rides, split, policy)
  proof explain_reserve(matching, pairings, rides, split, policy)

  Plan { pairings, skips: left_behind(skips, matching.slots), owed_to_line: owed }
}

// A batch's offers go out together, so nobody went before a driver who got one.
fn left_behind(skips: [List<Skip>], slots: [Slot]) -> List<Skip> {
  proved require every own in skips {
    every skip in own { skip.driver < slots.size }
  }

  claim every skip in result {
    slots[skip.driver] is not :taken(_) and any own in skips { own.has(skip) }
  }

  claim every driver, slot in slots {
    if is_noted(skips, driver) and slot is not :taken(_) {
      result.any(skip => skip.driver == driver)
    }
  }

  skips.flat_map(own => own.filter(skip => slots[skip.driver] is not :taken(_)))
}

// Gives the ride a driver, if it was promised one. Also returns where each driver stood.
fn fill(edit matching: Matching, ride: Size, is_pass_turn: Bool) -> (Pairing, List<Standing>)? {
  proved require matching.is_valid() and ride < matching.demands.size
  proved require matching.demands[ride].priority is not :reserve
  spec before = (old matching).slots

  claim matching.is_valid() and (result is not none) == before.has(:promised(ride))
  claim every slot in matching.slots {
    if slot is :promised(other) { other != ride and before.has(slot) }
  }

  claim every ending: List<Slot> {
    if matching.can_end_as(ending) { (old matching).can_end_as(ending) }
  }

  claim if result is some((pairing, standings)) {
    pairing.ride == ride
      and is_allowed(pairing, matching.line, matching.demands)
      and (is_pass_turn or not pairing.by_pass)
      and before[pairing.driver] is not :taken(_)
      and matching.slots[pairing.driver] == :taken(ride)
      and matching.takes_only(pairing.driver, before)
      and standings.size == before.size
      and every ahead in 0..pairing.driver {
        match standings[ahead].reason() {
          some(reason) => reason.fits(matching.line[ahead], matching.demands[ride], pairing.by_pass)
          none => before[ahead] is :taken(_)
        }
      }
  } else {
    matching.slots == before
  }

  // Whoever is passed over for want of a stand-in will end up with other work.
  claim if result is some((pairing, standings)) {
    every at, standing in standings {
      if standing is :barred(:reserved) { must_tie_down(at, pairing.driver, matching) }
    }
  }

  claim if result is some((pairing, _)) {
    every other in 0..before.size {
      if matching.suits(other, ride)
          and (has_precedence(other, pairing, matching.line, matching.demands)
            or (is_pass_turn
              and matching.line[other].has_pass_for(matching.demands[ride])
              and not matching.line[pairing.driver].has_pass_for(matching.demands[ride]))) {
        before[other] is :taken(_) or must_tie_down(other, pairing.driver, matching)
      }
    }
  }

  if not matching.release(ride) { return none }
  standings = List.filled_by(matching.line.size, driver => {
    has_offer = matching.slots[driver] is :taken(_)
    standing(matching.line[driver], matching.demands[ride], has_offer, matching.can_spare(driver))
  })

  prove every at, slot in before {
    if slot == :promised(ride) { standings[at] is :eligible }
  }

  (driver, by_pass) = choose(matching.line, matching.demands[ride], standings, is_pass_turn)
  proof ties_down_the_rest(driver, matching)
  matching.assign(driver, ride)
  (Pairing { ride, driver, by_pass }, standings)
}

// A reserve can't hold more vehicles than there are, however many the policy asks for.
fn reserve(line: [Candidate], needs: Kind, wanted: Size) -> List<Demand> {
  available = line.count(candidate => candidate.vehicle.can_serve(needs))
  List.filled(min(wanted, available), Demand { needs, priority: :reserve })
}

fn promise_by_priority(line: [Candidate], demands: [Demand]) -> Matching {
  claim result.is_valid() and every slot in result.slots { slot is not :taken(_) }
  claim identical(result.line, line) and identical(result.demands, demands)
  claim every demand in 0..demands.size { is_settled(demand, result) }

  var matching = Matching(line, demands)
  for rank, priority in Priority.all {
    invariant matching.is_valid() and has_tried((rank, 0), matching)

    for at, demand in demands {
      invariant matching.is_valid() and has_tried((rank, at), matching)

      if demand.priority != priority { continue }
      spec before = matching
      matching.try_promise(at)
      proof settles_next(at, before, matching)
    }
  }

  matching
}

// Whether a driver may have one ride.
type Standing = eligible | has_offer | barred(Reason)

// What to tell this driver if someone behind them gets the ride.
table Standing.reason(self) -> Reason? {
  :eligible       => :return_pass
  :has_offer      => none
  :barred(reason) => reason
}

fn standing(candidate: Candidate, ride: Demand, has_offer: Bool, is_spare: Bool) -> Standing {
  if has_offer { return :has_offer }
  if not candidate.vehicle.can_serve(ride.needs) { return :barred(:wrong_vehicle) }
  if ride.refused_by.has(candidate.id) { return :barred(:refused) }

  // A driver may instead be needed for a later ride of this batch. But then they get an offer, and
  // are never given this reason.
  if is_spare { :eligible } else { :barred(:reserved) }
}

// Returns the first eligible driver, or on a pass's turn the first who holds one, and whether that
// put them ahead of anyone.
fn choose(
  line: [Candidate],
  ride: Demand,
  standings: [Standing],
  is_pass_turn: Bool,
) -> (Size, Bool) {
  proved require standings.has(:eligible) and standings.size == line.size
  claim standings[result.0] is :eligible and (not result.1 or line[result.0].has_pass_for(ride))
  claim result.1 == standings[..result.0].has(:eligible)
  claim is_pass_turn or not result.1
  claim if is_pass_turn and not line[result.0].has_pass_for(ride) {
    every at, candidate in line {
      standings[at] is not :eligible or not candidate.has_pass_for(ride)
    }
  }

  claim every ahead in 0..result.0 {
    if standings[ahead] is :eligible { not line[ahead].has_pass_for(ride) }
  }

  first = standings.find(:eligible) else panic("a promised ride has a driver")
  if is_pass_turn {
    for driver in first..line.size {
      if standings[driver] is :eligible and line[driver].has_pass_for(ride) {
        return (driver, driver != first)
      }
    }
  }

  (first, false)
}

spec fn is_noted(skips: [List<Skip>], driver: Int) -> Bool {
  skips.get(driver) is some(own) and own.first()?.driver == driver
}

// Records why each driver ahead of the chosen one was passed over. A driver hears each reason once
// in a batch, about the first ride that it applied to.
fn note_skips(edit skips: [List<Skip>], standings: [Standing], went_first: Pairing) {
  proved require went_first.driver < skips.size == standings.size
  proved require every at in 0..skips.size { skips[at].is_empty() or is_noted(skips, at) }
  claim every at in 0..skips.size { skips[at].is_empty() or is_noted(skips, at) }
  claim every at in 0..skips.size {
    if is_noted(old skips, at) { is_noted(skips, at) }
  }

  claim every ahead in 0..went_first.driver {
    standings[ahead] is :has_offer or is_noted(skips, ahead)
  }

  claim every at in 0..skips.size {
    every skip in skips[at] {
      (old skips)[at].has(skip)
        or (at < went_first.driver
          and skip.driver == at
          and skip.went_first == went_first
          and standings[at].reason() == skip.reason)
    }
  }

  for driver, standing in standings[..went_first.driver] {
    reason = standing.reason() else continue
    if not skips[driver].any(skip => skip.reason == reason) {
      skips[driver].push(Skip { driver, reason, went_first })
    }
  }
}
