// The reasoning behind a plan's claims. Each decision is justified for every way that the batch
// could still end, and so for the way that it does.
part of batch

// Whether the demand has a promise, or else all who suit it are needed for more important ones.
spec fn is_settled(demand: Size, matching: Matching) -> Bool {
  matching.slots.has(:promised(demand)) or every ending: List<Slot> {
    if matching.can_end_as(ending) { is_crowded_out(demand, matching, ending) }
  }
}

spec fn is_crowded_out(demand: Int, matching: Matching, ending: [Slot]) -> Bool {
  every driver, slot in ending {
    if matching.suits(driver, demand) {
      matching.is_tied_down(driver, none, ending)
        and slot.demand() is some(own)
        and outranks(own, demand, matching.demands)
        and every other, theirs in ending {
          if matching.suits(other, own) and theirs is :promised(next) {
            outranks(next, demand, matching.demands)
          }
        }
    }
  }
}

// Whether the demands before this (priority, position) are settled, and no others have a promise.
spec fn has_tried(next: (Int, Int), matching: Matching) -> Bool {
  (every slot in matching.slots {
    slot is :idle
      or (slot is :promised(at)
        and matching.demands.get(at) is some(demand)
        and (Int(demand.priority), at) < next)
  })
    and every at, demand in matching.demands {
      if (Int(demand.priority), at) < next { is_settled(at, matching) }
    }
}

proof fn settles_next(demand: Size, before: Matching, after: Matching) {
  require before.is_valid(), demand < before.demands.size
  require has_tried((Int(before.demands[demand].priority), demand), before)
  require after.slots.has(:promised(demand))
    or (identical(after, before) and every driver in 0..before.slots.size {
      if before.suits(driver, demand) { not before.is_spare(driver) }
    })

  claim is_settled(demand, after)

  if after.slots.has(:promised(demand)) { return }
  prove every ending: List<Slot> {
    if before.can_end_as(ending) { is_crowded_out(demand, before, ending) }
  } by {
    prove every driver in 0..ending.size {
      if before.suits(driver, demand) {
        before.is_tied_down(driver, none, ending)
          and ending[driver].demand() is some(own)
          and before.slots.has(:promised(own))
          and every other, slot in ending {
            if before.suits(other, own) and slot is :promised(_) { before.slots.has(slot) }
          }
      }
    } by {
      stays_needed(before, driver, none, ending)
    }
  }
}

spec fn must_tie_down(driver: Int, rival: Int, matching: Matching) -> Bool {
  every ending: List<Slot> {
    if matching.can_end_as(ending) { matching.is_tied_down(driver, rival, ending) }
  }
}

spec fn is_out_of_reach(driver: Int, pairing: Pairing, matching: Matching) -> Bool {
  not matching.suits(driver, pairing.ride)
    or (matching.slots.get(driver) is some(:taken(own)) and own < pairing.ride)
    or must_tie_down(driver, pairing.driver, matching)
}

spec fn misses_no_holder(pairing: Pairing, matching: Matching) -> Bool {
  (line, demands) = (matching.line, matching.demands)
  has_pass(pairing.driver, pairing.ride, line, demands) or every holder in 0..line.size {
    if has_pass(holder, pairing.ride, line, demands) { is_out_of_reach(holder, pairing, matching) }
  }
}

// Whoever can't be spared now is needed for something that this spare driver couldn't do.
proof fn ties_down_the_rest(spare: Size, matching: Matching) {
  require matching.is_valid(), matching.is_spare(spare)
  claim every driver, slot in matching.slots {
    slot is :taken(_) or matching.is_spare(driver) or must_tie_down(driver, spare, matching)
  }

  prove every driver, slot in matching.slots {
    if slot is :promised(_) and not matching.is_spare(driver) {
      must_tie_down(driver, spare, matching)
    }
  } by {
    prove every ending: List<Slot> {
      if matching.can_end_as(ending) { matching.is_tied_down(driver, spare, ending) }
    } by {
      stays_needed(matching, driver, spare, ending)
    }
  }
}

// Whether the demands are the rides, then at most the accessible reserve, then at most the large.
spec fn is_laid_out(demands: [Demand], rides: [Demand], split: Int, policy: Policy) -> Bool {
  rides.size <= split <= demands.size
    and split - rides.size <= policy.accessible_reserve
    and demands.size - split <= policy.large_reserve
    and every at, demand in demands {
      if at < rides.size {
        identical(demand, rides[at]) and demand.priority is not :reserve
      } else {
        demand.priority is :reserve
          and demand.refused_by.is_empty()
          and demand.needs == if at < split { Kind.accessible } else { Kind.large }
      }
    }
}

// Whether the pairings are just the slots that are taken.
spec fn mirrors(pairings: [Pairing], slots: [Slot]) -> Bool {
  (every pairing in pairings { slots.get(pairing.driver) == :taken(pairing.ride) })
    and every driver, slot in slots {
      if slot is :taken(_) {
        any pairing in pairings { pairing.driver == driver }
      }
    }
}

// Whether the batch is over: the rides are the slots that are taken, and the rest is the reserve.
spec fn is_over(ending: [Slot], pairings: [Pairing], rides: [Demand]) -> Bool {
  mirrors(pairings, ending) and every slot in ending {
    if slot.demand() is some(demand) { (slot is :taken(_)) == (demand < rides.size) }
  }
}

proof fn explain_open_rides(
  promises: Matching,
  ending: List<Slot>,
  pairings: [Pairing],
  rides: [Demand],
  split: Int,
  policy: Policy,
) {
  require promises.can_end_as(ending), is_over(ending, pairings, rides)
  require is_laid_out(promises.demands, rides, split, policy)
  require every demand in 0..promises.demands.size { is_settled(demand, promises) }
  claim every ride in 0..rides.size {
    is_served_in_turn(ride, pairings, promises.line, rides, policy)
  }

  prove every driver, slot in ending {
    if slot is :promised(_) and promises.is_tied_down(driver, none, ending) {
      is_saved(driver, none, pairings, promises.line, policy)
    }
  } by {
    count_reserve(driver, none, promises, ending, pairings, rides, split, policy)
  }
}

proof fn explain_reserve(
  matching: Matching,
  pairings: [Pairing],
  rides: [Demand],
  split: Int,
  policy: Policy,
) {
  require matching.is_valid(), is_over(matching.slots, pairings, rides)
  require is_laid_out(matching.demands, rides, split, policy)
  claim every driver, slot in matching.slots {
    every rival in 0..matching.slots.size {
      if must_tie_down(driver, rival, matching) {
        if slot is :taken(ride) {
          not matching.suits(rival, ride)
        } else {
          is_saved(driver, rival, pairings, matching.line, policy)
        }
      }
    }
  }

  prove every driver, slot in matching.slots {
    every rival in 0..matching.slots.size {
      if slot is not :taken(_) and matching.is_tied_down(driver, rival, matching.slots) {
        is_saved(driver, rival, pairings, matching.line, policy)
      }
    }
  } by {
    count_reserve(driver, rival, matching, matching.slots, pairings, rides, split, policy)
  }
}

proof fn explain_order(
  matching: Matching,
  pairings: [Pairing],
  rides: [Demand],
  split: Int,
  policy: Policy,
) {
  require matching.is_valid(), is_over(matching.slots, pairings, rides)
  require is_laid_out(matching.demands, rides, split, policy)
  claim every pairing in pairings {
    every driver in 0..matching.line.size {
      if is_out_of_reach(driver, pairing, matching) {
        is_excused(driver, pairing, pairings, matching.line, rides, policy)
      }
    }
  }

  explain_reserve(matching, pairings, rides, split, policy)
}

proof fn explain_spared(
  promises: Matching,
  ending: List<Slot>,
  pairings: [Pairing],
  rides: [Demand],
  split: Int,
  policy: Policy,
) {
  spec line = promises.line

  require promises.can_end_as(ending), is_over(ending, pairings, rides)
  require is_laid_out(promises.demands, rides, split, policy)
  require split - rides.size
    == min(policy.accessible_reserve, line.count(each => each.vehicle.can_serve(:accessible)))
  require promises.demands.size - split
    == min(policy.large_reserve, line.count(each => each.vehicle.can_serve(:large)))
  require every demand in 0..promises.demands.size { is_settled(demand, promises) }

  claim every pairing in pairings { spares_reserve(pairing, pairings, line, rides, policy) }

  pool = left_for_reserve(pairings, line)
  prove pool.size == ending.size and every at, kind in pool {
    kind == if ending[at] is :taken(_) { Kind.standard } else { line[at].reservable() }
  }

  prove every pairing in pairings { spares_reserve(pairing, pairings, line, rides, policy) } by {
    if rides[pairing.ride].priority is :ordinary {
      prove every demand in rides.size..promises.demands.size {
        if promises.suits(pairing.driver, demand) {
          any slot in ending { slot == :promised(demand) }
        }
      } by {
        prove is_settled(demand, promises)
        prove not is_crowded_out(demand, promises, ending)
      }

      if line[pairing.driver].reservable().is_accessible {
        count_places(pool, kind => kind.is_accessible, ending, rides.size, split)
        count_fewer(
          pool,
          kind => kind.is_accessible,
          line,
          each => each.vehicle.can_serve(:accessible),
          pairing.driver,
        )
      }

      if line[pairing.driver].reservable().is_large {
        count_places(pool, kind => kind.is_large, ending, split, promises.demands.size)
        count_fewer(
          pool,
          kind => kind.is_large,
          line,
          each => each.vehicle.can_serve(:large),
          pairing.driver,
        )
      }
    }
  }
}

// If each demand in a range is promised a vehicle of some sort, there are at least that many.
proof fn count_places(
  pool: [Kind],
  is_counted: fn(Kind) -> Bool,
  ending: [Slot],
  from: Int,
  to: Int,
) {
  require pool.size == ending.size, from <= to
  require every demand in from..to {
    any at, slot in ending { slot.demand() == demand and is_counted(pool[at]) }
  }

  claim pool.count(is_counted) >= to - from

  holders = range_list(0, pool.size).filter(at => is_counted(pool[at]))
  held = holders.map(at => ending.get(at)?.demand() else -1)
  prove every at, slot in ending {
    if is_counted(pool[at]) { holders.has(at) and held.has(slot.demand() else -1) }
  }

  prove every demand in from..to { held.has(demand) } by {
    if range_list(0, pool.size)
          .first_where(at => ending[at].demand() == demand and is_counted(pool[at]))
        is some(at) {
      prove held.has(ending[at].demand() else -1)
    }
  }

  pigeonhole(range_list(from, to), demand => demand, held)
  prove holders.size == pool.count(is_counted)
}

// The pool counts fewer of a sort than the line, if one of that sort has been taken.
proof fn count_fewer(
  pool: [Kind],
  in_pool: fn(Kind) -> Bool,
  line: [Candidate],
  in_line: fn(Candidate) -> Bool,
  taken: Int,
) {
  require pool.size == line.size, 0 <= taken < line.size
  require every at, kind in pool { not in_pool(kind) or in_line(line[at]) }
  require in_line(line[taken]), not in_pool(pool[taken])
  claim pool.count(in_pool) < line.count(in_line)
}

// A driver who is tied down to the reserve is one that it needs.
proof fn count_reserve(
  driver: Int,
  rival: Int?,
  promises: Matching,
  ending: [Slot],
  pairings: [Pairing],
  rides: [Demand],
  split: Int,
  policy: Policy,
) {
  require promises.is_assignment(ending), is_over(ending, pairings, rides)
  require is_laid_out(promises.demands, rides, split, policy)
  require ending.get(driver) is some(:promised(_)), promises.is_tied_down(driver, rival, ending)
  claim is_saved(driver, rival, pairings, promises.line, policy)

  pool = left_for_reserve(pairings, promises.line)
  end = promises.demands.size
  prove pool.size == ending.size and every at, kind in pool {
    kind == if ending[at] is :taken(_) { Kind.standard } else { promises.line[at].reservable() }
  }

  count_holders(pool, kind => kind.is_accessible, promises, ending, rides.size, split)
  count_holders(pool, kind => kind is :accessible, promises, ending, rides.size, split)
  count_holders(pool, kind => kind.is_large, promises, ending, split, end)
  count_holders(pool, kind => kind is :large, promises, ending, split, end)
  count_holders(pool, kind => kind is not :standard, promises, ending, rides.size, end)
}

// If all the vehicles of some sort hold demands in a range, they number no more than it does.
proof fn count_holders(
  pool: [Kind],
  is_counted: fn(Kind) -> Bool,
  promises: Matching,
  ending: [Slot],
  from: Int,
  to: Int,
) {
  require promises.is_assignment(ending), pool.size == ending.size, from <= to
  claim pool.count(is_counted) <= to - from or any at, kind in pool {
    is_counted(kind) and not (ending[at].demand() is some(demand) and from <= demand < to)
  }

  holders = range_list(0, pool.size).filter(at => is_counted(pool[at]))
  if holders.all(at => ending[at].demand() is some(demand) and from <= demand < to) {
    pigeonhole_in_range(holders, at => ending.get(at)?.demand() else -1, from, to)
  }
}
