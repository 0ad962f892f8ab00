// Why a driver who can't be spared stays needed, however the rest of the batch goes.
part of matching

// The promises that have no stand-in suit nobody but the drivers who hold them, and those who are
// already taken. There are as many of those promises as drivers, so keeping them takes every one.
pub proof fn stays_needed(matching: Matching, driver: Int, rival: Int?, ending: [Slot]) {
  require matching.is_valid(), matching.can_end_as(ending)
  require matching.slots.get(driver) is some(:promised(_)), not matching.is_spare(driver)
  require if rival is some(other) { matching.is_spare(other) }
  claim matching.is_tied_down(driver, rival, ending)
  claim ending[driver].demand() is some(demand) and matching.slots.has(:promised(demand))
  claim every other, slot in ending {
    if ending[driver].demand() is some(demand)
        and matching.suits(other, demand)
        and slot is :promised(_) {
      matching.slots.has(slot)
    }
  }

  only_trade_promises(matching, ending)
}

proof fn only_trade_promises(matching: Matching, ending: [Slot]) {
  require matching.is_valid(), matching.can_end_as(ending)
  claim every driver in 0..ending.size {
    if matching.uncovered_promise(driver) is not none {
      any other in 0..ending.size {
        matching.uncovered_promise(other) is some(demand) and ending[driver].demand() == demand
      }
    }
  }

  needed =
    range_list(0, ending.size).filter(driver => matching.uncovered_promise(driver) is not none)
  prove every driver in 0..ending.size {
    needed.has(driver) == (matching.uncovered_promise(driver) is not none)
  }

  prove every driver in needed {
    0 <= heir(matching, driver, ending) < ending.size
      and ending[heir(matching, driver, ending)].demand() == matching.uncovered_promise(driver)
  }

  prove every i in 0..needed.size {
    every j in 0..i { needed[j] < needed[i] }
  }

  pigeonhole(needed, driver => heir(matching, driver, ending), needed)
}

// Who ends up with the demand that this driver holds.
spec fn heir(matching: Matching, driver: Int, ending: [Slot]) -> Int {
  ending.find_where(slot => slot.demand() == matching.uncovered_promise(driver)) else -1
}
