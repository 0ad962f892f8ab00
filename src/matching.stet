// Looks ahead through a batch, so that giving one ride the first driver in line can't strand
// another.
//
// Demands are promised a vehicle in order of importance. A promise isn't tied to one driver: it
// moves along a chain of stand-ins whenever that frees a driver for someone else (an augmenting
// path in a bipartite matching). Drivers and demands are named by their positions in the two lists.
part stand_ins, proofs/matching

import ./ids { DriverId }
import ./vehicles { Kind }

// A waiting driver, as one batch sees them.
pub data Candidate {
  id: DriverId,
  vehicle: Kind,
  may_be_held: Bool = true,
  pass_expires: Moment? = none,
}

// A demand is a ride, or a place in the reserve for a rider who hasn't asked yet.
pub type Priority = urgent | reserve | ordinary

pub data Demand {
  needs: Kind,
  priority: Priority,
  refused_by: Set<DriverId> = Set(),
  requested: Moment? = none,
}

// A pass doesn't count for a ride that was requested after it expired.
pub fn Candidate.has_pass_for(self, ride: Demand) -> Bool {
  @pass_expires is some(expires) and ride.requested is some(requested) and requested < expires
}

fn Candidate.can_meet(self, needs: Kind, priority: Priority) -> Bool {
  @vehicle.can_serve(needs) and (@may_be_held or priority is not :reserve)
}

// The vehicle that this driver could put in the reserve. A standard one is no use to it.
pub spec fn Candidate.reservable(self) -> Kind {
  if @may_be_held { @vehicle } else { :standard }
}

pub spec fn Candidate.suits(self, demand: Demand) -> Bool {
  @vehicle.can_serve(demand.needs)
    and (@may_be_held or demand.priority is not :reserve)
    and not demand.refused_by.has(@id)
}

// What one driver is doing in the batch. A promise may move to another driver, until it's taken.
pub type Slot = idle | promised(demand: Size) | taken(demand: Size)

pub spec fn Slot.demand(self) -> Size? {
  match self {
    :idle => none
    :promised(demand) | :taken(demand) => demand
  }
}

pub type Matching {
  pub readonly line: [Candidate],
  pub readonly demands: [Demand],
  pub readonly slots: List<Slot>,
  stand_ins: List<StandIn?>,  // For each promised driver, if there is one.
}

pub spec fn Matching.is_valid(self) -> Bool {
  @is_assignment(@slots) and @can_stand_in() and @misses_nobody()
}

pub spec fn Matching.suits(self, driver: Int, demand: Int) -> Bool {
  0 <= driver < @line.size and 0 <= demand < @demands.size and @line[driver].suits(@demands[demand])
}

// Whether each driver has at most one demand, which suits them and which nobody else has.
pub spec fn Matching.is_assignment(self, slots: [Slot]) -> Bool {
  slots.size == @line.size and every driver in 0..slots.size {
    if slots[driver].demand() is some(demand) {
      @suits(driver, demand)
        and every other in 0..slots.size { other == driver or slots[other].demand() != demand }
    }
  }
}

pub spec fn Matching.has_driver_for(self, demand: Int) -> Bool {
  any slot in @slots { slot.demand() == demand }
}

// Whether the batch could end with these slots: they keep every promise, and every driver who has
// been taken.
pub spec fn Matching.can_end_as(self, ending: [Slot]) -> Bool {
  @is_assignment(ending) and @slots.size == ending.size and every driver, slot in @slots {
    match slot {
      :idle => true
      :promised(demand) => any other in ending { other.demand() == demand }
      :taken(_) => ending[driver] == slot
    }
  }
}

// Whether this driver ends up with a demand that suits neither an idle driver nor the rival. The
// same goes for the promise of anyone who could take it over, which is far enough for two sorts of
// reserve.
pub spec fn Matching.is_tied_down(self, driver: Int, rival: Int?, ending: [Slot]) -> Bool {
  ending.get(driver)?.demand() is some(demand)
    and @has_no_spare(demand, rival, ending)
    and every other, slot in ending {
      if @suits(other, demand) and slot is :promised(next) { @has_no_spare(next, rival, ending) }
    }
}

pub spec fn Matching.has_no_spare(self, demand: Int, rival: Int?, ending: [Slot]) -> Bool {
  every other, slot in ending {
    if @suits(other, demand) { slot is not :idle and other != rival }
  }
}

pub fn Matching.new(line: [Candidate], demands: [Demand]) -> Matching {
  claim result.is_valid() and every slot in result.slots { slot is :idle }

  Matching {
    line,
    demands,
    slots: List.filled(line.size, :idle),
    stand_ins: List.filled(line.size, none),
  }
}

// Whether this driver is still there, and every promise could be kept without them.
pub fn Matching.can_spare(self, driver: Size) -> Bool {
  @slots[driver] is :idle or @stand_ins[driver] is not none
}

// Promises the demand a vehicle, unless that would break an earlier promise.
pub fn Matching.try_promise(edit self, demand: Size) {
  proved require @is_valid() and demand < @demands.size and not @has_driver_for(demand)
  claim @is_valid()
  claim every slot in @slots {
    slot is :idle or slot == :promised(demand) or (old @slots).has(slot)
  }

  claim every slot in old @slots { slot is :idle or @slots.has(slot) }

  claim every ending: List<Slot> {
    if @can_end_as(ending) { (old self).can_end_as(ending) }
  }

  // It's only turned down if no driver who suits it can be spared.
  claim @slots.has(:promised(demand))
    or (identical(self, old self) and every driver in 0..@slots.size {
      if @suits(driver, demand) { not @is_spare(driver) }
    })

  wanted = @demands[demand]
  for driver, candidate in @line {
    if @can_spare(driver)
        and candidate.can_meet(wanted.needs, wanted.priority)
        and not wanted.refused_by.has(candidate.id) {
      return @reassign(driver, :promised(demand))
    }
  }
}

// Withdraws the demand's promise, so that its driver can be chosen from all who can be spared.
// Returns false if it had no promise.
pub fn Matching.release(edit self, demand: Size) -> Bool {
  proved require @is_valid()
  claim @is_valid() and result == (old @slots).has(:promised(demand))
  claim @slots == (old @slots).map(slot => if slot == :promised(demand) { :idle } else { slot })

  driver = @slots.find(:promised(demand)) else return false
  @slots[driver] = :idle
  @find_stand_ins()
  true
}

// Gives a spare driver a demand for good, which takes them out of the batch.
pub fn Matching.assign(edit self, driver: Size, demand: Size) {
  require @can_spare(driver)
  proved require @is_valid() and @suits(driver, demand) and not @has_driver_for(demand)
  claim @is_valid() and @slots[driver] == :taken(demand) and @takes_only(driver, old @slots)
  claim every other: Size {
    @slots.has(:promised(other)) == (old @slots).has(:promised(other))
  }

  @reassign(driver, :taken(demand))
}

// Whether no other driver has been taken or put back.
pub spec fn Matching.takes_only(self, driver: Int, before: [Slot]) -> Bool {
  before.size == @slots.size and every at in 0..@slots.size {
    if at != driver and (before[at] is :taken(_) or @slots[at] is :taken(_)) {
      @slots[at] == before[at]
    }
  }
}

// Gives a spare driver a new role, and hands any promise of theirs down the chain of stand-ins.
fn Matching.reassign(edit self, driver: Size, role: Slot) {
  proved require @is_valid() and @is_spare(driver)
  proved require role.demand() is some(demand)
    and @suits(driver, demand)
    and not @has_driver_for(demand)
  claim @is_valid() and @slots[driver] == role

  // No promise is lost or made up along the way, and nobody who has been taken moves.
  claim every slot: Slot {
    slot is :idle or @slots.has(slot) == (slot == role or (old @slots).has(slot))
  }

  claim every at in 0..@slots.size {
    if (old @slots)[at] is :taken(_) { @slots[at] == (old @slots)[at] }
  }

  spec before = self
  var at = driver
  var displaced = replace(edit @slots[at], role)
  while displaced is not :idle {
    decreases before.hops(at)
    invariant @is_assignment(@slots) and @slots[driver] == role
    invariant before.is_spare(at) and displaced == before.slots[at]
    invariant before.hops(at) <= before.hops(driver)
    invariant every other, was in before.slots {
      if before.hops(other) < before.hops(at) or was is :taken(_) { @slots[other] == was }
    }

    invariant displaced is :idle or every slot in @slots { slot.demand() != displaced.demand() }
    invariant every slot: Slot {
      slot is :idle
        or (slot == displaced or @slots.has(slot)) == (slot == role or before.slots.has(slot))
    }

    stand_in = @stand_ins[at] else panic("a spare driver is idle or has a stand-in")
    at = stand_in.driver
    displaced = replace(edit @slots[at], displaced)
  }

  @find_stand_ins()
}
