// Looks ahead through a batch, so that giving one ride the first driver in line can't strand
// another.
//
// Demands are promised a vehicle in order of importance. A promise isn't tied to one driver: it
// moves along a chain of stand-ins whenever that frees a driver for someone else (an augmenting
// path in a bipartite matching). Drivers and demands are named by their positions in the two lists.
import ./ids { DriverId }
import ./vehicles { Kind }

// A waiting driver, as one batch sees them.
pub data Candidate { id: DriverId, vehicle: Kind, may_be_held: Bool = true, has_pass: Bool = false }

// A demand is a ride, or a place in the reserve for a rider who hasn't asked yet.
pub type Priority = urgent | reserve | ordinary
pub data Demand { needs: Kind, priority: Priority, refused_by: Set<DriverId> = Set() }

fn Candidate.can_meet(self, needs: Kind, priority: Priority) -> Bool {
  @vehicle.can_serve(needs) and (@may_be_held or priority is not :reserve)
}

type Slot = idle | promised(demand: Size) | taken

pub type Matching {
  line: [Candidate],
  demands: [Demand],
  slots: List<Slot>,
  // For each promised driver, the spare driver who could take the promise over, if there is one.
  // Following these always ends at an idle driver.
  stand_ins: List<Size?>,
}

pub fn Matching.new(line: [Candidate], demands: [Demand]) -> Matching {
  Matching {
    line,
    demands,
    slots: List.filled(line.size, :idle),
    stand_ins: List.filled(line.size, none),
  }
}

// Whether this driver is still there, and every promise could be kept without them.
pub fn Matching.can_spare(self, driver: Size) -> Bool {
  @slots[driver] is :idle or @stand_ins[driver] is not none
}

// Promises the demand a vehicle, unless that would break an earlier promise.
pub fn Matching.try_promise(edit self, demand: Size) {
  wanted = @demands[demand]
  for driver, candidate in @line {
    if @can_spare(driver)
        and candidate.can_meet(wanted.needs, wanted.priority)
        and not wanted.refused_by.has(candidate.id) {
      return @reassign(driver, :promised(demand))
    }
  }
}

// Withdraws the demand's promise, so that its driver can be chosen from all who can be spared.
// Returns false if it had no promise.
pub fn Matching.release(edit self, demand: Size) -> Bool {
  driver = @slots.find(:promised(demand)) else return false
  @slots[driver] = :idle
  @find_stand_ins()
  true
}

// Takes a driver out of the batch.
pub fn Matching.remove_driver(edit self, driver: Size) {
  require @can_spare(driver)

  @reassign(driver, :taken)
}

// Gives a spare driver a new role, and hands any promise of theirs down the chain of stand-ins.
fn Matching.reassign(edit self, driver: Size, role: Slot) {
  var at = driver
  var displaced = replace(edit @slots[at], role)
  while displaced is not :idle {
    at = @stand_ins[at] else panic("a spare driver is idle or has a stand-in")
    displaced = replace(edit @slots[at], displaced)
  }

  @find_stand_ins()
}

// Searches outward from the idle drivers. The promises are grouped by what they need, so that a
// driver either covers a promise or has refused it, and the search is linear in drivers and
// refusals.
fn Matching.find_stand_ins(edit self) {
  var spare = List<Size>(), uncovered = Map<(Kind, Priority), List<(Size, Size)>>()
  for driver, slot in @slots {
    @stand_ins[driver] = none
    match slot {
      :idle => spare.push(driver)
      :promised(demand) => {
        wanted = @demands[demand]
        uncovered.get_or_insert((wanted.needs, wanted.priority), []).push((driver, demand))
      }
      :taken => {}
    }
  }

  while not uncovered.is_empty() and spare.pop() is some(stand_in) {
    candidate = @line[stand_in]
    for (needs, priority), edit promises in uncovered {
      if not candidate.can_meet(needs, priority) { continue }
      promises.retain(((driver, demand)) => {
        if @demands[demand].refused_by.has(candidate.id) { return true }
        @stand_ins[driver] = stand_in
        spare.push(driver)
        false
      })
    }

    uncovered.retain((_, promises) => not promises.is_empty())
  }
}
