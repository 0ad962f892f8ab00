// The queue of one airport, which is the library's way in. It reads no clock and does no input or
// output, so the same calls always give the same answers. A call that fails changes nothing.
import ./ids { DriverId }
import ./vehicles { Kind }

pub table Rejection | message: Str {
  already_here      | "the driver already holds a place"
  unknown_driver    | "the driver holds no place"
}

pub data Driver {
  vehicle: Kind,
  place: Int,  // Like a numbered ticket: the lowest is first, and no number is given out twice.
}

pub type Queue { pub readonly drivers: Map<DriverId, Driver> = Map(), next_place: Int = 1 }
  claim every _, driver in @drivers { driver.place < @next_place }
  // No two drivers hold the same place.
  claim every a, first in @drivers {
    every b, second in @drivers { a == b or first.place != second.place }
  }

pub fn Queue.new() -> Queue { Queue {} }

// Whether every driver but this one is just as they were.
spec fn only_changes(before: Queue, after: Queue, driver: DriverId) -> Bool {
  every other: DriverId {
    other == driver or after.drivers.get(other) == before.drivers.get(other)
  }
}

// The drivers who are waiting for an offer, from the front of the line to the back.
pub fn Queue.line(self) -> List<DriverId> { @drivers.keys().sorted_by(id => @drivers[id].place) }

// Puts a driver at the back of the line.
pub fn Queue.arrive(edit self, driver: DriverId, vehicle: Kind) {
  claim fails == (old @drivers).has(driver)
  claim if fails { identical(self, old self) }
  claim only_changes(old self, self, driver)
  claim if succeeds {
    @drivers.get(driver) is some(arrived)
      and arrived.vehicle == vehicle
      and every _, other in old @drivers { other.place < arrived.place }
  }

  if @drivers.has(driver) { fail Rejection.already_here }
  @drivers[driver] = Driver { vehicle, place: @next_place }
  @next_place += 1
}

// Gives up a driver's place.
pub fn Queue.leave(edit self, driver: DriverId) {
  claim succeeds == (old @drivers).has(driver)
  claim if fails { identical(self, old self) }
  claim only_changes(old self, self, driver) and not @drivers.has(driver)

  if not @drivers.has(driver) { fail Rejection.unknown_driver }
  @drivers.swap_remove(driver)
}
