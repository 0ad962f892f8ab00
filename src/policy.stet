// The choices that are the ride service's to make.
import json { Json }
import time
import ./vehicles { Kind }

pub type Span = time.Seconds where it >= 0s, "can't be negative"

pub data Policy {
  // A driver may refuse this many offers and keep their place. One more sends them to the back.
  free_refusals: Size = 1,
  // How many vehicles of each sort to keep waiting for riders who may need them. One that's both
  // large and accessible counts toward only one of the two.
  accessible_reserve: Size = 1,
  large_reserve: Size = 1,
  // A rider who could take any car may have a reserved one after waiting this long.
  max_rider_wait: Span = 5m,
  // A driver who arrived this long ago is no longer kept in reserve.
  max_driver_hold: Span = 90m,
  // A trip that takes this long or less earns a return pass.
  short_trip: Span = 10m,
  // A pass expires this long after the trip that earned it ends.
  pass_lifetime: Span = 1h,
  // After each offer on a pass, at least this many go by the ordinary line.
  ordinary_offers_per_pass: Size = 3,
}

Policy is Json

// Whether the pool fills the reserve for each sort of rider that this vehicle could have served.
pub spec fn Policy.reserve_can_spare(self, vehicle: Kind, pool: [Kind]) -> Bool {
  (not vehicle.is_accessible or pool.count(kind => kind.is_accessible) >= @accessible_reserve)
    and (not vehicle.is_large or pool.count(kind => kind.is_large) >= @large_reserve)
}

// Whether the reserve would be short without this vehicle, which is one of the pool, and the other
// couldn't take its place. It's needed if there's room for all of its sort, or for the whole pool.
pub spec fn Policy.reserve_needs(self, vehicle: Kind, other: Kind, pool: [Kind]) -> Bool {
  holds_accessible = pool.count(kind => kind.is_accessible) <= @accessible_reserve
  holds_large = pool.count(kind => kind.is_large) <= @large_reserve
  holds_all = pool.count(kind => kind is :accessible) <= @accessible_reserve
    and pool.count(kind => kind is :large) <= @large_reserve
    and pool.count(kind => kind is not :standard) <= @accessible_reserve + @large_reserve

  (vehicle.is_accessible and not other.is_accessible and holds_accessible)
    or (vehicle.is_large and not other.is_large and holds_large)
    or (vehicle is not :standard and other is :standard and holds_all)
}
