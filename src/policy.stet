// The choices that are the ride service's to make.
import json { Json }
import time

pub type Span = time.Seconds where it >= 0s, "can't be negative"

pub data Policy {
  // A driver may refuse this many offers and keep their place. One more sends them to the back.
  free_refusals: Size = 1,
  // How many vehicles of each sort to keep waiting for riders who may need them. One that's both
  // large and accessible counts toward only one of the two.
  accessible_reserve: Size = 1,
  large_reserve: Size = 1,
  // A rider who could take any car may have a reserved one after waiting this long.
  max_rider_wait: Span = 5m,
  // A driver who arrived this long ago is no longer kept in reserve.
  max_driver_hold: Span = 90m,
  // A trip that takes this long or less earns a return pass.
  short_trip: Span = 10m,
  // A pass expires this long after the trip that earned it ends.
  pass_lifetime: Span = 1h,
  // After each offer on a pass, at least this many go by the ordinary line.
  ordinary_offers_per_pass: Size = 3,
}

Policy is Json
