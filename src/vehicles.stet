// What a vehicle can do, which is also what a ride can need.

pub table Kind     | is_large: Bool | is_accessible: Bool {
  standard         | false          | false
  large            | true           | false
  accessible       | false          | true
  large_accessible | true           | true
}

// A vehicle serves every ride type that needs no more than it has.
pub fn Kind.can_serve(self, needs: Kind) -> Bool {
  (@is_large or not needs.is_large) and (@is_accessible or not needs.is_accessible)
}

claim every vehicle: Kind {
  every needs: Kind {
    vehicle.can_serve(needs)
      == (needs == :standard or vehicle == needs or vehicle == :large_accessible)
  }
}
