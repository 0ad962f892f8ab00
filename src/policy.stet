// The choices that are the ride service's to make.

pub data Policy {
  // A driver may refuse this many offers and keep their place. One more sends them to the back.
  free_refusals: Size = 1,
}
