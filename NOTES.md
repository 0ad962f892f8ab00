# Notes

## Open questions
- **Does a canceled ride use up a return pass?** SPEC.md says that a pass is used at most once, and
  also that a cancellation restores the driver's place. Here a cancellation undoes the offer, so the
  driver keeps the pass, with its first expiry. A pass can thus bring a second offer, but never a
  second trip.
- **Does a pass have to last until the driver is back, or until the offer?** Here, until the offer.
  A driver whose pass expires in the line keeps the ordinary place that they got on arrival.

## Rules that must always hold
1. I hold one place in the line and at most one offer, however many ride types I serve, and nobody
   else holds the same place or the same ride.
2. If my rider cancels, I get my original place back.
3. My return pass is used at most once, and never after it expires.
4. Pass holders go ahead of the line no more often than the policy allows.
5. As a rider, I'm only sent a vehicle that can carry me, and if I need an accessible or large one,
   I never lose it to a rider in my batch who could have taken any car.
6. If someone behind me gets an offer and I don't, I'm told why, and the reason is true.
