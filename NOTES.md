# Notes

## Open questions
- **Does a canceled ride use up a return pass?** SPEC.md says that a pass is used at most once, and
  also that a cancellation restores the driver's place. Here a cancellation undoes the offer, so the
  driver keeps the pass, with its first expiry. A pass can thus bring a second offer, but never a
  second trip. The pass's turn isn't given back, so the driver waits for the next one. The
  alternatives are to spend the pass, or to restore its turn too.
- **Does a pass have to last until the driver is back, or until the offer?** Here, until the offer.
  A driver whose pass expires in the line keeps the ordinary place that they got on arrival.
- **Should the reserve prefer a `large_accessible` vehicle to a plainer one?** Here it doesn't. If
  the line is one of those and then an `accessible` one, a rider who needs an accessible vehicle
  gets the first, and nothing is left for a large party. Sending the second would keep both sorts
  covered, but make the first driver wait longer.
- **Should a dispatch with an unlikely date be rejected?** Here none is. One that's dated far ahead
  by mistake takes away every pass for good. One that's dated too early can use a pass that other
  drivers' or riders' events show to have expired. The alternative is a limit on how far the times
  may differ, which could also reject the first dispatch after a quiet night.

## Rules that must always hold
1. I hold one place in the line and at most one offer, however many ride types I serve, and nobody
   else holds the same place or the same ride.
2. If my rider cancels, I get my original place back.
3. My return pass is used at most once, and never after it expires.
4. Pass holders go ahead of the line no more often than the policy allows.
5. As a rider, I'm only sent a vehicle that can carry me, and if I need an accessible or large one,
   I never lose it to a rider in my batch who could have taken any car.
6. If someone behind me gets an offer and I don't, I'm told why, and the reason is true.

## Other rules
- Places and requests are ordered by when they're reported, and not by their times.
- Each call's time is taken as given. A pass no longer counts at the very moment that it expires.
  Once a dispatch has been dated that late, an earlier time doesn't bring it back. A dispatch that's
  dated before an arrival or a request counts that wait as 0.
- A pass is for its holder's next offer. It's spent even if they reached the front without it,
  though that counts as an ordinary offer. A driver who leaves while holding no offer keeps their
  pass.
- A trip that was won by a pass earns a new one if it's short too.
- One pass rate covers all ride types. It counts offers, even those later refused or canceled. The
  first pass needn't wait for a turn, and unused turns don't add up.
- A pass doesn't free a vehicle from the reserve, and may expire while its holder is reserved.
- A `large_accessible` vehicle fills one place in the reserve, not two. The accessible reserve is
  filled first.
- Offers don't time out. The service reports a driver who doesn't answer as refusing.
- A driver who has accepted can't refuse, but can leave. Leaving with a ride opens it again, and it
  isn't offered to them again.
- A driver's count of refusals starts again with each new place. Being sent to the back doesn't
  restart `max_driver_hold`.
- A rider may cancel until the trip is reported as finished. After a trip, the driver has to arrive
  again.
- In one batch, a skipped driver hears each reason once, about the first ride that it applied to. A
  driver who gets an offer in that batch gets no notice.
- The command prints an expiry that's after the year 9999 as the end of that year, since RFC 3339
  has no later time.
- Ids are compared exactly. A request's id may be used again once it's canceled or finished.
