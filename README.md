# The Airport Driver Queue

A library that shares airport ride requests among waiting drivers, with a small command that drives
it. It goes by place in line and vehicle type, saves accessible and large vehicles for riders who
need them, gives return passes for short trips, and tells each skipped driver why.

## How a batch is matched
A vehicle is `standard`, `large`, `accessible` or `large_accessible`. A ride needs one of those, and
any vehicle that has at least that much can serve it.

1. **Who is served.** Riders who need a large or accessible vehicle come first, then riders who have
   waited too long, then a reserve for riders yet to come, and then everyone else. In each group,
   older requests come first. A request that gets no driver stays open for the next batch.
2. **Who drives.** Each ride goes to the first driver in line who can serve it, hasn't refused it,
   and isn't needed for another rider or for the reserve.
3. **Passes.** A driver who comes back from a short trip joins the back of the line as usual. When
   it's a pass's turn, the ride goes to the first suitable driver who holds one.
4. **Notices.** A driver who is left waiting while someone behind them got an offer is told why:
   `wrong_vehicle`, `refused`, `reserved` or `return_pass`.

| Policy | Default | Meaning |
|-|-|-|
| `free_refusals` | 1 | Offers that a driver may refuse. One more sends them to the back. |
| `accessible_reserve`, `large_reserve` | 1 | Vehicles of each sort to keep waiting. |
| `max_rider_wait` | 300 s | After this long, any rider may have a reserved vehicle. |
| `max_driver_hold` | 5400 s | This long after arriving, a driver is no longer reserved. |
| `short_trip` | 600 s | A trip this long or shorter earns a pass. |
| `pass_lifetime` | 3600 s | A pass expires this long after its trip ends. |
| `ordinary_offers_per_pass` | 3 | The fewest ordinary offers between two offers on a pass. |

## The command
    stet build src/airport_queue/main.stet -o tmp/airport-queue
    tmp/airport-queue demo/morning.jsonl

    echo '{"short_trip": 420, "pass_lifetime": 300}' > tmp/policy.json
    tmp/airport-queue --policy tmp/policy.json < demo/morning.jsonl

It reads one JSON event a line, and answers each as it comes. The [demo](demo/morning.jsonl)'s
[replies](demo/morning.replies.jsonl) include:

    {"type":"offer","request":"r2","driver":"bob","pass":1}
    {"type":"skipped","driver":"cy","request":"r2","went_first":"bob","reason":"return_pass","message":"A driver who came back from a short trip used a return pass."}

| Event `type` | Fields (`at` is an RFC 3339 time) | Replies |
|-|-|-|
| `arrive` | `at`, `driver`, `vehicle` | |
| `leave` | `driver` | |
| `request` | `at`, `request`, `needs` | |
| `dispatch` | `at` | each `offer`, each `skipped`, then `dispatched` with the `unserved` requests |
| `accept` | `driver`, `request` | |
| `refuse` | `driver`, `request` | `sent_to_back`, if that was one too many |
| `cancel` | `request` | `restored`, if a driver held it |
| `finish` | `at`, `driver`, `request`, `trip_seconds` | `pass`, if the trip was short |
| `line` | | `line`, with the waiting `drivers` from the front |

An event that's malformed or doesn't fit changes nothing, and gets a `rejected` reply. The command
carries on, and exits with 1 at the end. It exits with 2 if it can't use its options or files, and
with 101 if it can't write its output.

## The library
To use it in your own Stet project, run `stet add DIR local/airport` there, where DIR is this
folder. [airport.stet](airport.stet) lists what you can import. A `Queue` has a method for each
event above. It's kept in memory and reads no clock, so replaying the same events rebuilds it.

```stet
import local/airport { DriverId, Policy, Queue, RequestId }

test "the only accessible vehicle is saved" {
  now = Clock.now()
  var queue = Queue(Policy { short_trip: 7m })
  queue.arrive(DriverId("ann"), :accessible, now)
  queue.arrive(DriverId("bob"), :standard, now)
  queue.request(RequestId("r1"), :standard, now)

  batch = queue.dispatch(now)
  expect batch.offers[0].driver == DriverId("bob")
  expect batch.notices[0].reason == :reserved
}
```

## What's proved, and what's tested
These are proved of the library, for any policy and any times, in order or not. The claims are in
[src/queue.stet](src/queue.stet) and [src/dispatch.stet](src/dispatch.stet). A driver *suits* a
ride if their vehicle can serve it and they haven't refused it. A rider *can wait* if they could
take any car and haven't yet waited `max_rider_wait`. A pass is *good* for a ride if it expires
after the dispatch, its holder's arrival and the ride's request.

**Places**
- A driver holds one place and at most one offer. No two drivers share a place or a ride.
- A cancellation puts the driver back in their original place, and leaves their pass alone. Anyone
  who took a place in the meantime is behind them.
- A refusal costs a place just when the free ones are used up.
- A request stays until it's canceled or finished. A rejected call changes nothing.

**Who is served**
- A ride is only offered to a waiting driver who suits it.
- A request is only left open if each waiting driver who suits it went to a rider who comes first,
  or is needed for the reserve while this rider can wait. If the rider can't wait, nobody who's left
  could have taken over from one of those drivers either.
- A rider who needs a large or accessible vehicle is never left without one because it went to a
  rider in the same batch who could take any car, or stayed in the reserve.
- A rider who can wait only gets a vehicle that could be reserved if at least the policy's number of
  each of its sorts is left.
- If `max_rider_wait` or `max_driver_hold` is 0, no request is left open while a driver who suits it
  is left waiting. If `max_driver_hold` is 0, nobody is told `reserved`.

**Who drives**
- An offer with no pass only goes past a driver who suits the ride if they got an earlier ride of
  the batch, or were needed for a ride or a place in the reserve that the chosen driver couldn't
  take.
- An offer on a pass goes to that pass's holder, while it's good, and no more often than the policy
  allows, even across batches. It only goes past another driver with a good pass for the reasons
  above.
- Whenever the rate allows a pass, the ride goes to a driver with a good one, unless each of those
  who suits it is ruled out for those same reasons.

**Passes**
- Just a short trip earns a pass. It's gone for good once its holder finishes a trip, refuses an
  offer or walks away from one, or it has expired by a dispatch's time. Nothing else takes it away,
  so a pass whose rider cancels can bring another offer.

**Notices**
- A driver gets a notice if, and only if, they're left waiting while someone behind them gets an
  offer. It names one such offer.
- Its reason is true: the vehicle can't serve that ride, the driver had refused it, the offer was on
  a pass, or the reserve needs the vehicle for a place that the other driver couldn't fill.

A dispatch always ends and never panics, given enough memory. The claims on the other calls are
about the calls that return, and their counters are checked for overflow at run time. The proofs
take Stet's own library as given.

Only tested, by examples and against a brute-force model on random days, whose times also run
backward:
- That a batch serves every rider whom a longer chain of swaps could have served.
- That a rider who can't wait leaves the reserve alone when another vehicle would do, and that a
  `large_accessible` vehicle fills only one place in it.
- That an offer is only marked as on a pass if the pass put its holder ahead of someone.
- That a driver hears each reason that applies once, about the first ride that it applied to.
- The order of a batch's offers and notices, and which rejection a call gets.

The command, its JSON, the policy's defaults and the words of each reason are tested by examples.
Nothing about them is proved.

A batch takes time in proportion to its drivers times its requests: about 15 ms for 2,000 drivers
and 500 requests, and 2 s for 10,000 of each. Each place in the reserve costs about as much as a
request. Refusals of the open requests add to that: 400 drivers who keep refusing 400 requests take
up to 0.4 s a batch.
