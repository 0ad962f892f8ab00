# The Airport Driver Queue

A library that shares airport ride requests among waiting drivers, with a small command that drives
it. It goes by place in line and vehicle type, saves accessible and large vehicles for riders who
need them, gives return passes for short trips, and tells each skipped driver why.

## How a batch is matched
A vehicle is `standard`, `large`, `accessible` or `large_accessible`. A ride needs one of those, and
any vehicle that has at least that much can serve it.

1. **Who is served.** Riders who need a large or accessible vehicle come first, then riders who have
   waited too long, then a reserve for riders yet to come, and then everyone else. In each group,
   older requests come first. A request that gets no driver stays open for the next batch.
2. **Who drives.** Each ride goes to the first driver in line who can serve it, hasn't refused it,
   and isn't needed for another rider or for the reserve.
3. **Passes.** A driver who comes back from a short trip joins the back of the line as usual. When
   it's a pass's turn, the ride goes to the first suitable driver who holds one.
4. **Notices.** A driver who is left waiting while someone behind them got an offer is told why:
   `wrong_vehicle`, `refused`, `reserved` or `return_pass`.

| Policy | Default | Meaning |
|-|-|-|
| `free_refusals` | 1 | Offers that a driver may refuse. One more sends them to the back. |
| `accessible_reserve`, `large_reserve` | 1 | Vehicles of each sort to keep waiting. |
| `max_rider_wait` | 300 s | After this long, any rider may have a reserved vehicle. |
| `max_driver_hold` | 5400 s | This long after arriving, a driver is no longer reserved. |
| `short_trip` | 600 s | A trip this long or shorter earns a pass. |
| `pass_lifetime` | 3600 s | A pass expires this long after its trip ends. |
| `ordinary_offers_per_pass` | 3 | The fewest ordinary offers between two offers on a pass. |

## The command
    stet build
    tmp/main demo/morning.jsonl

    echo '{"short_trip": 420, "pass_lifetime": 300}' > tmp/policy.json
    tmp/main --policy tmp/policy.json < demo/morning.jsonl

It reads one JSON event a line, and answers each as it comes. The [demo](demo/morning.jsonl)'s
[replies](demo/morning.replies.jsonl) include:

    {"type":"offer","request":"r2","driver":"bob","pass":1}
    {"type":"skipped","driver":"cy","request":"r2","went_first":"bob","reason":"return_pass","message":"A driver who came back from a short trip used a return pass."}

| Event `type` | Fields (`at` is an RFC 3339 time) | Replies |
|-|-|-|
| `arrive` | `at`, `driver`, `vehicle` | |
| `leave` | `driver` | |
| `request` | `at`, `request`, `needs` | |
| `dispatch` | `at` | each `offer`, each `skipped`, then `dispatched` with the `unserved` requests |
| `accept` | `driver`, `request` | |
| `refuse` | `driver`, `request` | `sent_to_back`, if that was one too many |
| `cancel` | `request` | `restored`, if a driver held it |
| `finish` | `at`, `driver`, `request`, `trip_seconds` | `pass`, if the trip was short |
| `line` | | `line`, with the waiting `drivers` from the front |

An event that's malformed or doesn't fit changes nothing, and gets a `rejected` reply. The command
carries on, and exits with 1 at the end. It exits with 2 if it can't use its options or files.

## The library
Start at [src/airport.stet](src/airport.stet). A `Queue` has a method for each event above. It's
kept in memory and reads no clock, so replaying the same events rebuilds it.

```stet
import ./airport { Queue }
import ./ids { DriverId, RequestId }
import ./policy { Policy }

test "the only accessible vehicle is saved" {
  now = Clock.now()
  var queue = Queue(Policy { short_trip: 7m })
  queue.arrive(DriverId("ann"), :accessible, now)
  queue.arrive(DriverId("bob"), :standard, now)
  queue.request(RequestId("r1"), :standard, now)

  batch = queue.dispatch(now)
  expect batch.offers[0].driver == DriverId("bob")
  expect batch.notices[0].reason == :reserved
}
```

## What's proved, and what's tested
Proved of the library, for every call that returns:
- A driver holds one place and at most one offer. No two drivers share a place or a ride.
- A cancellation puts the driver back in their original place, and leaves their pass alone. Anyone
  who took a place in the meantime is behind them.
- Only a short trip earns a pass. It's gone for good once its holder finishes a trip, refuses an
  offer or walks away from one.
- An offer on a pass goes to that pass's holder, before it expires, and no more often than the
  policy allows, even across batches.
- A ride is only offered to a waiting driver whose vehicle can serve it, and who hasn't refused it.
- A driver who is left waiting while someone behind them gets an offer is sent a notice.
- A rejected call changes nothing.

Only tested, by examples and against a brute-force model on random days:
- That the right riders are served and the right drivers chosen. That includes the order of the
  line, the saving of scarce vehicles, and that a pass does get its turn.
- That the reason in a notice is true, and when a refusal costs a place.

The command and its JSON are tested by examples. That a ride which was promised a vehicle finds one
is checked at run time.

A batch takes time in proportion to its drivers times its requests: about 15 ms for 2,000 drivers
and 500 requests, and 2 s for 10,000 of each.
