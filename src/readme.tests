// The example in README.md, which uses the library from outside.
import ./queue { Queue }
import ./ids { DriverId, RequestId }
import ./policy { Policy }

test "the only accessible vehicle is saved" {
  now = Clock.now()
  var queue = Queue(Policy { short_trip: 7m })
  queue.arrive(DriverId("ann"), :accessible, now)
  queue.arrive(DriverId("bob"), :standard, now)
  queue.request(RequestId("r1"), :standard, now)

  batch = queue.dispatch(now)
  expect batch.offers[0].driver == DriverId("bob")
  expect batch.notices[0].reason == :reserved
}
