const ann = DriverId("ann")
const bob = DriverId("bob")
const cy = DriverId("cy")

fn three_cars() -> Queue {
  var queue = Queue()
  for driver in [ann, bob, cy] { queue.arrive(driver, :standard) }
  queue
}

test "drivers line up as they arrive, and one who comes back starts again" {
  var queue = three_cars()
  expect queue.line() == [ann, bob, cy]
  queue.leave(ann)
  expect queue.leave(ann) fails :unknown_driver
  queue.arrive(ann, :standard)
  expect queue.line() == [bob, cy, ann]
}

test "a driver can't take a second place with another vehicle" {
  var queue = three_cars()
  expect queue.arrive(ann, :large) fails :already_here
}
