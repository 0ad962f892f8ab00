fn line_of(vehicles: [Kind]) -> List<Candidate> {
  List.filled_by(vehicles.size, at => Candidate { id: DriverId("d{at}"), vehicle: vehicles[at] })
}

fn demand(needs: Kind, refusers: [Int] = []) -> Demand {
  Demand { needs, priority: :urgent, refused_by: Set.of(refusers.map(at => DriverId("d{at}"))) }
}

test "a promised driver is spare for as long as another can stand in" {
  line = line_of([:large, :standard, :large])
  demands = [demand(:large), demand(:standard)]
  var matching = Matching(line, demands)
  matching.try_promise(0)
  expect matching.can_spare(each(0..3))
  matching.assign(0, 1)
  expect [0, 1, 2].filter(at => matching.can_spare(at)) == [1]
}

test "a later demand never takes an earlier one's last vehicle" {
  line = line_of([:accessible])
  demands = [demand(:accessible), demand(:standard)]
  var matching = Matching(line, demands)
  for at in 0..2 { matching.try_promise(at) }
  expect not matching.release(1)
  expect matching.release(0)
}

test "promises move down a chain to make room" {
  line = line_of([:large_accessible, :large, :standard])
  demands = [demand(:large), demand(:standard), demand(:accessible)]
  var matching = Matching(line, demands)
  for at in 0..3 { matching.try_promise(at) }
  expect matching.slots == [:promised(2), :promised(0), :promised(1)]
}

test "a driver can't stand in for a ride that they refused" {
  line = line_of([:standard, :standard])
  demands = [demand(:standard, refusers: [1])]
  var matching = Matching(line, demands)
  matching.try_promise(0)
  expect not matching.can_spare(0)
}
