// A slow, plain queue to compare the real one with. It keeps the line as a list, and looks ahead by
// trying every assignment. It shares the library's types, and none of its functions.
import airport {
  Dispatch, DriverId, Kind, Notice, Offer, Pass, Penalty, Policy, Reason, Rejection, RequestId,
}

data Car { id: DriverId, kind: Kind, arrived: Moment, refusals: Int = 0 }

pub data Job {
  id: RequestId,
  needs: Kind,
  asked: Moment,
  refusers: List<DriverId> = [],
  holder: DriverId? = none,
  is_accepted: Bool = false,
}

// A voucher is void once it's been spent, or a dispatch has found it expired.
data Voucher { holder: DriverId, expires: Moment, is_void: Bool = false }

pub type Model {
  policy: Policy,
  cars: List<Car> = [],
  pub readonly jobs: List<Job> = [],
  vouchers: List<Voucher> = [],
  offers: List<Offer> = [],
}

pub fn Model.new(policy: Policy) -> Model { Model { policy } }

pub fn fits(vehicle: Kind, needs: Kind) -> Bool {
  needs == :standard or vehicle == needs or vehicle == :large_accessible
}

fn Model.waiting(self) -> List<Car> {
  @cars.filter(car => not @jobs.any(job => job.holder == car.id))
}

pub fn Model.line(self) -> List<DriverId> { @waiting().map(car => car.id) }

pub fn Model.arrive(edit self, id: DriverId, kind: Kind, now: Moment) {
  if @cars.any(car => car.id == id) { fail Rejection.already_here }
  @cars.push(Car { id, kind, arrived: now })
}

pub fn Model.leave(edit self, id: DriverId) {
  at = @cars.find_where(car => car.id == id) else fail Rejection.unknown_driver
  _ = @cars.remove(at)
  if @jobs.find_where(job => job.holder == id) is some(held) { @give_up(held, id) }
}

pub fn Model.request(edit self, id: RequestId, needs: Kind, now: Moment) {
  if @jobs.any(job => job.id == id) { fail Rejection.duplicate_request }
  @jobs.push(Job { id, needs, asked: now })
}

pub fn Model.cancel(edit self, id: RequestId) -> DriverId? {
  at = @jobs.find_where(job => job.id == id) else fail Rejection.unknown_request
  @jobs.remove(at).holder
}

fn Model.held(self, driver: DriverId, id: RequestId, is_accepted: Bool) -> Size {
  at = @jobs.find_where(job => job.id == id) else fail Rejection.unknown_request
  if @jobs[at].holder != driver { fail Rejection.not_offered }
  if @jobs[at].is_accepted and not is_accepted { fail Rejection.already_accepted }
  if is_accepted and not @jobs[at].is_accepted { fail Rejection.not_accepted }
  at
}

fn Model.spend(edit self, driver: DriverId) {
  for edit voucher in @vouchers {
    if voucher.holder == driver { voucher.is_void = true }
  }
}

fn Model.give_up(edit self, at: Size, driver: DriverId) {
  @jobs[at] = Job { ..@jobs[at], holder: none, is_accepted: false }
  @jobs[at].refusers.push(driver)
  @spend(driver)
}

pub fn Model.accept(edit self, driver: DriverId, id: RequestId) {
  at = @held(driver, id, is_accepted: false)
  @jobs[at].is_accepted = true
}

pub fn Model.refuse(edit self, driver: DriverId, id: RequestId) -> Penalty {
  @give_up(@held(driver, id, is_accepted: false), driver)
  at = @cars.find_where(car => car.id == driver) else panic("a holder is in the line")
  @cars[at].refusals += 1
  if @cars[at].refusals <= @policy.free_refusals { return :keeps_place }
  car = @cars.remove(at)
  @cars.push(Car { ..car, refusals: 0 })
  :sent_to_back
}

// Returns when the new pass expires, if there is one.
pub fn Model.finish(
  edit self,
  driver: DriverId,
  id: RequestId,
  trip: Duration,
  now: Moment,
) -> Moment? {
  _ = @jobs.remove(@held(driver, id, is_accepted: true))
  @cars.retain(car => car.id != driver)
  @spend(driver)
  if trip > @policy.short_trip { return none }
  @vouchers.push(Voucher { holder: driver, expires: now + @policy.pass_lifetime })
  now + @policy.pass_lifetime
}

// Whether a different driver can be picked from each list, without those who are taken.
fn can_staff(wants: [List<DriverId>], taken: [DriverId]) -> Bool {
  first = wants.first() else return true
  first.any(driver => not taken.has(driver) and can_staff(wants[1..], taken + [driver]))
}

// A ride or a place in the reserve, and the drivers who would do for it.
data Want { job: RequestId?, drivers: List<DriverId> }

// Takes the wants in order of importance, and keeps each that can be met along with those before.
fn Model.wants_to_meet(self, open: [Job], now: Moment) -> List<Want> {
  cars = @waiting()
  var ranked = List<(Int, Want)>()
  for job in open {
    able = cars.filter(car => fits(car.kind, job.needs) and not job.refusers.has(car.id))
    rank = if job.needs != :standard {
      0
    } else if max(now, job.asked) >= job.asked + @policy.max_rider_wait {
      1
    } else {
      3
    }

    ranked.push((rank, Want { job: job.id, drivers: able.map(car => car.id) }))
  }

  for (kind, count) in [
    (Kind.accessible, @policy.accessible_reserve),
    (Kind.large, @policy.large_reserve),
  ] {
    able = cars.filter(
      car => fits(car.kind, kind) and max(now, car.arrived) < car.arrived + @policy.max_driver_hold
    )
    for _ in 0..count {
      ranked.push((2, Want { job: none, drivers: able.map(car => car.id) }))
    }
  }

  var kept = List<Want>()
  for (_, want) in ranked.sorted_by(entry => entry.0) {
    if can_staff([want.drivers] + kept.map(other => other.drivers), []) { kept.push(want) }
  }

  kept
}

pub fn Model.passes(self) -> Map<DriverId, Pass> {
  var passes = Map<DriverId, Pass>()
  for at, voucher in @vouchers {
    if voucher.is_void { continue }
    passes[voucher.holder] = Pass { number: at + 1, expires: voucher.expires }
  }

  passes
}

pub fn Model.dispatch(edit self, now: Moment) -> Dispatch {
  for edit voucher in @vouchers {
    if now >= voucher.expires { voucher.is_void = true }
  }

  passes = @passes()
  open = @jobs.filter(job => job.holder is none).sorted_by(job => job.needs == :standard)
  var wants = @wants_to_meet(open, now)
  var offers = List<Offer>(), notices = List<Notice>(), unserved = List<RequestId>()
  for job in open {
    at = wants.find_where(want => want.job == job.id) else {
      unserved.push(job.id)
      continue
    }

    able = wants.remove(at).drivers
    free = able.filter(driver => can_staff(wants.map(want => want.drivers), [driver]))
    is_pass_turn =
      @offers.last_items(@policy.ordinary_offers_per_pass).all(offer => offer.pass is none)
    holders = @cars
      .filter(
        car => passes.get(car.id) is some(pass) and max(car.arrived, job.asked) < pass.expires
      )
      .map(car => car.id)
    chosen = free.first_where(driver => is_pass_turn and holders.has(driver)) else free[0]
    for car in @waiting() {
      if car.id == chosen { break }
      reason = why_skipped(fits(car.kind, job.needs), able.has(car.id), free.has(car.id))
      if not notices.any(notice => notice.driver == car.id and notice.reason == reason) {
        notices.push(Notice { driver: car.id, request: job.id, went_first: chosen, reason })
      }
    }

    pass = if chosen == free[0] { none } else { passes[chosen].number }
    offer = Offer { request: job.id, driver: chosen, pass }
    offers.push(offer)
    @offers.push(offer)
    for edit want in wants { want.drivers.retain(driver => driver != chosen) }
    if edit @jobs.first_where(other => other.id == job.id) is some(held) { held.holder = chosen }
  }

  told = @line().flat_map(driver => notices.filter(notice => notice.driver == driver))
  Dispatch { offers, notices: told, unserved }
}

table why_skipped(does_fit: Bool, is_willing: Bool, is_free: Bool) -> Reason {
  false | _     | _     => :wrong_vehicle
  _     | false | _     => :refused
  _     | _     | false => :reserved
  _     | _     | _     => :return_pass
}
