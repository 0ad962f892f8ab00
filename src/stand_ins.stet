// Works out who could take over each promise, and so which drivers a batch can spare.
part of matching

// A spare driver who could take a promise over, and how far that puts it from an idle driver.
data StandIn { driver: Size, hops: ProofOnly<Hops> }
spec data Hops { count: Int }

pub spec fn Matching.is_spare(self, driver: Int) -> Bool {
  @slots.get(driver) is some(:idle) or @stand_ins.get(driver) is some(some(_))
}

spec fn Matching.hops(self, driver: Int) -> Int {
  if @stand_ins.get(driver) is some(some(stand_in)) { stand_in.hops.count } else { 0 }
}

// Whether each stand-in suits the promise, and following them always ends at an idle driver.
spec fn Matching.can_stand_in(self) -> Bool {
  @stand_ins.size == @slots.size and every driver in 0..@slots.size {
    if @stand_ins[driver] is some(stand_in) {
      @slots[driver] is :promised(demand)
        and @is_spare(stand_in.driver)
        and @suits(stand_in.driver, demand)
        and 0 <= @hops(stand_in.driver) < stand_in.hops.count
    }
  }
}

// The demand that this driver is promised to, if they have no stand-in.
spec fn Matching.uncovered_promise(self, driver: Int) -> Size? {
  if @slots.get(driver) is some(:promised(demand)) and not @is_spare(driver) {
    demand
  } else {
    none
  }
}

spec fn Matching.covers_no_more(self, stand_in: Int) -> Bool {
  every driver in 0..@slots.size {
    if @uncovered_promise(driver) is some(demand) { not @suits(stand_in, demand) }
  }
}

// Whether each promise that a spare driver suits has a stand-in.
spec fn Matching.misses_nobody(self) -> Bool {
  every driver in 0..@slots.size {
    if @is_spare(driver) { @covers_no_more(driver) }
  }
}

spec fn Matching.count_unlinked(self) -> Int { @stand_ins.count(stand_in => stand_in is none) }

data Promise { driver: Size, demand: Size }

// The promises that have no stand-in yet, grouped by what they need.
type Uncovered = Map<(Kind, Priority), List<Promise>>

spec fn Matching.is_in_group(self, demand: Int, group: (Kind, Priority)) -> Bool {
  @demands.get(demand) is some(wanted) and group == (wanted.needs, wanted.priority)
}

spec fn Matching.lists_only(self, uncovered: Uncovered) -> Bool {
  every group, promises in uncovered {
    every promise in promises {
      @uncovered_promise(promise.driver) == promise.demand and @is_in_group(promise.demand, group)
    }
  }
}

// Whether this driver's promise is listed, if they have one with no stand-in.
spec fn Matching.is_listed(self, driver: Size, uncovered: Uncovered) -> Bool {
  if @uncovered_promise(driver) is some(demand) {
    @demands.get(demand) is some(wanted)
      and uncovered.get((wanted.needs, wanted.priority)) is some(promises)
      and promises.has(Promise { driver, demand })
  }
}

// Searches outward from the idle drivers. The promises are grouped by what they need, so that a
// driver either covers a promise or has refused it, and the search is linear in drivers and
// refusals.
fn Matching.find_stand_ins(edit self) {
  proved require @stand_ins.size == @slots.size == @line.size
  claim @can_stand_in() and @misses_nobody()

  var spare = List<Size>(), uncovered = Uncovered()
  for driver, slot in @slots {
    invariant every at in 0..driver { @stand_ins[at] is none and @is_listed(at, uncovered) }
    invariant every at in spare { at < driver and @slots[at] is :idle }
    invariant every at in 0..driver { @slots[at] is not :idle or spare.has(at) }
    invariant @lists_only(uncovered) and every _, promises in uncovered {
      every promise in promises { promise.driver < driver }
    }

    @stand_ins[driver] = none
    match slot {
      :idle => spare.push(driver)
      :promised(demand) => {
        wanted = @demands[demand]
        uncovered.get_or_insert((wanted.needs, wanted.priority), [])
          .push(Promise { driver, demand })
      }
      :taken(_) => {}
    }
  }

  while not uncovered.is_empty() and spare.pop() is some(stand_in) {
    decreases (@count_unlinked(), spare.size)
    invariant @can_stand_in() and @lists_only(uncovered)
    invariant every at in spare { @is_spare(at) }
    invariant every at in 0..@slots.size { @is_listed(at, uncovered) }
    invariant every at in 0..@slots.size {
      if @is_spare(at) { spare.has(at) or @covers_no_more(at) }
    }

    candidate = @line[stand_in]
    spec progress = (@count_unlinked(), spare.size)
    for (needs, priority), edit promises in uncovered {
      invariant (@count_unlinked(), spare.size) <= progress
      invariant @can_stand_in() and @lists_only(uncovered)
      invariant @is_spare(stand_in) and every at in spare { @is_spare(at) }
      invariant every at in 0..@slots.size { @is_listed(at, uncovered) }
      invariant every at in 0..@slots.size {
        if @is_spare(at) { at == stand_in or spare.has(at) or @covers_no_more(at) }
      }

      invariant every at in 0..@slots.size {
        if @uncovered_promise(at) is some(demand) and @suits(stand_in, demand) {
          _rest.has((@demands[demand].needs, @demands[demand].priority))
        }
      }

      if candidate.can_meet(needs, priority) { @cover(edit promises, stand_in, edit spare) }
    }

    uncovered.retain((_, promises) => not promises.is_empty())
  }
}

// Has a spare driver stand in for each of these promises that they haven't refused. Its driver is
// then spare too, and it comes off the list.
fn Matching.cover(edit self, edit promises: List<Promise>, stand_in: Size, edit spare: List<Size>) {
  proved require @can_stand_in() and @is_spare(stand_in) and stand_in < @line.size
  proved require every promise in promises {
    @uncovered_promise(promise.driver) == promise.demand
      and @demands.get(promise.demand) is some(wanted)
      and @line[stand_in].can_meet(wanted.needs, wanted.priority)
  }

  claim @can_stand_in()
  claim @count_unlinked() <= (old self).count_unlinked()
  claim @count_unlinked() < (old self).count_unlinked() or spare.size == (old spare).size
  claim every at in 0..@slots.size {
    @is_spare(at) == (old self).is_spare(at)
      or (spare.has(at) and @is_spare(at) and any promise in old promises { promise.driver == at })
  }

  claim every at in old spare { spare.has(at) }
  claim every at in spare { (old spare).has(at) or @is_spare(at) }
  claim every promise in old promises { @is_spare(promise.driver) or promises.has(promise) }
  claim every promise in promises {
    (old promises).has(promise)
      and not @is_spare(promise.driver)
      and not @suits(stand_in, promise.demand)
  }

  id = @line[stand_in].id
  link = StandIn { driver: stand_in, hops: proof_only(Hops { count: @hops(stand_in) + 1 }) }
  for done, promise in promises {
    invariant @can_stand_in()
    invariant @count_unlinked() <= (old self).count_unlinked()
    invariant @count_unlinked() < (old self).count_unlinked()
      or (spare.size == (old spare).size and identical(@stand_ins, old @stand_ins))
    invariant every at in 0..@slots.size {
      identical(@stand_ins[at], (old @stand_ins)[at])
        or (identical(@stand_ins[at], link)
          and spare.has(at)
          and any each in promises { each.driver == at })
    }

    invariant every at in old spare { spare.has(at) }
    invariant every at in spare { (old spare).has(at) or @is_spare(at) }
    invariant every earlier in promises[..done] {
      @is_spare(earlier.driver) or not @suits(stand_in, earlier.demand)
    }

    if @demands[promise.demand].refused_by.has(id) { continue }
    @stand_ins[promise.driver] = link
    spare.push(promise.driver)
  }

  promises.retain(promise => @stand_ins[promise.driver] is none)
}
