// Divides the second pass into batches, each of which one core compares from start to end.
import ./groups { Groups, by_descent }
import ./stretches { StretchId }
import ./survey { Plan, choose_earlier }

// Each batch has one band, or one or more whole groups.
pub type Batches { order: List<StretchId>, ends: List<Size> }
  claim is_rising(@ends) and (@ends.last() else 0) == @order.size
  claim @order.all_distinct(id => id)

spec fn is_rising(ends: [Size]) -> Bool {
  every j in 0..ends.size {
    every i in 0..j { ends[i] < ends[j] }
  }
}

// No stretch is in two batches.
pub proof fn Batches.never_overlap(self, a: Size, b: Size) {
  require a < b < @count()
  claim every id in @at(a) { not @at(b).has(id) }
}

pub spec fn Batches.has(self, id: StretchId) -> Bool {
  any number in 0..@count() { @at(number).has(id) }
}

pub fn Batches.count(self) -> Size { @ends.size }

pub fn Batches.at(self, number: Size) -> [StretchId] {
  require number < @ends.size
  claim result.all_distinct(id => id)

  @order[(if number == 0 { 0 } else { @ends[number - 1] })..@ends[number]]
}

// Returns, for each stretch, whether it was chosen for a batch that it isn't in.
pub fn Batches.outsiders(self, plans: [Plan]) -> List<Bool> {
  var batch_of: List<u32?> = List.filled(plans.size, none)
  var is_outsider = List.filled(plans.size, false)
  for number in 0..@count() {
    for id in @at(number) { batch_of[id] = u32(number) }
  }

  for id, plan in plans {
    for chosen in plan.chosen() {
      is_outsider[chosen] = is_outsider[chosen] | (batch_of[chosen] != batch_of[id])
    }
  }

  is_outsider
}

// Takes the stretches that need comparing. Each band is a batch, in its own order. The rest follow
// in groups of up to `max_size`, which are added to a batch until it needs `batch_size` of a pool.
pub fn gather(
  plans: [Plan],
  max_size: Size,
  batch_size: Size,
  bands: [List<StretchId>] = [],
) -> Batches {
  proved require choose_earlier(plans)

  // Every stretch that needs comparing is in a batch.
  claim every id: StretchId {
    if plans.get(id) is some(plan) and plan.needs_comparing() { result.has(id) }
  }

  var builder = Builder.new(plans)
  for band in bands {
    for id in band { builder.add(id) }
    builder.end_batch()
  }

  prove every id: StretchId {
    if plans.get(id) is some(plan) and plan.needs_comparing() { builder.is_due(id) }
  }

  builder.add_groups(Groups.new(plans, max_size), by_descent(plans), batch_size)
  builder.finish()
}

// The stretches after the last of `ends` are the batch that's being filled.
type Builder { is_waiting: List<Bool>, order: List<StretchId> = [], ends: List<Size> = [] }
  claim is_rising(@ends) and every end in @ends { end <= @order.size }
  claim @order.all_distinct(id => id) and every id in @order { @is_waiting.get(id) == false }

fn Builder.new(plans: [Plan]) -> Builder {
  Builder { is_waiting: plans.map(plan => plan.needs_comparing()) }
}

// The stretch has been added, or is still waiting to be.
spec fn Builder.is_due(self, id: StretchId) -> Bool {
  @order.has(id) or @is_waiting.get(id) == true
}

// Does nothing if the stretch has been added already, or needs no comparing.
fn Builder.add(edit self, id: StretchId) {
  claim every other: StretchId { @is_due(other) == (old self).is_due(other) }

  if @is_waiting.get(id) != true { return }
  @is_waiting[id] = false
  @order.push(id)
}

fn Builder.end_batch(edit self) {
  if @order.size > (@ends.last() else 0) { @ends.push(@order.size) }
}

// Adds these stretches a group at a time, and keeps their order within each.
fn Builder.add_groups(edit self, groups: Groups, take ids: List<StretchId>, batch_size: Size) {
  claim every id in old ids {
    if (old self).is_due(id) { @order.has(id) }
  }

  ids.retain(id => @is_waiting[id])
  ids.sort_by_int(id => groups.leader_of(id))
  var filled = 0
  for i, id in ids {
    invariant every done in ids[..i] { @is_waiting.get(done) != true }

    @add(id)
    if ids.get(i + 1) is some(next) and groups.leader_of(next) == groups.leader_of(id) { continue }
    filled += groups.size_of(id)
    if filled >= batch_size {
      @end_batch()
      filled = 0
    }
  }
}

fn Builder.finish(take self) -> Batches {
  claim every id in old @order { result.has(id) }

  @end_batch()
  batches = Batches { order: take @order, ends: take @ends }
  prove every id in batches.order { batches.has(id) }

  batches
}
