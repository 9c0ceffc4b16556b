// Gathers stretches that are compared with each other into groups that fit in a pool, such as all
// the forms from one template. Then each stretch is read about once, however many others chose it.
//
// The groups only affect the time that's taken. A stretch that's chosen from outside its own group
// is simply read again.
import ./stretches { StretchId }
import ./survey { Plan, weakest_link }

// Each batch has one or more whole groups.
pub type Batches { order: List<StretchId>, ends: List<Size> }

pub fn Batches.count(self) -> Size { @ends.size }

pub fn Batches.at(self, number: Size) -> [StretchId] {
  @order[(if number == 0 { 0 } else { @ends[number - 1] })..@ends[number]]
}

// Returns, for each stretch, whether it was chosen for a batch that it isn't in.
pub fn Batches.outsiders(self, plans: [Plan]) -> List<Bool> {
  var batch_of: List<u32?> = List.filled(plans.size, none)
  var is_outsider = List.filled(plans.size, false)
  for number in 0..@count() {
    for id in @at(number) { batch_of[id] = u32(number) }
  }

  for id, plan in plans {
    for chosen in plan.chosen() {
      is_outsider[chosen] = is_outsider[chosen] | (batch_of[chosen] != batch_of[id])
    }
  }

  is_outsider
}

// Takes the stretches that need comparing. No group is expected to need more than `max_size` bytes
// of a pool, unless it's one stretch, and groups are added to a batch until it needs `batch_size`.
pub fn gather(plans: [Plan], max_size: Size, batch_size: Size) -> Batches {
  var groups = Groups {
    parents: List.filled_by(plans.size, id => StretchId(id)),
    sizes: plans.map(plan => plan.pool_size),
  }

  // The strongest links come first, so those that don't fit are the ones that matter least.
  for weakness in 0..=weakest_link {
    for id, plan in plans {
      for k, chosen in plan.chosen() {
        if plan.weaknesses[k] == weakness { groups.join(StretchId(id), chosen, max_size) }
      }
    }
  }

  for id in 0..plans.size { groups.parents[id] = groups.leader_of(StretchId(id)) }
  var order = by_descent(plans), ends = List<Size>(), filled = 0
  order.retain(id => plans[id].needs_comparing())
  order.sort_by_int(id => groups.parents[id])
  for i, id in order {
    leader = groups.parents[id]
    is_last = i + 1 == order.size
    if not is_last and groups.parents[order[i + 1]] == leader { continue }
    filled += groups.sizes[leader]
    if filled >= batch_size or is_last {
      ends.push(i + 1)
      filled = 0
    }
  }

  Batches { order, ends }
}

// Takes each stretch's first choice as its parent, and lists that forest depth first. The latest
// child goes first, since it's most likely the next revision, which then finds its parent's chunks
// still in the processor's cache.
fn by_descent(plans: [Plan]) -> List<StretchId> {
  // This is first the size of each stretch's tree, and then the end of what's free in its range.
  var room = List.filled(plans.size, u32(1))
  for id, plan in reverse plans {
    if plan.chosen() is [parent, ..] { room[parent] += room[id] }
  }

  var order = List.filled(plans.size, StretchId(0)), filled: u32 = 0
  for id, plan in plans {
    tree_size = room[id]
    if plan.chosen() is [parent, ..] {
      room[id] = room[parent]
      room[parent] -= tree_size
    } else {
      filled += tree_size
      room[id] = filled
    }

    order[room[id] - tree_size] = StretchId(id)
  }

  order
}

// A union-find forest. A group's leader is its earliest stretch, which has the size of them all.
type Groups { parents: List<StretchId>, sizes: List<u32> }

fn Groups.leader_of(edit self, stretch: StretchId) -> StretchId {
  var id = stretch
  while @parents[id] != id {
    @parents[id] = @parents[@parents[id]]
    id = @parents[id]
  }

  id
}

fn Groups.join(edit self, a: StretchId, b: StretchId, max_size: Size) {
  if @parents[a] == @parents[b] { return }
  (leader_a, leader_b) = (@leader_of(a), @leader_of(b))
  size = Int(@sizes[leader_a]) + @sizes[leader_b]
  if leader_a == leader_b or size > max_size { return }
  @parents[max(leader_a, leader_b)] = min(leader_a, leader_b)
  @sizes[min(leader_a, leader_b)] = u32(size)
}
