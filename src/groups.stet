// Gathers stretches that are compared with each other into groups that fit in a pool, such as all
// the forms from one template. Then each stretch is read about once, however many others chose it.
//
// The groups only affect the time that's taken. A stretch that's chosen from outside its own group
// is simply read again.
import ./stretches { StretchId }
import ./survey { Plan, choose_earlier, weakest_link }

// Each batch has one band, or one or more whole groups.
pub type Batches { order: List<StretchId>, ends: List<Size> }
  claim is_rising(@ends) and (@ends.last() else 0) == @order.size
  claim @order.all_distinct(id => id)

spec fn is_rising(ends: [Size]) -> Bool {
  every j in 0..ends.size {
    every i in 0..j { ends[i] < ends[j] }
  }
}

// No stretch is in two batches.
pub proof fn Batches.never_overlap(self, a: Size, b: Size) {
  require a < b < @count()
  claim every id in @at(a) { not @at(b).has(id) }
}

pub spec fn Batches.has(self, id: StretchId) -> Bool {
  any number in 0..@count() { @at(number).has(id) }
}

proof fn Batches.cover_order(self, id: StretchId, count: Size) {
  require count <= @ends.size
  claim if count > 0 and @order[..@ends[count - 1]].has(id) { @has(id) }

  if count > 0 { @cover_order(id, count - 1) }
}

pub fn Batches.count(self) -> Size { @ends.size }

pub fn Batches.at(self, number: Size) -> [StretchId] {
  require number < @ends.size
  claim result.all_distinct(id => id)

  @order[(if number == 0 { 0 } else { @ends[number - 1] })..@ends[number]]
}

// Returns, for each stretch, whether it was chosen for a batch that it isn't in.
pub fn Batches.outsiders(self, plans: [Plan]) -> List<Bool> {
  var batch_of: List<u32?> = List.filled(plans.size, none)
  var is_outsider = List.filled(plans.size, false)
  for number in 0..@count() {
    for id in @at(number) { batch_of[id] = u32(number) }
  }

  for id, plan in plans {
    for chosen in plan.chosen() {
      is_outsider[chosen] = is_outsider[chosen] | (batch_of[chosen] != batch_of[id])
    }
  }

  is_outsider
}

// Takes the stretches that need comparing. No group is expected to need more than `max_size` bytes
// of a pool, unless it's one stretch, and groups are added to a batch until it needs `batch_size`.
// Stretches that are in `bands` are kept as they are there, and come first.
pub fn gather(
  plans: [Plan],
  max_size: Size,
  batch_size: Size,
  bands: [List<StretchId>] = [],
) -> Batches {
  proved require choose_earlier(plans)

  // Every stretch that needs comparing is in a batch.
  claim every id: StretchId {
    if plans.get(id) is some(plan) and plan.needs_comparing() { result.has(id) }
  }

  var groups = Groups {
    parents: List.filled_by(plans.size, id => StretchId(id)),
    sizes: plans.map(plan => plan.pool_size),
  }

  // The strongest links come first, so those that don't fit are the ones that matter least.
  for weakness in 0..=weakest_link {
    for id, plan in plans {
      for k, chosen in plan.chosen() {
        if plan.weaknesses[k] == weakness { groups.join(StretchId(id), chosen, max_size) }
      }
    }
  }

  for id in 0..plans.size { groups.parents[id] = groups.leader_of(StretchId(id)) }
  turns = turns_in(bands)
  var order = by_descent(plans), ends = List<Size>(), filled = 0
  order.retain(id => plans[id].needs_comparing())
  spec unsorted = order
  order.sort_by_int(id => turns.get(id)?.rank else Int(groups.parents[id]))
  proof permutation_distinct(order, unsorted, id => id)
  for i, id in order {
    invariant is_rising(ends) and every end in ends { end <= i }
    invariant if i == order.size { (ends.last() else 0) == i }

    (leader, band) = (groups.parents[id], turns.get(id)?.band)
    is_last = i + 1 == order.size
    if not is_last
        and turns.get(order[i + 1])?.band == band
        and (band is not none or groups.parents[order[i + 1]] == leader) {
      continue
    }

    filled += groups.sizes[leader]
    if filled >= batch_size or band is not none or is_last {
      ends.push(i + 1)
      filled = 0
    }
  }

  batches = Batches { order, ends }
  prove every id in batches.order { batches.has(id) } by {
    batches.cover_order(id, batches.ends.size)
  }

  batches
}

// Ranks are negative, so that they come before every stretch's number.
type Turn { band: Size, rank: Int }

fn turns_in(bands: [List<StretchId>]) -> Map<StretchId, Turn> {
  var turns = Map<StretchId, Turn>(), rank = -bands.sum(band => band.size)
  for band, ids in bands {
    for id in ids {
      turns[id] = Turn { band, rank }
      rank += 1
    }
  }

  turns
}

// Takes each stretch's first choice as its parent, and lists that forest depth first. The latest
// child goes first, since it's most likely the next revision, which then finds its parent's chunks
// still in the processor's cache.
fn by_descent(plans: [Plan]) -> List<StretchId> {
  proved require choose_earlier(plans)
  claim result.all_distinct(id => id)
  claim every id in 0..plans.size {
    any listed in result { listed == id }
  }

  // This is first the size of each stretch's tree, and then the end of what's free in its range.
  var room = List.filled(plans.size, u32(1))
  for id, plan in reverse plans {
    invariant every other in 0..plans.size { room[other] == 1 + size_below(plans, other, id) }

    if plan.chosen() is [parent, ..] { room[parent] += room[id] }
  }

  var order = List.filled(plans.size, StretchId(0)), filled: u32 = 0
  spec var places: List<Int> = []
  prove every id in 0..plans.size { room[id] == 1 + size_below(plans, id, id + 1) }

  for id, plan in plans {
    invariant room.size == order.size == plans.size and places.size == id
    invariant every later in id..plans.size {
      room[later] == 1 + size_below(plans, later, later + 1)
    }

    // A listed stretch is at the start of its range, and the rest is just enough for the trees
    // that are still to go below it.
    invariant every listed, place in places {
      order.get(place) == StretchId.of(listed)
        and 0 <= place < order.size
        and room[listed] == place + 1 + size_below(plans, listed, id)
        and room[listed] <= filled
    }

    invariant every a in 0..id {
      every b in 0..a { room[a] <= places[b] or room[b] <= places[a] }
    }

    tree_size = room[id]
    if plan.chosen() is [parent, ..] {
      room[id] = room[parent]
      room[parent] -= tree_size
    } else {
      filled += tree_size
      room[id] = filled
    }

    order[room[id] - tree_size] = StretchId(id)
    spec places = places + [room[id] - tree_size]
  }

  proof pigeonhole_in_range(places, place => place, 0, order.size)
  prove every id, place in places { order[place] == id }
  order
}

// The size of the trees of those children of `parent` that are numbered `from` or more.
spec fn size_below(plans: [Plan], parent: Int, from: Int) -> Int {
  decreases max(plans.size - from, 0)
  claim result >= 0

  if from < 0 or from >= plans.size { return 0 }
  is_child = plans[from].chosen() is [first, ..] and first == parent
  size_below(plans, parent, from + 1)
    + if is_child { 1 + size_below(plans, from, from + 1) } else { 0 }
}

// A union-find forest. A group's leader is its earliest stretch, which has the size of them all.
type Groups { parents: List<StretchId>, sizes: List<u32> }

fn Groups.leader_of(edit self, stretch: StretchId) -> StretchId {
  var id = stretch
  while @parents[id] != id {
    @parents[id] = @parents[@parents[id]]
    id = @parents[id]
  }

  id
}

fn Groups.join(edit self, a: StretchId, b: StretchId, max_size: Size) {
  if @parents[a] == @parents[b] { return }
  (leader_a, leader_b) = (@leader_of(a), @leader_of(b))
  size = Int(@sizes[leader_a]) + @sizes[leader_b]
  if leader_a == leader_b or size > max_size { return }
  @parents[max(leader_a, leader_b)] = min(leader_a, leader_b)
  @sizes[min(leader_a, leader_b)] = u32(size)
}
