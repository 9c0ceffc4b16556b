// Gathers stretches that are compared with each other into groups that fit in a pool, such as all
// the forms from one template. Then each stretch is read about once, however many others chose it.
//
// The groups only affect the time that's taken. A stretch that's chosen from outside its own group
// is simply read again.
import ./stretches { StretchId }
import ./survey { Plan, choose_earlier, weakest_link }

// A union-find forest. A group's leader is its earliest stretch, which has the size of them all.
pub type Groups { parents: List<StretchId>, sizes: List<u32> }

// No group is expected to need more than `max_size` bytes of a pool, unless it's one stretch.
pub fn Groups.new(plans: [Plan], max_size: Size) -> Groups {
  var groups = Groups {
    parents: List.filled_by(plans.size, id => StretchId(id)),
    sizes: plans.map(plan => plan.pool_size),
  }

  // The strongest links come first, so those that don't fit are the ones that matter least.
  for weakness in 0..=weakest_link {
    for id, plan in plans {
      for k, chosen in plan.chosen() {
        if plan.weaknesses[k] == weakness { groups.join(StretchId(id), chosen, max_size) }
      }
    }
  }

  // From here on, each stretch's parent is its leader.
  for id in 0..plans.size { groups.parents[id] = groups.find_leader(StretchId(id)) }
  groups
}

pub fn Groups.leader_of(self, stretch: StretchId) -> StretchId { @parents[stretch] }

// Returns about how much of a pool the stretch's whole group needs.
pub fn Groups.size_of(self, stretch: StretchId) -> Size { @sizes[@leader_of(stretch)] }

fn Groups.find_leader(edit self, stretch: StretchId) -> StretchId {
  var id = stretch
  while @parents[id] != id {
    @parents[id] = @parents[@parents[id]]
    id = @parents[id]
  }

  id
}

fn Groups.join(edit self, a: StretchId, b: StretchId, max_size: Size) {
  if @parents[a] == @parents[b] { return }
  (leader_a, leader_b) = (@find_leader(a), @find_leader(b))
  size = Int(@sizes[leader_a]) + @sizes[leader_b]
  if leader_a == leader_b or size > max_size { return }
  @parents[max(leader_a, leader_b)] = min(leader_a, leader_b)
  @sizes[min(leader_a, leader_b)] = u32(size)
}

// Takes each stretch's first choice as its parent, and lists that forest depth first. The latest
// child goes first, since it's most likely the next revision, which then finds its parent's chunks
// still in the processor's cache.
pub fn by_descent(plans: [Plan]) -> List<StretchId> {
  proved require choose_earlier(plans)
  claim result.all_distinct(id => id)
  claim every id in 0..plans.size {
    any listed in result { listed == id }
  }

  // This is first the size of each stretch's tree, and then the end of what's free in its range.
  var room = List.filled(plans.size, u32(1))
  for id, plan in reverse plans {
    invariant every other in 0..plans.size { room[other] == 1 + size_below(plans, other, id) }

    if plan.chosen() is [parent, ..] { room[parent] += room[id] }
  }

  var order = List.filled(plans.size, StretchId(0)), filled: u32 = 0
  spec var places: List<Int> = []
  prove every id in 0..plans.size { room[id] == 1 + size_below(plans, id, id + 1) }

  for id, plan in plans {
    invariant room.size == order.size == plans.size and places.size == id
    invariant every later in id..plans.size {
      room[later] == 1 + size_below(plans, later, later + 1)
    }

    // A listed stretch is at the start of its range, and the rest is just enough for the trees
    // that are still to go below it.
    invariant every listed, place in places {
      order.get(place) == StretchId.of(listed)
        and 0 <= place < order.size
        and room[listed] == place + 1 + size_below(plans, listed, id)
        and room[listed] <= filled
    }

    invariant every a in 0..id {
      every b in 0..a { room[a] <= places[b] or room[b] <= places[a] }
    }

    tree_size = room[id]
    if plan.chosen() is [parent, ..] {
      room[id] = room[parent]
      room[parent] -= tree_size
    } else {
      filled += tree_size
      room[id] = filled
    }

    order[room[id] - tree_size] = StretchId(id)
    spec places = places + [room[id] - tree_size]
  }

  proof pigeonhole_in_range(places, place => place, 0, order.size)

  // Each stretch is still where it was put.
  prove every id, place in places { order[place] == id }
  order
}

// The size of the trees of those children of `parent` that are numbered `from` or more.
spec fn size_below(plans: [Plan], parent: Int, from: Int) -> Int {
  decreases max(plans.size - from, 0)
  claim result >= 0

  if from < 0 or from >= plans.size { return 0 }
  is_child = plans[from].chosen() is [first, ..] and first == parent
  size_below(plans, parent, from + 1)
    + if is_child { 1 + size_below(plans, from, from + 1) } else { 0 }
}
