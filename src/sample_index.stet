// A flat hash table of limited size, from sampled fingerprints to the latest stretches that had
// them.
//
// A fingerprint's rank comes from its leading zero bits, and it's sampled if that reaches the
// index's level. So content decides what's sampled, and each level keeps half of the one before.
import splitmix
import ./probing { is_passed }
import ./stretches { StretchId }

// One chunk in 8 is sampled until the table first fills.
pub const first_level = 3

// The size of a Slot in memory. No claim can tell that, so a test measures it.
pub const slot_bytes = 24

const max_holders = 3

pub type SlotCount = Size where it >= 2

// Returns as many slots as fit in `memory`, unless fewer would hold every chunk that there can be.
pub fn slots_within(memory: Size, most_chunks: Size) -> SlotCount {
  require memory >= 2 * slot_bytes
  claim result * slot_bytes <= memory
  claim result == memory / slot_bytes or result * 3 / 4 >= most_chunks

  min(memory / slot_bytes, most_chunks * 4 / 3 + 2)
}

// A sample, and the latest stretches that had it, newest first. An empty slot has none.
pub type Slot {
  fingerprint: u64 = 0,
  latest: [StretchId; max_holders] = [0; max_holders],
  holder_count: u8 = 0,
  rank: u8 = 0,
  era: Bool = false,  // differs from the index's while the sample is waiting to be moved
}

fn Slot.is_empty(self) -> Bool { @holder_count == 0 }

fn Slot.holders(self) -> [StretchId] { @latest[..@holder_count] }

fn Slot.add_holder(edit self, stretch: StretchId) {
  for i in reverse 1..max_holders { @latest[i] = @latest[i - 1] }
  @latest[0] = stretch
  @holder_count = min(@holder_count + 1, max_holders)
}

// An earlier stretch has one of a new stretch's samples, which are numbered from 0.
pub data Hit { stretch: StretchId, sample: Size }

pub type Index {
  pub readonly slots: List<Slot>,
  pub readonly max_slots: SlotCount,
  pub readonly sample_count: Size = 0,
  pub readonly level: Size = first_level,
  era: Bool = false,
  salt: u64,  // is drawn for each run, and affects only where the samples are put
}
  claim 0 < @slots.size <= @max_slots
  claim @sample_count == @slots.count(slot => not slot.is_empty())
  claim every slot in @slots { slot.is_empty() or slot.is_placed(@era) }
  claim are_different(@slots) and can_find_placed(@slots, @salt, @era, @level)

spec fn Slot.is_placed(self, era: Bool) -> Bool { not @is_empty() and @era == era }

// No sample has two slots.
spec fn are_different(slots: [Slot]) -> Bool {
  every a in 0..slots.size {
    every b in 0..a {
      slots[a].is_empty() or slots[b].is_empty() or slots[a].fingerprint != slots[b].fingerprint
    }
  }
}

// A sample that's in its place ranks at the level, and a search for it passes only such samples.
spec fn can_find_placed(slots: [Slot], salt: u64, era: Bool, level: Int) -> Bool {
  slots.size <= 1 << 56 and every place, slot in slots {
    if slot.is_placed(era) {
      slot.rank >= level and every other in 0..slots.size {
        if is_passed(other, home_of(slot.fingerprint, salt, slots.size), place) {
          slots[other].is_placed(era)
        }
      }
    }
  }
}

// Each sample of `before` that ranks at the level is still there, with the same holders and rank.
spec fn keeps_samples(slots: [Slot], before: [Slot], level: Int) -> Bool {
  every was in before {
    if not was.is_empty() and was.rank >= level {
      any slot in slots { slot.is_same_sample(was) }
    }
  }
}

spec fn Slot.is_same_sample(self, other: Slot) -> Bool {
  @fingerprint == other.fingerprint
    and @rank == other.rank
    and @latest == other.latest
    and @holder_count == other.holder_count
}

spec fn has_sample(slots: [Slot], fingerprint: u64, rank: Int) -> Bool {
  any slot in slots {
    not slot.is_empty() and slot.fingerprint == fingerprint and slot.rank >= rank
  }
}

spec fn has_samples_of(slots: [Slot], before: [Slot], level: Int) -> Bool {
  every was in before {
    if not was.is_empty() and was.rank >= level { has_sample(slots, was.fingerprint, was.rank) }
  }
}

spec fn has_entered(slots: [Slot], samples: [u64], bonus: Int, level: Int) -> Bool {
  every fingerprint in samples {
    rank = fingerprint.leading_zeros() + bonus
    if rank >= level { has_sample(slots, fingerprint, rank) }
  }
}

// Room that's set aside takes no memory until it's used, but asking for more than the machine has
// would stop the program. A list that outgrows this much is remapped by Linux, and not copied.
const most_set_aside = (256 << 20) / slot_bytes

// The table starts small. Room is set aside for it, so that growing never needs two tables at once.
pub fn Index.new(max_slots: SlotCount) -> Index {
  claim result.slots.size <= result.max_slots == max_slots

  var slots = List<Slot>()
  slots.reserve(min(max_slots, most_set_aside))
  slots.grow_to(min(max_slots, 64), Slot {})
  Index { slots, max_slots, salt: u64(Random.below(Int.max_value())) }
}

// A quarter of the slots stay empty, so that linear probing is short and always ends.
pub fn Index.capacity(self) -> Size { @slots.size * 3 / 4 }

spec fn is_overfull(sample_count: Int, slot_count: Int) -> Bool {
  4 * sample_count > 3 * slot_count
}

// Enters a new stretch's samples, which all differ, and sets `hits` to the earlier stretches that
// they pointed to. Their ranks are raised by `bonus`, which is the stretch's head start. Returns
// how many of them rank at the index's level.
pub fn Index.add_stretch(
  edit self,
  stretch: StretchId,
  samples: [u64],
  bonus: Size,
  edit hits: List<Hit>,
) -> Size {
  // The table stays within its limit, and sampling never gets denser.
  claim @max_slots == old @max_slots and @level >= old @level
  claim @slots.size <= max(old @slots.size, @max_slots)

  // It only gets sparser once the table is as large as it may be, and these samples could fill it.
  claim @level == old @level
    or (@slots.size == @max_slots and is_overfull(old @sample_count + samples.size, @max_slots))

  // Every sample that ranks at the level is kept, whether it's old or new.
  claim has_samples_of(@slots, old @slots, @level) and has_entered(@slots, samples, bonus, @level)

  // Even if a sample were given twice, it wouldn't point to the new stretch itself.
  claim every hit in hits { hit.stretch < stretch }

  for fingerprint in samples { @slots.prefetch(home_of(fingerprint, @salt, @slots.size)) }
  hits.clear()
  var sample: Size = 0
  for i, fingerprint in samples {
    invariant has_samples_of(@slots, old @slots, @level)
      and has_entered(@slots, samples[..i], bonus, @level)

    rank = u8(fingerprint.leading_zeros() + bonus)
    position = @admit(fingerprint, rank) else continue
    for holder in @slots[position].holders() {
      if holder < stretch { hits.push(Hit { stretch: holder, sample }) }
    }

    @enter(position, fingerprint, rank, stretch)
    sample += 1
  }

  sample
}

// A short stretch, such as a one-page form, might have no sample at all at the usual rate. So its
// ranks are raised, until it can expect 8 samples at the first level or all its chunks are sampled.
// Only different chunks count, since a stretch that's mostly padding has as few chances.
pub fn head_start(different_chunks: Size) -> Size {
  Int(different_chunks < 16) + Int(different_chunks < 32) + Int(different_chunks < 64)
}

// Picks out samples, so that the index, which all the cores wait for, sees only those. Its memory
// is kept from one stretch to the next.
pub type Sampler {
  seen: List<u32> = [],  // a hash table of positions in `different`, plus one
  different: List<u64> = [],
}

pub fn Sampler.new() -> Sampler { Sampler {} }

// Adds those of a stretch's fingerprints that rank at the first level to `samples`, once each.
// Returns how many different fingerprints it has in all.
pub fn Sampler.add_samples(edit self, fingerprints: [u64], edit samples: List<u64>) -> Size {
  mask = (8 << u64(fingerprints.size).bit_width()) - 1
  @seen.clear()
  @seen.grow_to(mask + 1, 0)
  @different.clear()
  for fingerprint in fingerprints {
    var slot = Int(u32.wrap(fingerprint)) & mask
    while @seen[slot] != 0 and @different[@seen[slot] - 1] != fingerprint {
      slot = (slot + 1) & mask
    }

    if @seen[slot] != 0 { continue }
    @different.push(fingerprint)
    @seen[slot] = u32(@different.size)
  }

  // Every fingerprint is stored, and only a sample is kept, since a branch would be mispredicted.
  least_zeros = first_level - head_start(@different.size)
  var end = samples.size
  samples.grow_by(@different.size, 0)
  for fingerprint in @different {
    samples[end] = fingerprint
    end += Int(fingerprint.leading_zeros() >= least_zeros)
  }

  samples.truncate(end)
  @different.size
}

// Returns the position of the fingerprint's slot, or of an empty one that it may have. Returns none
// if it isn't sampled, which may be because the table has just filled.
fn Index.admit(edit self, fingerprint: u64, rank: u8) -> Size? {
  claim (result is none) == (rank < @level)
  claim if result is some(position) { @is_place_for(position, fingerprint) }
  claim @level >= old @level and @slots.size >= old @slots.size and @max_slots == old @max_slots
  claim @level == old @level
    or (@slots.size == @max_slots and is_overfull(old @sample_count + 1, @max_slots))
  claim @sample_count <= old @sample_count
  claim keeps_samples(@slots, old @slots, @level)

  while rank >= @level {
    position = @position_for(fingerprint)
    if not @slots[position].is_empty() or @sample_count < @capacity() { return position }
    @make_room()
  }

  none
}

// Makes `stretch` the latest holder of a sample that has been admitted.
inline fn Index.enter(edit self, position: Size, fingerprint: u64, rank: u8, stretch: StretchId) {
  proved require @is_place_for(position, fingerprint) and rank >= @level
  claim has_samples_of(@slots, old @slots, 0) and has_sample(@slots, fingerprint, rank)
  claim @slots.size == old @slots.size and @sample_count <= old @sample_count + 1

  edit slot = @slots[position]
  if slot.is_empty() {
    slot = Slot { fingerprint, era: @era }
    @sample_count += 1
  }

  slot.add_holder(stretch)
  slot.rank = max(slot.rank, rank)
}

// The slot has this fingerprint, or else none has, and it's the first empty one in its search.
spec fn Index.is_place_for(self, position: Int, fingerprint: u64) -> Bool {
  0 <= position < @slots.size
    and (@slots[position].is_empty() or @slots[position].fingerprint == fingerprint)
    and every other, slot in @slots {
      (if not slot.is_empty() and slot.fingerprint == fingerprint { other == position })
        and (if is_passed(other, home_of(fingerprint, @salt, @slots.size), position) {
          not slot.is_empty()
        })
    }
}

// Returns the position of the slot with this fingerprint, or of the empty one where it would go.
fn Index.position_for(self, fingerprint: u64) -> Size {
  claim @is_place_for(result, fingerprint)

  var position = home_of(fingerprint, @salt, @slots.size)
  while not @slots[position].is_empty() and @slots[position].fingerprint != fingerprint {
    invariant every other, slot in @slots {
      if is_passed(other, home_of(fingerprint, @salt, @slots.size), position) {
        not slot.is_empty() and slot.fingerprint != fingerprint
      }
    }

    position = after(position, @slots.size)
  }

  position
}

// Files can be made to have any fingerprints. Without the salt, they could all be aimed at one
// slot, and each search would pass all the samples before it.
fn home_of(fingerprint: u64, salt: u64, slot_count: Size) -> Size {
  claim result < max(slot_count, 1)

  Int(splitmix.mix(fingerprint ^ salt).mul_high(u64(slot_count)))
}

fn after(position: Size, slot_count: Size) -> Size {
  if position + 1 == slot_count { 0 } else { position + 1 }
}

// Grows the table if it may, and otherwise halves the sampling rate. Then each sample that still
// ranks is moved to its new place, where it may displace one that's waiting to be moved.
fn Index.make_room(edit self) {
  // So the rate is never halved again if the last halving left room.
  proved require is_overfull(@sample_count + 1, @slots.size)
  claim @slots.size >= old @slots.size and @sample_count <= old @sample_count
  claim @level == old @level + Int(old @slots.size == @max_slots)

  // It forgets nothing that the sparser sample includes.
  claim keeps_samples(@slots, old @slots, @level)

  old_size = @slots.size
  if old_size < @max_slots {
    added = min(old_size / 2, @max_slots - old_size)
    @slots.reserve_exact(added)
    @slots.grow_by(added, Slot {})
  } else {
    @level += 1
  }

  @era = not @era
  spec size = @slots.size
  for from in reverse 0..old_size {
    // A sample that has been placed never moves again, so the search for it stays unbroken.
    invariant are_different(@slots) and can_find_placed(@slots, @salt, @era, @level)

    while not @slots[from].is_empty() and @slots[from].era != @era {
      // The count stays right as samples are moved or dropped.
      invariant @slots.size == size and @sample_count == @slots.count(slot => not slot.is_empty())
      invariant every slot in @slots[from + 1..] { slot.is_empty() or slot.is_placed(@era) }

      // Each move is a swap, so only a sample that no longer ranks is ever dropped.
      invariant keeps_samples(@slots, old @slots, @level)

      slot = replace(edit @slots[from], Slot {})
      if slot.rank < @level {
        @sample_count -= 1
        break
      }

      var to = home_of(slot.fingerprint, @salt, @slots.size)
      while not @slots[to].is_empty() and @slots[to].era == @era {
        invariant every other in 0..size {
          if is_passed(other, home_of(slot.fingerprint, @salt, size), to) {
            @slots[other].is_placed(@era)
          }
        }

        to = after(to, @slots.size)
      }

      @slots[from] = @slots[to]
      @slots[to] = Slot { ..slot, era: @era }
    }
  }
}
