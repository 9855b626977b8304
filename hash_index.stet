// Finds items by their hashes, in one word for each slot. It keeps only their numbers, so its owner
// stores the items in any form that it likes, and says which one is wanted.

// A slot has an item's number and a tag, which is a few more bits of its hash. So most other items
// are passed over without being looked at.
const tag_count = 1 << 12
const empty = -1

// An item is in the first slot that was empty, from its home on. There's no wrapping round, and the
// list just grows if an item runs off its end.
pub type HashIndex {
  slots: List<Int>,
  home_bits: HomeBits,
  pub readonly size: Size = 0,

  // Each item's hash, and its slot.
  pub readonly hashes: ProofOnly<List<u64>> = proof_only([]),
  places: ProofOnly<List<Int>> = proof_only([]),
}
  claim @hashes.size == @size and @places.size == @size
  claim every slot in @slots { empty <= slot < @size * tag_count }
  claim every number, place in @places {
    home_of(@hashes[number], @home_bits) <= place < @slots.size
      and @slots[place] == number * tag_count + tag_of(@hashes[number])
      and every at in home_of(@hashes[number], @home_bits)..place { @slots[at] != empty }
  }

type HomeBits = Int where 4 <= it <= 62

// Makes an empty index with room for this many items.
pub fn HashIndex.new(room: Size) -> HashIndex {
  claim result.size == 0

  var home_bits: HomeBits = 4
  while room_in(home_bits) < room { home_bits += 1 }
  HashIndex { slots: List.filled(1 << home_bits, empty), home_bits }
}

fn room_in(home_bits: HomeBits) -> Int { (1 << home_bits) / 4 * 3 }

// A full index still works, but gets slower with each item.
pub fn HashIndex.is_full(self) -> Bool { @size >= room_in(@home_bits) }

// Returns the number of a wanted item that has this hash.
pub inline fn HashIndex.find(self, hash: u64, is_wanted: fn(Size) -> Bool) -> Size? {
  claim match result {
    some(number) => number < @size and is_wanted(number)
    none => every number, other in @hashes { other != hash or not is_wanted(number) }
  }

  var at = home_of(hash, @home_bits)
  while at < @slots.size and @slots[at] != empty {
    // No wanted item has been passed, and none can lie beyond an empty slot.
    invariant every number, other in @hashes {
      other != hash or at <= @places[number] or not is_wanted(number)
    }

    number = @slots[at] / tag_count
    if @slots[at] % tag_count == tag_of(hash) and is_wanted(number) { return number }
    at += 1
  }

  none
}

// Adds an item, which gets the next number.
pub fn HashIndex.add(edit self, hash: u64) {
  claim @hashes == old @hashes + [hash]

  var at = home_of(hash, @home_bits)
  while at < @slots.size and @slots[at] != empty { at += 1 }
  @slots.grow_to(at + 1, empty)
  @slots[at] = @size * tag_count + tag_of(hash)
  @size += 1
  @hashes = proof_only(@hashes + [hash])
  @places = proof_only(@places + [at])
}

fn home_of(hash: u64, home_bits: HomeBits) -> Int { Int(hash >> (64 - home_bits)) }
fn tag_of(hash: u64) -> Int { Int(hash % tag_count) }
