// Sets of roots and of objects, each kept in one word.
part of heapname

// One bit for each root.
type RootSet = u32

// One bit for each id. It means something only if the sketch has fewer than `tangle_room` objects.
type IdSet = u64

const tangle_room = 64

inline fn id_bit(id: Id) -> IdSet { u64(1) << (id % tangle_room) }

// Tests at least `count` roots, in a few vector steps.
inline fn roots_where(count: Int, test: fn(Slot) -> Bool) -> RootSet {
  claim every root in 0..min(count, max_roots) { has_bit(result, root) == test(root) }

  var roots: RootSet = 0
  if count <= 8 {
    for k in 0..8 {
      roots |= if test(k) { u32(1) << k } else { 0 }
    }
  } else if count <= 16 {
    for k in 0..16 {
      roots |= if test(k) { u32(1) << k } else { 0 }
    }
  } else {
    for k in 0..max_roots {
      roots |= if test(k) { u32(1) << k } else { 0 }
    }
  }

  roots
}

// The positions of a mask's set bits, from the lowest.
type SetBits { rest: u64 }

fn set_bits(mask: u64) -> SetBits { SetBits { rest: mask } }

SetBits is Iterator {
  inline fn next(edit self) -> masks.Lane64? {
    claim result is none or @rest < old @rest
    claim match result {
      none => old @rest == 0 and @rest == 0
      some(bit) => has_bit(old @rest, bit)
        and (every lower in 0..bit { not has_bit(old @rest, lower) })
        and every other in 0..64 {
          has_bit(@rest, other) == (has_bit(old @rest, other) and other != bit)
        }
    }

    if @rest == 0 { return none }
    position = @rest.trailing_zeros()
    @rest &= @rest - 1
    position
  }
}
