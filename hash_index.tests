// Few of these are different, so homes and tags collide, and items run off the end of the slots.
type Hash = zero | same_home | same_tag | last_home

table bits_of(hash: Hash) -> u64 {
  :zero      => 0
  :same_home => 1
  :same_tag  => u64(1) << 60
  :last_home => u64.max_value()
}

test "every item is found, however the hashes collide" (hashes: List<Hash>) {
  var index = HashIndex(0)
  for hash in hashes { index.add(bits_of(hash)) }
  for wanted, hash in hashes {
    expect index.find(bits_of(hash), number => number == wanted) == wanted
    expect index.find(bits_of(hash), _ => false) is none
  }
}

test "an index has the room that was asked for" {
  room = each(0, 12, 13, 1000)
  var index = HashIndex(room)
  for i in 0..room {
    expect not index.is_full()
    index.add(u64(i) *% 0x9e37_79b9_7f4a_7c15)
  }
}
