# Reviews

## 2027-01-09, at d2812e6
One bug was found, and it's about speed. No wrong answer, lost data or panic was seen.

### Bug: a dozen interchangeable roots can make `collect` thousands of times slower
**Input.** The kinds are a cell `[:value]`, a list node `[:link, :link]` and a piece `[:link]`, in
that order. There are 12 roots in one group, and no others. The board is a list of blank cells. Each
root leads to its own piece. Six pieces have been placed, and link to six different cells. The other
six are waiting, and link to the head of the board.

```stet
fn half_placed(cell_count: Size) -> ObjectHeap {
  var heap = ObjectHeap(Schema {
    kinds: [[:value], [:link, :link], [:link]],
    roots: List.filled(12, Root.interchangeable(0)),
  })

  cells = List.filled_by(cell_count, _ => heap.add(0))
  var board: Ref? = none
  for cell in reverse cells {
    node = heap.add(1)
    heap.set_link(node, 0, cell)
    heap.set_link(node, 1, board)
    board = node
  }

  for root in 0..12 {
    piece = heap.add(2)
    heap.set_link(piece, 0, if root < 6 { cells[root] } else { board })
    heap.set_root(root, piece)
  }

  heap
}
```

**The right answer** is a name in microseconds, as the heaps beside it in the table get. SPEC.md says
that collecting "must stay quick enough to run after every move", and rule 6 of NOTES.md says that
this holds for "about a dozen interchangeable roots, even if they all look alike". README.md does
advise a fixed root for a shared board, but it gives 7 µs for 8 identical roots without one, and
warns of exponential time only for "dozens".

**What it did.** One `collect` took:

| Pieces | 16 cells | 64 cells | 400 cells |
|-|-|-|-|
| 6 placed and 6 waiting | **5 ms** | **20 ms** | **120 ms** |
| 5 placed and 7 waiting | 1 ms | 4 ms | 23 ms |
| 7 placed and 5 waiting | 5 µs | 15 µs | 85 µs |
| 6 and 6, with the first two kinds swapped in the schema | 5 µs | 18 µs | 99 µs |
| 6 and 6, with a fixed root for the board too | 1 µs | 2 µs | 7 µs |

Restoring the heap first halves the time at best. On 64 cells, 7 and 7 took 0.15 s, 8 and 8 took
1.4 s, and 9 and 9 took 13 s.

A logged search on 16 cells, which starts with all 12 waiting and places one on any empty cell until
six are placed, has 14,893 positions and 79,104 moves. It took **120 s**, and 0.03 s with the fixed
root. The counts were right both times.

### For the owner to decide
README.md or NOTES.md names each of these gaps. Each was tried, and could hurt a user.
- **A `Ref` from before a restore silently means another object.** Two fixed roots led to objects
  with the values 20 and 10, which were added in the other order. After a restore of that heap's own
  name, the `Ref` for the 10 read 20.
- **A name has no checksum or schema.** With one bit flipped, that name was restored with 21 for the
  20. It was also accepted by a heap of another schema. That matters if names are saved or sent.
- **Replacing every step of a long route takes quadratic time,** because of the check for a circle
  (the open question in NOTES.md). It took 0.4 s for 20,000 steps, and 9 s for 100,000.
- **Many roots that share are slow, and nothing limits the time.** A grid of 64 identical ones took
  8 s, a chain of 1,000 identical ones 34 s, and a chain of 100,000 different ones 53 s and 2.7 GB.

### What else was tried
All of it was through a separate project that added the package.
- 60,000 random schemas with up to 35 roots, and heaps made of repeated patterns so that roots tie,
  with the least and greatest Ints, ignored fields and garbage. Each heap was paired with a shuffled
  copy, and the pairing was checked through the getters and against a new collector's.
- Twelve rounds on each of those, of restoring, moving, entering, pairing and replacing a step, with
  the log checked against a plain model. Each round also restored a cut or altered name.
- A schema with no kinds or roots, relabeled groups, and the least and greatest Ints as positions.
- README.md's three examples, the demo and the four benchmark searches, which gave the stated
  answers and kept to rule 13's memory.
- Pairing's time against two collections, from no objects to five million. It was 1.4 to 3.3 times
  as long, but 4.3 for 100,000 fixed roots and 4.9 for a chain of five million. That's over
  README.md's "one to three times", though still rule 12's "a few".
