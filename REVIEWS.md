# Reviews

## 2027-01-09, at d2812e6
One bug was found, and it's about speed. No wrong answer, lost data or panic was seen.

### Bug: a dozen interchangeable roots can make `collect` thousands of times slower
**Input.** The kinds are a cell `[:value]`, a list node `[:link, :link]` and a piece `[:link]`, in
that order. There are 12 roots in one group, and no others. The board is a list of blank cells. Each
root leads to its own piece. Six pieces have been placed, and link to six different cells. The other
six are waiting, and link to the head of the board.

```stet
fn half_placed(cell_count: Size) -> ObjectHeap {
  var heap = ObjectHeap(Schema {
    kinds: [[:value], [:link, :link], [:link]],
    roots: List.filled(12, Root.interchangeable(0)),
  })

  cells = List.filled_by(cell_count, _ => heap.add(0))
  var board: Ref? = none
  for cell in reverse cells {
    node = heap.add(1)
    heap.set_link(node, 0, cell)
    heap.set_link(node, 1, board)
    board = node
  }

  for root in 0..12 {
    piece = heap.add(2)
    heap.set_link(piece, 0, if root < 6 { cells[root] } else { board })
    heap.set_root(root, piece)
  }

  heap
}
```

**The right answer** is a name in microseconds, as the heaps beside it in the table get. SPEC.md says
that collecting "must stay quick enough to run after every move", and rule 6 of NOTES.md says that
this holds for "about a dozen interchangeable roots, even if they all look alike". README.md does
advise a fixed root for a shared board, but it gives 7 µs for 8 identical roots without one, and
warns of exponential time only for "dozens".

**What it did.** One `collect` took:

| Pieces | 16 cells | 64 cells | 400 cells |
|-|-|-|-|
| 6 placed and 6 waiting | **5 ms** | **20 ms** | **120 ms** |
| 5 placed and 7 waiting | 1 ms | 4 ms | 23 ms |
| 7 placed and 5 waiting | 5 µs | 15 µs | 85 µs |
| 6 and 6, with the first two kinds swapped in the schema | 5 µs | 18 µs | 99 µs |
| 6 and 6, with a fixed root for the board too | 1 µs | 2 µs | 7 µs |

Restoring the heap first halves the time at best. On 64 cells, 7 and 7 took 0.15 s, 8 and 8 took
1.4 s, and 9 and 9 took 13 s.

A logged search on 16 cells, which starts with all 12 waiting and places one on any empty cell until
six are placed, has 14,893 positions and 79,104 moves. It took **120 s**, and 0.03 s with the fixed
root. The counts were right both times.

### For the owner to decide
README.md or NOTES.md names each of these gaps. Each was tried, and could hurt a user.
- **A `Ref` from before a restore silently means another object.** Two fixed roots led to objects
  with the values 20 and 10, which were added in the other order. After a restore of that heap's own
  name, the `Ref` for the 10 read 20.
- **A name has no checksum or schema.** With one bit flipped, that name was restored with 21 for the
  20. It was also accepted by a heap of another schema. That matters if names are saved or sent.
- **Replacing every step of a long route takes quadratic time,** because of the check for a circle
  (the open question in NOTES.md). It took 0.4 s for 20,000 steps, and 9 s for 100,000.
- **Many roots that share are slow, and nothing limits the time.** A grid of 64 identical ones took
  8 s, a chain of 1,000 identical ones 34 s, and a chain of 100,000 different ones 53 s and 2.7 GB.

### What else was tried
All of it was through a separate project that added the package.
- 60,000 random schemas with up to 35 roots, and heaps made of repeated patterns so that roots tie,
  with the least and greatest Ints, ignored fields and garbage. Each heap was paired with a shuffled
  copy, and the pairing was checked through the getters and against a new collector's.
- Twelve rounds on each of those, of restoring, moving, entering, pairing and replacing a step, with
  the log checked against a plain model. Each round also restored a cut or altered name.
- A schema with no kinds or roots, relabeled groups, and the least and greatest Ints as positions.
- README.md's three examples, the demo and the four benchmark searches, which gave the stated
  answers and kept to rule 13's memory.
- Pairing's time against two collections, from no objects to five million. It was 1.4 to 3.3 times
  as long, but 4.3 for 100,000 fixed roots and 4.9 for a chain of five million. That's over
  README.md's "one to three times", though still rule 12's "a few".

## 2027-01-09, at 7c84685
This looked where the review above didn't. It found one more input that breaks rule 6, less badly
than that review's bug, which is still open. No wrong answer, lost data or panic was seen in the
package.

### Bug: a dozen equal stacks that share their lower parts make `collect` hundreds of times slower
**Input.** Twelve interchangeable roots each lead to a linked stack. The stacks have the same height
and colors, and each forks from the first at a different level, as copy-on-write lists can. There's
no board, and only one kind.

```stet
fn forked_stacks(count: Size, height: Size) -> ObjectHeap {
  var heap = ObjectHeap(Schema {
    kinds: [[:value, :link]],
    roots: List.filled(count, Root.interchangeable(0)),
  })

  var first = List<Ref>()
  for root in 0..count {
    shared_count = if root == 0 { 0 } else { height - root * height / count }
    var top = first.get(shared_count - 1)
    for level in shared_count..height {
      ball = heap.add(0)
      heap.set_value(ball, 0, level % 5)
      heap.set_link(ball, 1, top)
      top = ball
      if root == 0 { first.push(ball) }
    }

    heap.set_root(root, top)
  }

  heap
}
```

**The right answer** is a name in microseconds, as the last three rows get. Rule 6 of NOTES.md says
that collecting is quick enough to run after every move with about a dozen interchangeable roots,
"even if they all look alike", and these all do.

**What it did.** One `collect` took:

| 12 stacks | Height 12 | Height 120 |
|-|-|-|
| As above, which is 78 or 780 objects | **1.1 ms** | **6.6 ms** |
| The same, with a fixed root for the bottom ball, which they all share | **0.4 ms** | **6.3 ms** |
| The same forks, but every top ball has its own color | 5 µs | 24 µs |
| All fork at the middle | 8 µs | 56 µs |
| Nothing is shared | 2 µs | 20 µs |

Restoring the heap first saves a quarter at best. Each further stack about doubles the time: with as
many levels as stacks, 16 took 15 ms, 20 took 0.3 s and 24 took 4 s. Only single calls were timed,
and not a whole search.

### For the owner to decide
These are besides the gaps listed above.
- **A name that's accepted can take far more memory than its size.** Rule 5 covers only those that
  are refused. With 1,000 ignored fields in a kind, a name of 100 KB was restored into 771 MB. That
  matters if names come from outside.
- **The log accepts a move that wasn't made on a restored heap,** as the last ticket settled. When
  README.md's search moved from the puzzle itself, and not from its restored start, every call
  succeeded, but the route's first move was illegal. Only the example's own check caught it.
- **Pairing tiny heaps that have a huge schema is over rule 12's "a few times".** With 20,000 fields
  it took 44 times as long as collecting both, though that's only 7 µs.

### What else was tried
Apart from the demo, all of it was through separate projects that added the package.
- Rule 7, against the package's first version (6d5ec6f). There were 45,000 random schemas, on both
  sides of the quick code's limits, with 60 rounds of moves and restores on each. All 2.7 million
  names were the same.
- Overwriting the bytes that `collect` lends, in each of those rounds, which changed no later name.
  Using them after the collector's next call, or passing them to its own `restore`, doesn't compile.
- README.md's best-first search, on 3,000 small puzzles with estimates that jump between 0 and the
  true distance. It replaced 286 steps. Every route was a shortest one, and could be played.
- Twelve identical roots in chains, rings and grids, which took under 0.2 ms. A random search for
  slow heaps of up to 12 roots found its worst, 28 ms, in the pattern of the first review's bug.
- Logs of up to 30 million positions, with one board or a new one each time; ten million pieces of
  garbage; and 30,000 roots that share, collected inside a task without running out of stack.
- The demo with 0 to 3 disks and with bad arguments, and `stet prove deps`, which passes.
