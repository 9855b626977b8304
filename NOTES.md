# Notes

## Rules that must always hold
1. Two heaps of one schema get the same bytes exactly when they're the same position. Addresses,
   garbage, ignored fields and the order of interchangeable roots never change the bytes, and one
   shared object is never confused with two equal copies.
2. Restoring a result gives the same position, and collecting that gives identical bytes. The older
   names that README.md lists under "Saved names" restore to their positions too.
3. A name's bytes don't depend on what a collector or a heap did before, and don't change in later
   versions.
4. Bytes that can't be read are refused. They never crash the caller, and refusing them takes memory
   only in proportion to their size, however many fields the schema's kinds have.
5. A call that's refused changes neither the log nor the heap.
6. A reference from before a restore never reads or changes an object of the restored heap, and
   never equals one from after it. A refused restore, or one into another copy, leaves it good.
7. Two heaps get one number in a log exactly when they have one name, however large the log grows.
8. A position keeps its number and its name, and keeps its step unless the caller replaces it. Its
   route begins at a start, and is its origin's route and then its own step. So replacing a step
   changes just the routes that reach or pass through its position.
9. Partners are one to one, and agree in kinds, values and links. Every root and every reachable
   object has one, and nothing else does. The same two heaps always get the same pairing.
10. A route that's carried over by pairing can be played on the caller's own starting heap, and ends
    in the position that was asked for. That's so if moves depend only on the position, and each
    logged move, a replacement too, is about the heap that restoring its origin gives.
11. Collecting is quick enough to run after every move, with up to about a dozen interchangeable
    roots, even if they all look alike.
12. Pairing takes at most several times what collecting both heaps takes, when neither was restored:
    up to about seven times for millions of objects. Comparing their schemas is extra, and takes
    time in proportion to the schema's size, however small the heaps are.
13. With a log, routes included, the benchmark searches take at most 170 MB for tubes, 100 MB for
    boxes and 150 MB for pieces, and at most a quarter longer than with a set of names. A million
    positions of boxes on an open 20 by 20 board fit in 120 MB.

## Other rules
- Objects of different kinds never match, even if their kinds have the same fields.
- `restore` accepts readable bytes that `collect` wouldn't have written, such as roots in another
  order, or a number that's longer than it needs to be. Collecting that heap gives its usual name.
- The order in which a restore fills a group's roots is always the same, but has no meaning.
- Schemas that differ in an ignored field, or in a kind that no object has, are different schemas.
- A call that has both an unknown number and a heap of another schema reports the schema.
