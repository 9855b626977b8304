# Notes

## Open questions
- **Is a copy of a heap "unrelated" once another collector has restored into it?** Here it is. If two
  collectors or logs each restore into one of two copies, a reference from one may go uncaught in
  the other, since nothing connects them any more. If one collector does both restores, it's caught.

## Rules that must always hold
1. A position is always recognized. Addresses, garbage, ignored fields and the order of
   interchangeable roots never change its bytes.
2. Two different positions never get the same bytes, so a search never skips one that it hasn't seen.
3. One shared object is never confused with two equal copies.
4. Restoring a result gives the same position, and collecting that gives identical bytes.
5. Bytes that can't be read are refused. They never crash the caller or change its heap, and refusing
   them takes memory only in proportion to their size, however many fields the schema's kinds have.
6. Collecting is quick enough to run after every move, with up to about a dozen interchangeable
   roots, even if they all look alike.
7. A name's bytes don't depend on what a collector or a heap did before, and don't change in later
   versions. The older names that README.md lists under "Saved names" still restore to their
   positions.
8. Two heaps get one number in a log exactly when they have one name, however large the log grows.
9. A position keeps its number and its name. It keeps its origin and move too, unless the caller
   replaces that step. A call that's refused changes neither the log nor the heap.
10. Partners are one to one, and agree in kinds, values and links. Every root and every reachable
    object has one, and nothing else does. The same two heaps always get the same pairing.
11. If moves depend only on the position, a route that's carried over by pairing can be played on the
    caller's own starting heap, and ends in the position that was asked for. Each logged move, a
    replacement too, is about the heap that restoring its origin gives. The log needn't check that.
12. Pairing takes at most several times what collecting both heaps takes, when neither was restored:
    up to about seven times for millions of objects. Comparing their schemas is extra, and takes
    time in proportion to the schema's size, however small the heaps are.
13. With a log, routes included, the benchmark searches take at most 170 MB for tubes, 100 MB for
    boxes and 150 MB for pieces, and at most a quarter longer than with a set of names. A million
    positions of boxes on an open 20 by 20 board fit in 120 MB.
14. Every position has a route from a start, which is its origin's route and then its own step. So
    replacing a step changes just the routes that reach or pass through its position.
15. A reference from before a restore never reads or changes an object of the restored heap, and
    never equals one from after it. A refused restore, or one into another copy, leaves it good.

## Other rules
- Objects of different kinds never match, even if their kinds have the same fields.
- A root or a link may be empty, and several may lead to the same object.
- An object that only ignored links lead to counts as garbage.
- `restore` accepts readable bytes that `collect` wouldn't have written, such as roots in another
  order. Collecting that heap gives its canonical name.
- The order in which a restore fills a group's roots is always the same, but has no meaning.
- Schemas that differ in an ignored field, or in a kind that no object has, are different schemas.
- Looking up a heap of another schema is refused, and not reported as absent.
- A call that has both an unknown number and a heap of another schema reports the schema.
- Entering a known position as a start doesn't make it one. It keeps its route.
- Replacing a step reports the first of these that applies: an unknown position, an unknown origin,
  a position that's a start, and a route that would go round in a circle.
