# Notes

## Open questions
- **May a root trade places with any other that's interchangeable?** SPEC.md doesn't say whether
  there's one such set or several. Here each interchangeable root names a group, and trades places
  only within it, so that red pegs can be kept apart from blue ones.
- **What does an ignored field hold after a restore?** Its contents aren't in the bytes, so here it
  holds 0 or no link. An object that only ignored links lead to counts as garbage.
- **May a name's bytes ever change?** SPEC.md doesn't say. Here they never do, since a caller may have
  kept some. A denser format would shrink a search's memory, but kept names would stop matching.
- **How many interchangeable roots are "a few"?** Here any number is accepted, and rule 6 is kept for
  about a dozen. If they're identical and share objects in a regular pattern, the slowest heaps that
  a search found take 0.2 ms with 12 roots and 10 ms with 32, and a grid of 64 takes 5 s. Skipping
  more of the symmetric orders would help without changing any name, but needs a large new proof.
- **Should a `Ref` from before a restore be caught?** Here it's an index, so it may silently mean
  another object. Catching that would add a stamp to every `Ref`, and a check to every access.
- **Should a name say if it's damaged, or from another schema?** Here it has no checksum, so bytes
  that can still be read restore to another position. Adding one would lengthen and change every name.

## Rules that must always hold
1. A position is always recognized. Addresses, garbage, ignored fields and the order of
   interchangeable roots never change its bytes.
2. Two different positions never get the same bytes, so a search never skips one that it hasn't seen.
3. One shared object is never confused with two equal copies.
4. Restoring a result gives the same position, and collecting that gives identical bytes.
5. Bytes that can't be read are refused. They never crash the caller or change its heap, and refusing
   them takes memory only in proportion to their size, however many fields the schema's kinds have.
6. Collecting is quick enough to run after every move, even if the interchangeable roots all look alike.
7. A name's bytes don't depend on what a collector or a heap did before, or on the package's version.

## Other rules
- Objects of different kinds never match, even if their kinds have the same fields.
- A root or a link may be empty, and several may lead to the same object.
- `restore` accepts readable bytes that `collect` wouldn't have written, such as roots in another
  order. Collecting that heap gives its canonical name.
- The order in which a restore fills a group's roots is always the same, but has no meaning.
