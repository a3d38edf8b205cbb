# Notes

## Open questions about the spec
- **Can the three parts have three different types?** An inverse swaps a fact's subject and object,
  and a walk makes each object the next subject, so those need one type for both. `Store<Node,
  Relation>` therefore has two types. `Triples<Subject, Relation, Object>` has three, with the same
  lookups, but no declarations or walks.
- **May a relation be declared after it has facts?** Yes. A new inverse adds the facts that are
  missing. A declaration that could only hold by dropping a fact is refused, since the store can't
  know which one to keep.
- **What if a new fact's inverse is single-valued?** The inverse is a new value too, so it retracts
  the old one. If `held by` is single-valued, "Bob holds the key" takes the key from Ann.
- **Does "any ordered types" include floats?** They're refused when the program is built. Stet gives
  them `<`, but its maps don't take them as keys, and a NaN isn't equal to itself, so such a fact
  could never be found or retracted. Allowing them needs indexes of our own, and a rule for NaN.
- **Should a walk have a limit on its depth or size?** It has none, so steps from outside can fill
  the stack or the memory, which panics. A limit would make that a failure, which every caller of
  `follow` would have to handle or pass on.
- **Should printing escape the parts?** It doesn't, so a node with a line break in it looks like two
  lines of a tree. Quoting each part would prevent that, but facts wouldn't read as sentences.

## Rules that must always hold
1. A lookup gives me every fact that matches, once, and no other, whichever parts I leave blank.
2. A lookup reads one contiguous stretch of one index, and nothing in it is thrown away.
3. A fact and its declared inverse appear and disappear together.
4. A subject never has two values for a single-valued relation, and the newest one wins.
5. No fact comes or goes without my being told, and none goes unless my edit called for it.
6. A declaration that's refused changes nothing.
7. A walk's tree has everything that my relations lead to and nothing else, even if the facts loop.

## Other rules
- Asserting a fact that's there, retracting one that isn't, or repeating a declaration changes
  nothing and reports nothing.
- A fact and its inverse count as two. A symmetric fact about a node and itself counts as one.
- A report lists a fact before its inverse, and the subject's old value before the object's.
- A declaration's report lists the first relation's new facts and then the second's, each in
  ascending order of subject and then object.
- A step that leads nowhere leaves an empty branch, so `branches[i]` always belongs to `steps[i]`. A
  printed tree leaves such a branch out.
- A branch's trees are in ascending order of node.
