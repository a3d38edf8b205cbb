# Notes

## Open questions about the spec
**How far does rule 14 go?** A few matches for each of many unknowns can multiply in every order of
the clauses, as in colouring a map, so no order makes every such question quick. For now the rule
holds apart from the kinds that README.md lists as costly.

The owner has settled these:
- **A Store's subjects and objects have one type.** An inverse swaps them, and a walk makes each
  object the next subject. `Triples<Subject, Relation, Object>` has three types, with the same
  lookups, but no declarations, walks or questions.
- **A relation may be declared after it has facts.** A new inverse adds the facts that are missing.
  A declaration that could only hold by dropping a fact is refused, since the store can't know which
  one to keep.
- **A new fact's inverse is a new value too,** so if it's single-valued it retracts the old one. If
  `held by` is single-valued, "Bob holds the key" takes the key from Ann.
- **Floats are refused** when the program is built. A NaN isn't equal to itself, so such a fact could
  never be found or retracted.
- **A walk has no limit on its depth or size.** Steps from outside can fill the stack or the memory,
  which panics.
- **Printing escapes nothing,** so a node with a line break in it looks like two lines of a tree.
- **An unoptimized build may copy a lookup's filler,** which is the first row of its index.
- **A copy that would give another node a second value is refused,** even that of a goblin who holds
  a club, if "is held by" is single-valued.
- **A chain from an unknown to itself that nothing narrows** may be as costly as README.md says.

## Rules that must always hold
1. A lookup gives me every fact that matches, once, and no other, whichever parts I leave blank.
2. A lookup reads one contiguous stretch of one index, and nothing in it is thrown away.
3. A fact and its declared inverse appear and disappear together.
4. A subject never has two values for a single-valued relation, and the newest one wins.
5. No fact comes or goes without my being told, and none goes unless my edit called for it.
6. A declaration that's refused changes nothing.
7. A walk's tree has everything that my relations lead to and nothing else, even if the facts loop.
8. A question gives me every answer that the facts support, once, and no other, in whatever order I
   write its clauses.
9. A question changes nothing, and ends even if the facts loop.
10. Each lookup that a question makes reads one contiguous stretch of one index.
11. A copy has the same facts as the original, and the original keeps all of its own.
12. A copy that's refused changes nothing.
13. A program that imports the package, with types that README.md lists, can be released whichever
    calls it makes.
14. If one clause matches few facts, and each of the others then matches few for each answer so far,
    the question is quick and takes little memory, however its clauses are ordered.

## Other rules
- Asserting a fact that's there, retracting one that isn't, or repeating a declaration changes
  nothing and reports nothing.
- A fact and its inverse count as two. A symmetric fact about a node and itself counts as one.
- A report lists a fact before its inverse, and the subject's old value before the object's.
- A declaration's report lists the first relation's new facts and then the second's, each in
  ascending order of subject and then object.
- A step that leads nowhere leaves an empty branch, so `branches[i]` always belongs to `steps[i]`. A
  printed tree leaves such a branch out.
- A branch's trees are in ascending order of node.
- Whether a question is refused depends on the question alone, and never on the facts.
- If a question has several faults, its refusal names one: a name that's both a node and a relation
  comes first, then an unknown that no undenied clause has, and then one that's wanted twice.
- Any text can name an unknown, even an empty one or `_`. Names are compared exactly, and never
  clash with values.
- A question has no limit on its clauses, its work or its answers.
- If a copy has several faults, its refusal names one: an original that's in no fact comes first,
  then a copy that's already in one, and then a second value. Of the nodes that would have a second
  value it names the least, with the least of its relations that would.
- A node is in a fact only as its subject or its object. So a name that's only a relation, or whose
  facts have all been retracted, can't be copied, and is free for a copy.
