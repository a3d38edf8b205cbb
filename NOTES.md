# Notes

## Rules that must always hold
1. A lookup gives me every fact that matches, once, and no other, whichever parts I leave blank.
2. A lookup reads one contiguous stretch of one index, and nothing in it is thrown away. That goes
   for the lookups that a question makes too.
3. A fact and its declared inverse appear and disappear together.
4. A subject never has two values for a single-valued relation, and the newest one wins.
5. No fact comes or goes without my being told, and none goes unless my edit called for it.
6. A declaration or a copy that's refused changes nothing.
7. A walk's tree has everything that my relations lead to and nothing else, even if the facts loop.
8. A question gives me every answer that the facts support, once, and no other, in whatever order I
   write its clauses. It changes nothing, and ends even if the facts loop.
9. A copy has the same facts as the original, and the original keeps all of its own.
10. A program that imports the package can be released whichever calls it makes, with the types that
    README.md's table of releases gives it. One that has a claim of its own has the shorter list.
11. If one clause matches few facts, and each of the others then matches few for each answer so far,
    the question is quick and takes little memory, however its clauses are ordered. That holds apart
    from the kinds of question that README.md lists as costly.

## Other rules
- Asserting a fact that's there, retracting one that isn't, or repeating a declaration changes
  nothing and reports nothing.
- A fact and its inverse count as two. A symmetric fact about a node and itself counts as one.
- A report lists a fact before its inverse, and the subject's old value before the object's.
- A declaration's report lists the first relation's new facts and then the second's, each in
  ascending order of subject and then object.
- A step that leads nowhere leaves an empty branch, which a printed tree leaves out.
- Printing escapes nothing, so a node with a line break in it looks like two lines of a tree.
- If a question has several faults, its refusal names one: a name that's both a node and a relation
  comes first, then an unknown that no undenied clause has, and then one that's wanted twice.
- Any text can name an unknown, even an empty one or `_`. Names are compared exactly, and never
  clash with values.
- If a copy would give several nodes a second value, its refusal names the least of them, with the
  least of its relations that would have one.
- A name that's only a relation, or whose facts have all been retracted, can't be copied, and is free
  for a copy.
