# Reviews

## 2027-01-07, at 3391b49
Two bugs, both in how long `ask` takes. I found no wrong answer and no lost fact. Times are from an
optimized build of a program that imports the package. Below, `?x` is an unknown and `+` is a chain.

### Bug 1: a question about 20 items takes minutes and 11 GB
Which of the items that Ann wants have an allowed colour, size, and so on?
```stet
var world = Store<Text, Text>.new()
var clauses: List<Clause<Text, Text>> = [plain(:value("Ann"), :value("wants"), :unknown("x"))]
for n in 0..20 { _ = world.assert("Ann", "wants", "item {n}") }
for a in 0..6 {
  for n in 0..1000 { _ = world.assert("item {n}", "has {a}", "value {a}.{(n + a) % 20}") }
  for v in 0..8 { _ = world.assert("value {a}.{v}", "is", "allowed {a}") }
  clauses.push(plain(:unknown("x"), :value("has {a}"), :unknown("v{a}")))
  clauses.push(plain(:unknown("v{a}"), :value("is"), :value("allowed {a}")))
}

Console.print("{world.ask(["x"], clauses)}")
```
**Right:** items 0, 1 and 2, in well under a second. The first clause matches 20 of the 6,068 facts,
and each of the others then matches at most one for each item. README.md says that such a question
"takes microseconds, even on a million facts", and the ticket on questions asked for that "however
it's written". It's none of the kinds that README.md calls costly, since all of its unknowns are
tied to `x`. A loop of `find` and `has` takes 73 µs.

**Seen:** the right answers, after 94 to 115 s, with the clauses either way round. It peaked at
10.9 GB. Each attribute costs about ten times more: three took 46 ms, four 0.8 s, and five 9 s and
1.2 GB. I didn't try seven. If Ann wants 7 items in place of 20, all six take 0.1 ms.

### Bug 2: a chain is followed from its costly end, for a minute and 8 GB
What comes before something that's marked?
```stet
var world = Store<Text, Text>.new()
for n in 0..5000 { _ = world.assert("{n}", "next", "{n + 1}") }
for n in 0..15_000 { _ = world.assert("other {n}", "is", "marked") }
_ = world.assert("3", "is", "marked")

answers = world.ask(["x"], [
  plain(:unknown("y"), :value("is"), :value("marked")),
  chain(:unknown("x"), "next", :unknown("y")),
])
```
**Right:** 0, 1 and 2, in milliseconds. README.md says that a chain with many nodes at both ends is
"followed once from each node at the cheaper end", and keeps n² for one that no other clause
narrows. Here a clause narrows `y`, and the chains back from all the marked nodes reach three facts.
Asking `?x next+ NODE` for each of the 15,001 in turn takes 23 ms in all.

**Seen:** the right answers, after 54 to 64 s, with the clauses either way round. It peaked at 8 GB.
With 4,000 others marked it takes 5 ms, and with a line four times as long, 15 ms.

### Known gaps, for the owner to decide
- **A goblin that holds something can't be copied.** With the declarations of README.md's first
  example, assert that goblin holds club, and copy goblin to orc. It's refused: `"club" would have
  two values for "is held by"`. This is NOTES.md's open question, but it reaches the ticket's own
  goblin, and not just rooms and pairs.
- **Asking whether the facts loop is slow.** `?x next+ ?x`, with nothing wanted, took 48 s on a line
  of 10,000 facts. README.md warns of it, but it's the natural way to check a hierarchy.
- **A walk of a million levels panics,** as the owner has accepted. One of 100,000 works.

### What else I tried, and found right
- 7,900 copies and 67,000 refused ones, among random edits and declarations, against asserting each
  fact by hand. Chains, against a closure worked out separately. The nodes were odd Texts (empty, NUL,
  a line break, two spellings of é), the extreme Ints, Decimals, Bools and records with lists.
- 108,000 random accepted questions of up to six clauses. None panicked, and reversing the clauses
  changed no answer.
- Copying a node with 600,000 facts (1.6 s), copies and questions beside a fact with 20 MB parts
  (no slower), and 2 million asserts while retracting all but the last 300,000 (1.2 s).

### What README.md called proved
- It implied that reading an answer's value of the right kind was proved. With `as_relation` changed
  to always return none, in a scratch copy, all 217 claims were still proved.
- No claim says that `ask` reads only through `find` and `count`. The code does today.

README.md now says both, and that no limit on a question's time or memory is proved.

## 2027-01-07, at 497477e
Three more bugs. Two stop a program that imports the package from being released, and one is in how
long `ask` takes. I found no wrong answer and no lost fact. The code is the same as in the review
above, so its bugs stand too.

For bugs 3 and 4, make a project with `stet new DIR tool`, add the package as README.md says, and
replace the starter's code and tests with the one file src/main.stet. The gate doesn't see either
bug, and `stet release` in the package's own folder passes.

### Bug 3: a program that calls `ask` can't be released
Run `stet release` on README.md's example under "Questions", or on just this:
```stet
import local/facts { Store }

fn main() { Console.print("{Store<Int, Int>.new().ask([], []).size}") }
```
**Right:** it builds out/main. SPEC.md asks for "a package that other programs import", and a release
is the build that they ship. README.md lists these types as proved. Its first example does release,
and so does a program that declares, asserts, retracts, copies, finds, counts and follows.

**Seen:** nothing is built, with or without `--thorough` or `--fresh`:
```
deps/local.facts/plan.stet:38:23: error: unproved: This index may be out of range, and `must only
panic explicitly` covers it. This is in package `local/facts`. Its author needs to fix it. Also at
105:41.
```
It's the same for `<Text, Text>`, `<u32, u8>`, `<Bool, Bool>` and Decimal nodes. No program that I
tried with `ask` could be released. `stet run`, `stet build` and `stet prove` all pass on README.md's
example, so a user finds out only when it's time to ship.

### Bug 4: with some allowed types, a program that calls `assert` can't be released
```stet
import local/facts { Store }

fn main() {
  var world = Store<(Text, Text), (Text, Text)>.new()  // A namespace and a name.
  _ = world.assert(("item", "key"), ("verb", "opens"), ("place", "door"))
  Console.print("{world.size()}")
}
```
**Right:** it releases, and prints 1. SPEC.md says "any ordered types", and README.md names integers,
tuples, lists and records. For types that aren't proved, README.md warns only that "a claim of your
own" may not be proved. This program has no claim.

**Seen:** `stet run` prints 1, but `stet prove`, `stet release` and `stet release --thorough` fail
with `the claim at deps/local.facts/facts.stet:39 isn't proved`. The search reaches its limit.

I tried to release such a program with 25 choices of types, and five failed:
- `(Text, Text)`, `List<Int>`, `Char`, or a record of an Int and a Text, as both node and relation.
- `<i128, Int>`, which fails at line 44.

A user can't tell which will work. `<Char, Text>`, `<Text, Char>`, `<List<Text>, Text>` and
`<u64, u64>` all do.

### Bug 5: a question slows with the square of one node's facts
What contains each fragile item, directly or not?
```stet
var world = Store<Text, Text>.new()
for n in 0..size { _ = world.assert("warehouse", "contains", "item {n}") }
for n in 0..size / 2 { _ = world.assert("item {n}", "is", "fragile") }

answers = world.ask(["p", "x"], [
  plain(:unknown("x"), :value("is"), :value("fragile")),
  chain(:unknown("p"), "contains", :unknown("x")),
])
```
**Right:** the warehouse with each fragile item, in about the time that a plain clause takes in the
chain's place. README.md says that a chain is followed once from each node at the cheaper end, and
"takes time for the facts that it reaches". From either end, that's each fact once.

**Seen:** the right number of answers, in these times, in an optimized build. It only hurts beyond a
million facts.

| `size` | With the chain | With a plain clause |
|-|-|-|
| 250,000 | 0.9 s | 0.15 s |
| 1,000,000 | 6 s | 0.7 s |
| 4,000,000 | 76 s | 3.4 s |

The plain question gets as slow (66 to 77 s) if you add `?p contains _`, which changes no answer.

### What else I tried, and found right
- 27,000 random edits, 670 declarations and 32,000 questions (half of them refused), in an optimized
  build, against a separate model in Python. The stores had enough facts to fill several blocks.
- Lookups, walks, edits and questions beside a very large first row, where the nodes are records,
  tuples, bytes or lists of Texts. None was slowed.
- Following and comparing trees of 100,000 levels, with Text nodes and with records.
- 100,000 stores of one fact each, which took 71 MB in all.
- Releasing a program that uses a Triples with `(Text, Text)` for all three parts.

As the issue asked, I didn't check what README.md calls proved.
