// Follows a nested list of relations from a starting node, and gathers what it finds in a tree.

import ./triples { Fact, Triples }

// A relation to follow, and the relations to follow from each node that it leads to.
pub data Step<R> { relation: R, then: List<Step<R>> = [] }

// A node, with a branch for each step that was taken from it, in the order of the steps.
pub data Tree<N, R> { node: N, branches: List<Branch<N, R>> }

// Where one relation led, in ascending order of node. It's empty if the relation led nowhere.
pub data Branch<N, R> { relation: R, found: List<Tree<N, R>> }

// Each call goes one level further into the steps, so it ends even if the facts form a cycle.
pub fn follow<N: Key + Ordered + Copy + Owned, R: Key + Ordered + Copy + Owned>(
  triples: Triples<N, R, N>,
  start: N,
  steps: [Step<R>],
) -> Tree<N, R> {
  claim result.node == start and is_complete(result, triples, steps)
  claim terminates

  var branches = List<Branch<N, R>>()
  for at, step in steps {
    invariant branches.size == at
    invariant every i in 0..at { is_complete_branch(branches[i], triples, start, steps[i]) }

    facts = triples.find(start, step.relation)
    prove every object: N {
      if triples.has(start, step.relation, object) {
        facts.has(Fact { subject: start, relation: step.relation, object })
      }
    }

    var found = List<Tree<N, R>>()
    for done, fact in facts {
      invariant found.size == done
      invariant every i in 0..done {
        found[i].node == facts[i].object and is_complete(found[i], triples, step.then)
      }

      found.push(follow(triples, fact.object, step.then))
    }

    branches.push(Branch { relation: step.relation, found })
  }

  Tree { node: start, branches }
}

// Whether the tree has all that the steps lead to from its node, in order, and nothing else.
pub spec fn is_complete<N: Key + Ordered + Copy + Owned, R: Key + Ordered + Copy + Owned>(
  tree: Tree<N, R>,
  triples: Triples<N, R, N>,
  steps: [Step<R>],
) -> Bool {
  tree.branches.size == steps.size and every i, step in steps {
    is_complete_branch(tree.branches[i], triples, tree.node, step)
  }
}

spec fn is_complete_branch<N: Key + Ordered + Copy + Owned, R: Key + Ordered + Copy + Owned>(
  branch: Branch<N, R>,
  triples: Triples<N, R, N>,
  start: N,
  step: Step<R>,
) -> Bool {
  branch.relation == step.relation
    and has_each_object(branch.found, triples, start, step.relation)
    and is_in_order_of_node(branch.found)
    and every child in branch.found { is_complete(child, triples, step.then) }
}

// Whether the trees' nodes are just the objects that the subject has for this relation.
spec fn has_each_object<N: Key + Ordered + Copy + Owned, R: Key + Ordered + Copy + Owned>(
  found: [Tree<N, R>],
  triples: Triples<N, R, N>,
  subject: N,
  relation: R,
) -> Bool {
  (every child in found { triples.has(subject, relation, child.node) })
    and (every object: N {
      if triples.has(subject, relation, object) {
        any child in found { child.node == object }
      }
    })
}

// The order is strict, so no node has two trees.
spec fn is_in_order_of_node<N: Ordered, R>(found: [Tree<N, R>]) -> Bool {
  every j in 0..found.size {
    every i in 0..j { found[i].node < found[j].node }
  }
}

// A tree prints as an outline, with a line for each fact that was followed.
pub Tree<N: Shown, R: Shown> is Shown {
  fn text(self) -> Text {
    var outline = "{@node}"
    add_outline(edit outline, @branches, "  ")
    outline
  }
}

fn add_outline<N: Shown, R: Shown>(edit outline: Text, branches: [Branch<N, R>], indent: Str) {
  for branch in branches {
    for child in branch.found {
      outline.add("\n{indent}{branch.relation} {child.node}")
      add_outline(edit outline, child.branches, indent + "  ")
    }
  }
}
