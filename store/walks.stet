// Follows a nested list of relations from a node. tree.stet does the work.

part of facts

// Follows each step's relation from `start`, then that step's own steps from each node that it
// reaches, and so on. A node that's reached in several ways is in the tree once for each.
pub fn Store.follow(self, start: N, steps: [Step<R>]) -> Tree<N, R> {
  claim result.node == start and tree.is_complete(result, @triples, steps)

  tree.follow(@triples, start, steps)
}

// Makes a step for `follow`, as in `via("holds", [via("opens")])`.
pub fn via<R: Owned>(take relation: R, take then: List<Step<R>> = []) -> Step<R> {
  claim identical(result.relation, old relation) and identical(result.then, old then)

  Step { relation, then }
}
