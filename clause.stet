// The clauses that a question is made of, and the reasons for refusing one.

// What a clause has in one of a fact's three places. A blank matches anything.
pub type Part<T> = value(T) | unknown(Text) | blank

pub data Clause<N, R> { subject: Part<N>, relation: Part<R>, object: Part<N>, is_denied: Bool }

// Why a question was refused, and the name of the unknown that's at fault.
pub data Refusal { unknown: Text, reason: Reason }

pub type Reason = node_and_relation | in_no_undenied_clause | wanted_twice

pub Refusal is Shown {
  fn text(self) -> Text {
    match @reason {
      :node_and_relation => "\"{@unknown}\" stands for both a node and a relation"
      :in_no_undenied_clause => "\"{@unknown}\" is in no undenied clause"
      :wanted_twice => "\"{@unknown}\" is wanted twice"
    }
  }
}

// Fails if the question has to be refused. It isn't given the facts, so they can't affect that.
pub fn check_question<N, R>(wanted: [Text], clauses: [Clause<N, R>]) fails Refusal {
  nodes = Set.of(clauses.flat_map(clause => clause.node_names()))
  for unknown in clauses.flat_map(clause => clause.relation_names()) {
    if nodes.has(unknown) { fail Refusal { unknown, reason: :node_and_relation } }
  }

  undenied = Set.of(clauses.flat_map(clause => if clause.is_denied { [] } else { clause.names() }))
  for unknown in wanted + clauses.flat_map(clause => clause.names()) {
    if not undenied.has(unknown) { fail Refusal { unknown, reason: :in_no_undenied_clause } }
  }

  var earlier = Set<Text>()
  for unknown in wanted {
    if not earlier.add(unknown) { fail Refusal { unknown, reason: :wanted_twice } }
  }
}

// Returns the names of the clause's unknowns, once for each place that they're in.
pub fn Clause.names(self) -> List<Text> { @node_names() + @relation_names() }

fn Clause.node_names(self) -> List<Text> { @subject.names() + @object.names() }

fn Clause.relation_names(self) -> List<Text> { @relation.names() }

fn Part.names(self) -> List<Text> {
  if self is :unknown(name) { [name] } else { [] }
}
