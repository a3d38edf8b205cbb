// The clauses that a question is made of, and the reasons for refusing one.

import ./reach { Direction }

// What a clause has in one of a fact's three places. A blank matches anything.
pub type Part<T> = value(T) | unknown(Text) | blank

// What joins a clause's two ends: one fact, or one or more facts of a relation, end to end.
pub type Link<R> = plain(Part<R>) | chain(R)

pub data Clause<N, R> { subject: Part<N>, link: Link<R>, object: Part<N>, is_denied: Bool }

// Why a question was refused, and the name of the unknown that's at fault.
pub data Refusal { unknown: Text, reason: Reason }

pub type Reason = node_and_relation | in_no_undenied_clause | wanted_twice

pub Refusal is Shown {
  fn text(self) -> Text {
    match @reason {
      :node_and_relation => "\"{@unknown}\" stands for both a node and a relation"
      :in_no_undenied_clause => "\"{@unknown}\" is in no undenied clause"
      :wanted_twice => "\"{@unknown}\" is wanted twice"
    }
  }
}

// Fails if the question has to be refused. It isn't given the facts, so they can't affect that.
pub fn check_question<N, R>(wanted: [Text], clauses: [Clause<N, R>]) fails Refusal {
  nodes = Set.of(clauses.flat_map(clause => clause.node_names()))
  for unknown in clauses.flat_map(clause => clause.relation_names()) {
    if nodes.has(unknown) { fail Refusal { unknown, reason: :node_and_relation } }
  }

  undenied = Set.of(clauses.flat_map(clause => if clause.is_denied { [] } else { clause.names() }))
  for unknown in wanted + clauses.flat_map(clause => clause.names()) {
    if not undenied.has(unknown) { fail Refusal { unknown, reason: :in_no_undenied_clause } }
  }

  var earlier = Set<Text>()
  for unknown in wanted {
    if not earlier.add(unknown) { fail Refusal { unknown, reason: :wanted_twice } }
  }
}

// Returns clauses that together hold just when this one does. No chain among them has a blank end,
// and a chain between two unknowns comes with a plain clause that finds where it can start.
internal fn Clause.simplified<N: Copy + Owned, R: Copy + Owned>(self) -> List<Clause<N, R>> {
  :chain(relation) = @link else return [self]
  one_fact = Clause { ..self, link: :plain(:value(relation)) }

  // Some chain leaves a node just if some fact does, and the same goes for arriving.
  if @subject is :blank or @object is :blank { return [one_fact] }

  has_no_start = not @is_denied and @subject is :unknown(_) and @object is :unknown(_)
  if has_no_start { [self, Clause { ..one_fact, object: :blank }] } else { [self] }
}

internal fn Clause.relation<N, R: Copy + Owned>(self) -> Part<R> {
  match @link {
    :plain(part) => part
    :chain(relation) => :value(relation)
  }
}

// Returns the end that a search in this direction starts from, and then the other.
internal fn Clause.ends<N: Copy + Owned, R>(self, direction: Direction) -> (Part<N>, Part<N>) {
  match direction {
    :forwards => (@subject, @object)
    :backwards => (@object, @subject)
  }
}

// Returns the names of the clause's unknowns, once for each place that they're in.
internal fn Clause.names(self) -> List<Text> { @node_names() + @relation_names() }

fn Clause.node_names(self) -> List<Text> { @subject.names() + @object.names() }

fn Clause.relation_names(self) -> List<Text> {
  if @link is :plain(relation) { relation.names() } else { [] }
}

fn Part.names(self) -> List<Text> {
  if self is :unknown(name) { [name] } else { [] }
}
