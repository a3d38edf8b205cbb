// The clauses that a question is made of, and the reasons for refusing one.

import ./reach { Direction }

// What a clause has in one of a fact's three places. A blank matches anything.
pub type Part<T> = value(T) | unknown(Text) | blank

// What joins a clause's two ends: one fact, or one or more facts of a relation, end to end.
pub type Link<R> = plain(Part<R>) | chain(R)

pub data Clause<N, R> { subject: Part<N>, link: Link<R>, object: Part<N>, is_denied: Bool }

// Why a question was refused, and the name of the unknown that's at fault.
pub data Refusal { unknown: Text, reason: Reason }

pub type Reason = node_and_relation | in_no_undenied_clause | wanted_twice

pub Refusal is Shown {
  fn text(self) -> Text {
    match @reason {
      :node_and_relation => "\"{@unknown}\" stands for both a node and a relation"
      :in_no_undenied_clause => "\"{@unknown}\" is in no undenied clause"
      :wanted_twice => "\"{@unknown}\" is wanted twice"
    }
  }
}

// Fails if the question has to be refused. It isn't given the facts, so they can't affect that.
pub fn check_question<N, R>(wanted: [Text], clauses: [Clause<N, R>]) fails Refusal {
  claim succeeds == is_acceptable(wanted, clauses)
  claim if fails refusal { refusal.is_true_of(wanted, clauses) }

  if name_of_both_kinds(clauses) is some(unknown) {
    fail Refusal { unknown, reason: :node_and_relation }
  }

  if name_in_no_undenied_clause(wanted, clauses) is some(unknown) {
    fail Refusal { unknown, reason: :in_no_undenied_clause }
  }

  if repeated_name(wanted) is some(unknown) { fail Refusal { unknown, reason: :wanted_twice } }
}

fn name_of_both_kinds<N, R>(clauses: [Clause<N, R>]) -> Text? {
  claim if result is some(name) { is_of_both_kinds(name, clauses) }
  claim if result is none {
    every name: Text { not is_of_both_kinds(name, clauses) }
  }

  var nodes = Set<Text>()
  for at, clause in clauses {
    invariant every name: Text {
      nodes.has(name) == any i in 0..at { clauses[i].has_as_node(name) }
    }

    if clause.subject is :unknown(name) { nodes.add(name) }
    if clause.object is :unknown(name) { nodes.add(name) }
  }

  for clause in clauses {
    if clause.link is :plain(:unknown(name)) and nodes.has(name) { return name }
  }

  none
}

fn name_in_no_undenied_clause<N, R>(wanted: [Text], clauses: [Clause<N, R>]) -> Text? {
  claim if result is some(name) { lacks_undenied_clause(name, wanted, clauses) }
  claim if result is none {
    every name: Text { not lacks_undenied_clause(name, wanted, clauses) }
  }

  var undenied = Set<Text>()
  for at, clause in clauses {
    invariant every name: Text {
      undenied.has(name)
        == any i in 0..at { not clauses[i].is_denied and clauses[i].mentions(name) }
    }

    if not clause.is_denied { undenied.extend(clause.names()) }
  }

  for name in names_in(wanted, clauses) {
    if not undenied.has(name) { return name }
  }

  none
}

fn repeated_name(wanted: [Text]) -> Text? {
  claim if result is some(name) { is_repeated(name, wanted) }
  claim if result is none {
    every name: Text { not is_repeated(name, wanted) }
  }

  var earlier = Set<Text>()
  for at, name in wanted {
    invariant every other: Text {
      earlier.has(other) == any i in 0..at { wanted[i] == other }
    }

    if not earlier.add(name) { return name }
  }

  none
}

// Returns the name of each unknown that's wanted, or is in one of the clauses.
pub fn names_in<N, R>(wanted: [Text], clauses: [Clause<N, R>]) -> Set<Text> {
  claim every name: Text {
    result.has(name) == (wanted.has(name) or any clause in clauses { clause.mentions(name) })
  }

  var names = Set.of(wanted)
  for at, clause in clauses {
    invariant every name: Text {
      names.has(name) == (wanted.has(name) or any i in 0..at { clauses[i].mentions(name) })
    }

    names.extend(clause.names())
  }

  names
}

internal fn Clause.relation<N, R: Copy + Owned>(self) -> Part<R> {
  match @link {
    :plain(part) => part
    :chain(relation) => :value(relation)
  }
}

// Returns the end that a search in this direction starts from, and then the other.
internal fn Clause.ends<N: Copy + Owned, R>(self, direction: Direction) -> (Part<N>, Part<N>) {
  match direction {
    :forwards => (@subject, @object)
    :backwards => (@object, @subject)
  }
}

internal fn Clause.names(self) -> List<Text> {
  claim every name: Text { result.has(name) == @mentions(name) }

  var names = List<Text>()
  if @subject is :unknown(name) { names.push(name) }
  if @link is :plain(:unknown(name)) { names.push(name) }
  if @object is :unknown(name) { names.push(name) }
  names
}

// The claims are written in these terms, which are never compiled.

pub spec fn is_acceptable<N, R>(wanted: [Text], clauses: [Clause<N, R>]) -> Bool {
  every name: Text {
    not is_of_both_kinds(name, clauses)
      and not lacks_undenied_clause(name, wanted, clauses)
      and not is_repeated(name, wanted)
  }
}

// Whether the reason is true of the unknown that the refusal names.
pub spec fn Refusal.is_true_of<N, R>(self, wanted: [Text], clauses: [Clause<N, R>]) -> Bool {
  match @reason {
    :node_and_relation => is_of_both_kinds(@unknown, clauses)
    :in_no_undenied_clause => lacks_undenied_clause(@unknown, wanted, clauses)
    :wanted_twice => is_repeated(@unknown, wanted)
  }
}

pub spec fn is_of_both_kinds<N, R>(name: Text, clauses: [Clause<N, R>]) -> Bool {
  (any clause in clauses { clause.has_as_node(name) })
    and (any clause in clauses { clause.has_as_relation(name) })
}

pub spec fn lacks_undenied_clause<N, R>(
  name: Text,
  wanted: [Text],
  clauses: [Clause<N, R>],
) -> Bool {
  (wanted.has(name) or any clause in clauses { clause.is_denied and clause.mentions(name) })
    and not any clause in clauses { not clause.is_denied and clause.mentions(name) }
}

pub spec fn is_repeated(name: Text, wanted: [Text]) -> Bool {
  any j in 0..wanted.size {
    any i in 0..j { wanted[i] == name and wanted[j] == name }
  }
}

pub spec fn Clause.mentions(self, name: Text) -> Bool {
  @has_as_node(name) or @has_as_relation(name)
}

pub spec fn Clause.has_as_node(self, name: Text) -> Bool {
  @subject.is_named(name) or @object.is_named(name)
}

pub spec fn Clause.has_as_relation(self, name: Text) -> Bool {
  @link is :plain(relation) and relation.is_named(name)
}

pub spec fn Part.is_named(self, name: Text) -> Bool { self is :unknown(own) and own == name }
