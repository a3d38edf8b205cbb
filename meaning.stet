// What a question means, in the terms that its claims use. None of this is compiled.

import ./clause { Clause, Part }
import ./reach { leads }
import ./triples { Triples }
import ./value { Value }

// A value for each of some unknowns, by name.
pub type Guess<N, R> = SpecMap<Text, Value<N, R>>

// Whether some values of the unknowns make every clause hold, and give the wanted ones this answer.
pub spec fn is_answer<N: Key + Ordered + Copy + Owned, R: Key + Ordered + Copy + Owned>(
  triples: Triples<N, R, N>,
  wanted: [Text],
  clauses: [Clause<N, R>],
  answer: [Value<N, R>],
) -> Bool {
  any guess: Guess<N, R> {
    all_hold(triples, clauses, guess) and reads_as(guess, wanted, answer)
  }
}

pub spec fn reads_as<N: Equal, R: Equal>(
  guess: Guess<N, R>,
  wanted: [Text],
  answer: [Value<N, R>],
) -> Bool {
  answer.size == wanted.size and every i, name in wanted { guess.get(name) == answer[i] }
}

pub spec fn all_hold<N: Key + Ordered + Copy + Owned, R: Key + Ordered + Copy + Owned>(
  triples: Triples<N, R, N>,
  clauses: [Clause<N, R>],
  guess: Guess<N, R>,
) -> Bool {
  every clause in clauses { holds(triples, clause, guess) }
}

pub spec fn holds<N: Key + Ordered + Copy + Owned, R: Key + Ordered + Copy + Owned>(
  triples: Triples<N, R, N>,
  clause: Clause<N, R>,
  guess: Guess<N, R>,
) -> Bool {
  is_matched(triples, clause, guess) != clause.is_denied
}

pub spec fn is_matched<N: Key + Ordered + Copy + Owned, R: Key + Ordered + Copy + Owned>(
  triples: Triples<N, R, N>,
  clause: Clause<N, R>,
  guess: Guess<N, R>,
) -> Bool {
  opaque
  match clause.link {
    :plain(relation) => any s: N, r: R, o: N {
      triples.has(s, r, o)
        and fits_node(clause.subject, s, guess)
        and fits_relation(relation, r, guess)
        and fits_node(clause.object, o, guess)
    }
    :chain(relation) => any s: N, o: N {
      leads(triples, s, relation, o)
        and fits_node(clause.subject, s, guess)
        and fits_node(clause.object, o, guess)
    }
  }
}

pub spec fn fits_node<N: Equal, R>(part: Part<N>, node: N, guess: Guess<N, R>) -> Bool {
  match part {
    :value(given) => given == node
    :unknown(name) => guess.get(name) is some(:node(guessed)) and guessed == node
    :blank => true
  }
}

pub spec fn fits_relation<N, R: Equal>(part: Part<R>, relation: R, guess: Guess<N, R>) -> Bool {
  match part {
    :value(given) => given == relation
    :unknown(name) => guess.get(name) is some(:relation(guessed)) and guessed == relation
    :blank => true
  }
}

// Whether the answers ascend by their first values, then by their second, and so on.
pub spec fn is_in_answer_order<N: Ordered, R: Ordered>(answers: [List<Value<N, R>>]) -> Bool {
  every j in 0..answers.size {
    every i in 0..j { comes_before(answers[i], answers[j]) }
  }
}

pub spec fn comes_before<N: Ordered, R: Ordered>(a: [Value<N, R>], b: [Value<N, R>]) -> Bool {
  any at in 0..min(a.size, b.size) {
    is_less(a[at], b[at]) and every i in 0..at { a[i] == b[i] }
  }
}

// An unknown is of one kind in all of a question's answers, so the last two arms never decide.
pub spec fn is_less<N: Ordered, R: Ordered>(a: Value<N, R>, b: Value<N, R>) -> Bool {
  match (a, b) {
    (:node(x), :node(y)) => x < y
    (:relation(x), :relation(y)) => x < y
    (:relation(_), :node(_)) => true
    (:node(_), :relation(_)) => false
  }
}
