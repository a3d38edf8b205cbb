// Compares `ask` with a slow model that's written from README.md's rules for questions. It tries
// every value for every unknown, and shares no code with the store.

import random

import facts { Clause, Link, Part, Refusal, Store, Value }

// With so few values and names, clauses often meet, and facts often loop.
const values = 4

type Triple = (Int, Int, Int)

data Question { wanted: List<Text>, clauses: List<Clause<Int, Int>> }

// An unknown's name, whether it's in a relation's place, and whether its clause is denied.
data Use { name: Text, is_relation: Bool, is_denied: Bool }

fn Question.all_uses(self) -> List<Use> {
  var found = List<Use>()
  for clause in @clauses {
    is_denied = clause.is_denied
    for end in [clause.subject, clause.object] {
      if end is :unknown(name) { found.push(Use { name, is_relation: false, is_denied }) }
    }

    if clause.link is :plain(:unknown(name)) {
      found.push(Use { name, is_relation: true, is_denied })
    }
  }

  found
}

fn Question.faults(self) -> List<Refusal> {
  var faults = List<Refusal>()
  for unknown in @wanted + @all_uses().map(use => use.name) {
    own = @all_uses().filter(use => use.name == unknown)
    if own.any(use => use.is_relation) and own.any(use => not use.is_relation) {
      faults.push(Refusal { unknown, reason: :node_and_relation })
    }

    if own.all(use => use.is_denied) {
      faults.push(Refusal { unknown, reason: :in_no_undenied_clause })
    }

    if @wanted.count(name => name == unknown) > 1 {
      faults.push(Refusal { unknown, reason: :wanted_twice })
    }
  }

  faults
}

// Returns a triple for each chain of one or more facts.
fn chains_of(triples: [Triple]) -> List<Triple> {
  var chains = copy triples
  for _ in 0..values {
    for (s, r, middle) in copy chains {
      for (from, relation, o) in triples {
        if from == middle and relation == r { _ = chains.push_unique((s, r, o)) }
      }
    }
  }

  chains
}

fn fits(part: Part<Int>, value: Int, guess: Map<Text, Int>) -> Bool {
  match part {
    :value(given) => given == value
    :unknown(name) => guess[name] == value
    :blank => true
  }
}

fn holds(
  clause: Clause<Int, Int>,
  triples: [Triple],
  chains: [Triple],
  guess: Map<Text, Int>,
) -> Bool {
  candidates = match clause.link {
    :plain(relation) => triples.filter(triple => fits(relation, triple.1, guess))
    :chain(relation) => chains.filter(triple => triple.1 == relation)
  }

  is_matched =
    candidates.any(((s, _, o)) => fits(clause.subject, s, guess) and fits(clause.object, o, guess))
  is_matched != clause.is_denied
}

fn Question.answers(self, triples: [Triple]) -> List<List<Int>> {
  var guesses: List<Map<Text, Int>> = [Map()]
  for name in Set.of(@all_uses().map(use => use.name)) {
    guesses = guesses.flat_map(guess => List.filled_by(values, value => {
      var longer = guess
      longer[name] = value
      longer
    }))
  }

  chains = chains_of(triples)
  guesses.retain(guess => @clauses.all(clause => holds(clause, triples, chains, guess)))
  Set.of(guesses.map(guess => @wanted.map(name => guess[name]))).keys().sorted()
}

fn Question.typed(self, name: Text, value: Int) -> Value<Int, Int> {
  is_relation = @all_uses().any(use => use.name == name and use.is_relation)
  if is_relation { :relation(value) } else { :node(value) }
}

// Returns how many answers there were, or none if the question was refused.
fn expect_agreement(triples: [Triple], question: Question) -> Int? {
  var store = Store<Int, Int>.new()
  for (s, r, o) in triples { _ = store.assert(s, r, o) }

  answers = store.ask(question.wanted, question.clauses) catch refusal {
    expect question.faults().has(refusal)
    return none
  }

  expect question.faults().is_empty()
  expect answers == question.answers(triples)
    .map(answer => List.filled_by(answer.size, i => question.typed(question.wanted[i], answer[i])))
  answers.size
}

fn random_part(edit rng: random.Rng, names: [Text], choices: Int) -> Part<Int> {
  match rng.below(6) {
    0 => :blank
    1 => :value(rng.below(choices))
    else => :unknown(names[rng.below(names.size)])
  }
}

fn random_clause(edit rng: random.Rng) -> Clause<Int, Int> {
  link: Link<Int> = match rng.below(5) {
    0 | 1 => :chain(rng.below(2))
    2 | 3 => :plain(:value(rng.below(2)))
    else => :plain(random_part(edit rng, ["p", "p", "p", "a"], 3))
  }

  subject = random_part(edit rng, ["a", "b", "c", "d"], values)
  object = random_part(edit rng, ["a", "b", "c", "d"], values)
  Clause { subject, link, object, is_denied: rng.below(5) == 0 }
}

// Mostly wants unknowns that are in the clauses, so that few questions are refused.
fn random_question(edit rng: random.Rng) -> Question {
  var question = Question { wanted: [], clauses: [] }
  for _ in 0..rng.below(6) { question.clauses.push(random_clause(edit rng)) }

  var names = Set.of(question.all_uses().map(use => use.name)).keys()
  if rng.below(10) == 0 { names.push("a") }
  rng.shuffle(edit names)
  names.truncate(rng.below(4))
  Question { ..question, wanted: names }
}

fn random_triples(edit rng: random.Rng) -> List<Triple> {
  var triples = List<Triple>()
  for _ in 0..rng.below(16) {
    triples.push((rng.below(values), rng.below(2), rng.below(values)))
  }

  triples
}

test "a question's answers or refusal agree with the model" (seed: u32) {
  var rng = random.new(seed)
  triples = random_triples(edit rng)
  _ = expect_agreement(triples, random_question(edit rng))
}

test "they agree on a fixed run of questions, which has plenty of each outcome" {
  var rng = random.new(1), outcomes = List<Int?>()
  for _ in 0..3000 {
    triples = random_triples(edit rng)
    outcomes.push(expect_agreement(triples, random_question(edit rng)))
  }

  expect outcomes.count(outcome => outcome is none) > 300
  expect outcomes.count(outcome => outcome == 0) > 300
  expect outcomes.count(outcome => outcome is some(size) and size > 1) > 300
}
