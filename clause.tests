const x: Part<Text> = :unknown("x")
const y: Part<Text> = :unknown("y")
const opens: Part<Text> = :value("opens")

fn says(subject: Part<Text>, relation: Part<Text>, object: Part<Text>) -> Clause<Text, Text> {
  Clause { subject, link: :plain(relation), object, is_denied: false }
}

fn denies(subject: Part<Text>, relation: Part<Text>, object: Part<Text>) -> Clause<Text, Text> {
  Clause { subject, link: :plain(relation), object, is_denied: true }
}

fn verdict(wanted: [Text], clauses: [Clause<Text, Text>]) -> Text {
  check_question(wanted, clauses) catch refusal { return "{refusal}" }
  "accepted"
}

test "one name can't stand for a node and a relation, in one clause or in two" {
  refused = "\"x\" stands for both a node and a relation"
  expect verdict([], [says(x, x, :blank)]) == refused
  expect verdict([], [says(:blank, x, :blank), says(:blank, opens, x)]) == refused
  expect verdict([], [says(x, opens, :blank), denies(:blank, x, :blank)]) == refused
  expect verdict([], [says(x, y, x), says(:value("y"), :value("x"), x)]) == "accepted"
}

test "an unknown that's wanted or denied has to be in an undenied clause, before or after" {
  refused = "\"x\" is in no undenied clause"
  expect verdict(["x"], []) == refused
  expect verdict(["x"], [says(:value("x"), opens, y)]) == refused
  expect verdict([], [says(y, opens, :blank), denies(y, opens, x)]) == refused
  expect verdict([], [denies(:blank, x, :blank)]) == refused
  expect verdict(["x"], [denies(x, opens, :blank), says(:blank, opens, x)]) == "accepted"
}

test "an unknown can't be wanted twice" {
  expect verdict(["x", "y", "x"], [says(x, opens, y)]) == "\"x\" is wanted twice"
  expect verdict(["y", "x"], [says(x, opens, y)]) == "accepted"
}

test "of several faults, the one that NOTES.md puts first is named" {
  expect verdict(["y", "y"], [says(x, x, x)]) == "\"x\" stands for both a node and a relation"
  expect verdict(["x", "x", "y"], [says(x, opens, x)]) == "\"y\" is in no undenied clause"
}
