// A small game world, in which things change hands.

import facts { Store, via }

fn main() {
  var world = Store<Text, Text>.new()
  _ = world.declare_symmetric("adjoins")
  _ = world.declare_inverse("holds", "is held by")
  world.declare_single_valued("is held by")

  _ = world.assert("hall", "adjoins", "cellar")
  _ = world.assert("key", "opens", "cellar")
  _ = world.assert("key", "opens", "chest")
  _ = world.assert("Ann", "holds", "key")
  _ = world.assert("Bob", "holds", "lamp")

  Console.print("Bob takes the key.")
  change = world.assert("Bob", "holds", "key")
  for fact in change.removed { Console.print("  - {fact}") }
  for fact in change.added { Console.print("  + {fact}") }

  Console.print("What leads to the cellar?")
  for fact in world.find(object: "cellar") { Console.print("  {fact}") }

  Console.print("Where can Bob get to?")
  reach = world.follow("Bob", [via("holds", [via("opens", [via("adjoins")])])])
  Console.print("{reach}")
}
