// A user's program with no claim of its own, which uses each choice of types that README.md lists.

import ./every_call { use_printing, use_proved_types, use_store }

data Tag { id: Int, name: Text }
Tag is Ordered

type Price = Decimal(2)

fn main() {
  use_proved_types()

  key = Tag { id: 1, name: "key" }
  use_store<(Text, Text), (Text, Text)>(("item", "a"), ("item", "b"), ("verb", "r"))
  use_store<List<Int>, List<Int>>([1], [1, 2], [])
  use_store<Char, Char>('a', 'b', 'r')
  use_store<Bool, Bool>(false, true, true)
  use_store<Tag, Tag>(key, Tag { ..key, id: 2 }, key)
  use_store<i128, Int>(1, 2, 3)
  use_store<u64, u64>(1, 2, 3)
  use_store<Price, Text>(1.50, 2.50, "r")

  use_printing()
  Console.print("released")
}
