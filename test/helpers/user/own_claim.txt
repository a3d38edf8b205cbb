// A user's program with a claim of its own. Its release proves the package's rules again, so it
// only uses the proved types.

import ./every_call { use_printing, use_proved_types }

pub fn double(n: u8) -> Int {
  claim result == n + n

  2 * Int(n)
}

fn main() {
  use_proved_types()
  use_printing()
  Console.print("released")
}
