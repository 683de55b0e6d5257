// What the timed programs have in common.

import borderline

// Draws numbers as the owner's cases do.
pub type Draws { seed: Int = 1 }

pub fn Draws.new() -> Draws { Draws {} }

pub fn Draws.below(edit self, limit: Int) -> Int {
  @seed = @seed * 48_271 % 2_147_483_647
  @seed % limit
}

pub fn Draws.number(edit self) -> Int { @below(10_000_000) }

pub data WrongAnswer { name: Text }
pub data TooSlow { name: Text }

// Returns how long a call took to give the right answer.
pub fn timed(name: Str, is_right: fn() -> Bool fails borderline.EmptyGroup) -> Duration {
  start = Clock.monotonic()
  if not is_right() { fail WrongAnswer { name } }
  taken = Clock.monotonic() - start
  Console.print("{name}: {taken.ms()} ms")
  taken
}

pub fn expect_right(name: Str, is_right: fn() -> Bool fails borderline.EmptyGroup) {
  _ = timed(name, is_right)
}

pub fn expect_quick(name: Str, is_right: fn() -> Bool fails borderline.EmptyGroup) {
  if timed(name, is_right) > 5s { fail TooSlow { name } }
}
