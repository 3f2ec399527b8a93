// What the timing scripts share. It has no main, so it isn't a script itself.
import lineage { Declaration }

pub data WrongAnswer { shape: Text }
pub data TooSlow { shape: Text }

// How one try went. A shape that has no limit is only timed.
pub data Outcome { is_right: Bool, times: Text, is_fast_enough: Bool = true }

// Tries a shape, and prints its times. Whatever else the machine is doing may slow one try, so it's
// only too slow if three are.
pub fn run<E>(shape: Str, try_once: fn() -> Outcome fails E) fails E | WrongAnswer | TooSlow {
  for _ in 0..3 {
    outcome = try_once()
    if not outcome.is_right { fail WrongAnswer { shape } }
    Console.print("{shape}: {outcome.times}")
    if outcome.is_fast_enough { return }
  }

  fail TooSlow { shape }
}

pub fn timed<T, E>(work: fn() -> T fails E) -> (T, Duration) fails E {
  start = Clock.monotonic()
  answer = work()
  (answer, Clock.monotonic() - start)
}

// A script's argument, which multiplies its sizes.
pub fn read_scale() -> Int {
  if Env.args() is [arg] { arg.to_int() else panic("the scale is a number") } else { 1 }
}

pub fn numbered(prefix: Str, count: Int) -> List<Text> { List.filled_by(count, i => "{prefix}{i}") }

pub fn node(name: Str, parents: [Text] = [], keys: [Text] = []) -> Declaration {
  Declaration { name, parents, keys }
}

// A base, and two themes that extend it, with these keys.
pub fn themes(base: [Text] = [], dark: [Text] = [], compact: [Text] = []) -> List<Declaration> {
  [node("base", [], base), node("dark", ["base"], dark), node("compact", ["base"], compact)]
}

pub fn profiles(count: Int, parents: [Text]) -> List<Declaration> {
  List.filled_by(count, i => node("profile{i}", parents))
}
