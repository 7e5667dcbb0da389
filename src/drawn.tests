// Inputs that the tests of several files generate. The model's tests use them too, so this file
// shares no code with the program.

pub type FewDivisions = Int where 1 <= it <= 12

pub type Tenths = Int where -10 <= it <= 16
pub data Multipliers { dead: Tenths, live: Tenths }

pub fn tenths(count: Int) -> F64 { F64(count) / 10.0 }

// The line of a beam's file that has these multipliers.
pub fn Multipliers.line(self, name: Str, is_service: Bool) -> Text {
  keyword = if is_service { "service" } else { "combination" }
  "{keyword} {name} dead {tenths(@dead)} live {tenths(@live)}\n"
}

// The combinations are named c0, c1 and so on. `service` has the indexes of the service lines.
pub fn combination_lines(pairs: [Multipliers], service: [Int] = []) -> Text {
  var lines = ""
  for index, pair in pairs { lines.add(pair.line("c{index}", service.has(index))) }
  lines
}
