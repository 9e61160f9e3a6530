// Refusing a new reason or name that has nothing in it to read.
import calls
import ./spelling

pub fn check_reason(reason: Str) {
  if not spelling.is_legible(reason) {
    fail calls.invalid("Give a reason with at least one letter or digit.", field: "reason")
  }
}

pub fn check_name(name: Str) {
  if not spelling.is_legible(name) {
    fail calls.invalid("Enter a name with at least one letter or digit.", field: "name")
  }
}
