// Refusing a new reason or name that has nothing in it to read, or a name that isn't read as it's
// typed.
import calls
import ../share/bidi
import ./spelling

pub fn check_reason(reason: Str) {
  if not spelling.is_legible(reason) {
    fail calls.invalid("Give a reason with at least one letter or digit.", field: "reason")
  }
}

pub fn check_name(name: Str) {
  if bidi.has_controls(name) {
    fail calls.invalid(
      "That name has a hidden character that turns text around. Please type the name afresh.",
      field: "name",
    )
  }

  if not spelling.is_legible(name) {
    fail calls.invalid("Enter a name with at least one letter or digit.", field: "name")
  }
}
