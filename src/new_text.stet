// What a new name or reason has to pass, and the advice if it doesn't. Each needs something in it
// to read, and a name can't set the direction of text. What's already saved isn't checked.
import calls
import ../share/bidi
import ./spelling

pub fn check_reason(reason: Str) {
  if not spelling.is_legible(reason) {
    fail calls.invalid("Give a reason with at least one letter or digit.", field: "reason")
  }
}

pub fn check_name(name: Str) {
  if bidi.has_controls(name) {
    fail calls.invalid(
      "That name has a hidden character that turns text around. Please type the name afresh.",
      field: "name",
    )
  }

  if not spelling.is_legible(name) {
    fail calls.invalid("Enter a name with at least one letter or digit.", field: "name")
  }
}
