// Checks of a body's fields that their types can't make. Each fails with 400, and names the field.
import error
import ./waiting

// This gives the refusal that `error.check_field` does, but for a condition and not a missing
// value.
pub fn check(field: Str, is_valid: Bool, problem: Literal) {
  error.check_field(field, if is_valid { some(()) } else { none }, problem)
}

pub fn check_time(field: Str, at: Moment) {
  check(field, waiting.is_plausible(at, Clock.now()), "can't be in the future, or before 2000")
}
