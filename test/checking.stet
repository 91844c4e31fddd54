// How the scripts here and the programs in timing/ report a failure.

pub fn check(is_true: Bool, what: Str) {
  if not is_true { panic("it's not so that {what}") }
}
