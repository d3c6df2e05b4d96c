// The programs that test/ runs use this in place of `expect`, which is only for tests.

pub data Failed { rule: Text }

pub fn check(holds: Bool, rule: Str) {
  if not holds { fail Failed { rule } }
}
