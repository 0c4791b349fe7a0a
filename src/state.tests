// This breaks the one rule that state.stet has itself, and each `_rules` file's tests break the
// rest. The mutations never do, so nothing else would notice if a rule were weakened or removed.
import ./sample_rows { is_allowed }

test "only staff can set someone else's name" {
  expect is_allowed("ann", current => current.names.put("ann", "Ann"))
  expect not is_allowed("bo", current => current.names.put("ann", "Ann"))
  expect is_allowed("bo", Role.staff.rank(), current => current.names.put("ann", "Ann"))
}
