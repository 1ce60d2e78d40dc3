// Says which rules a line's ranges and flags give, once they've been read.

part of quirks

// Whether another of the ranges has the same products as the one at this position.
spec fn has_twin(ranges: [DeviceRange], at: Int) -> Bool {
  any other in 0..ranges.size {
    other != at and ranges[other].products == ranges[at].products
  }
}

spec fn is_rule_for(
  rule: Rule,
  ranges: [DeviceRange],
  at: Int,
  flags: Map<Flag, Bool>,
  line: Int,
) -> Bool {
  rule.devices == ranges[at]
    and identical(rule.flags, flags)
    and rule.line == line
    and rule.item == if has_twin(ranges, at) { some(at + 1) } else { none }
}
