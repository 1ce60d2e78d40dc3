// Finds the rules in a layer that contradict each other.

part of quirks

// Two rules that could both match one device, and yet disagree.
pub data Conflict {
  // The two rules' positions in their layer.
  earlier: Size,
  later: Size,

  // The devices that both rules match.
  devices: DeviceRange,

  // The flags that one rule sets and the other clears, each listed once.
  flags: List<Flag>,
}

// Lists every pair of rules that share a device and give some flag opposite values, in the order of
// the rules. That includes a narrow exception to a wide rule, even though precedence settles it.
pub fn lint(layer: Layer) -> List<Conflict> {
  spec rules = layer.rules

  // Each pair that's listed is a real conflict, with the right devices and flags.
  claim every conflict in result { is_accurate(rules, conflict) }

  // No conflict is missed.
  claim every earlier in 0..rules.size { is_covered(rules, result, earlier, rules.size) }

  // The pairs are in order, so none is listed twice.
  claim is_ordered(result)

  var conflicts = List<Conflict>()
  for earlier in 0..layer.rules.size {
    for later in earlier + 1..layer.rules.size {
      invariant every conflict in conflicts {
        is_accurate(rules, conflict) and comes_before(conflict, earlier, later)
      }

      invariant every done in 0..earlier { is_covered(rules, conflicts, done, rules.size) }

      // The current rule's clashes are listed too, as far as this loop has got.
      invariant is_covered(rules, conflicts, earlier, later)

      if conflict_between(layer.rules, earlier, later) is some(conflict) {
        conflicts.push(conflict)
      }
    }
  }

  conflicts
}

fn conflict_between(rules: [Rule], earlier: Size, later: Size) -> Conflict? {
  proved require earlier < later < rules.size

  claim (result is not none) == clash(rules[earlier], rules[later])
  claim if result is some(conflict) {
    conflict.earlier == earlier and conflict.later == later and is_accurate(rules, conflict)
  }

  devices = try rules[earlier].devices.overlap(rules[later].devices)
  flags = opposed_flags(rules[earlier], rules[later])
  if flags.is_empty() { return none }
  Conflict { earlier, later, devices, flags }
}

fn opposed_flags(a: Rule, b: Rule) -> List<Flag> {
  claim every flag: Flag { result.has(flag) == disagree_on(a, b, flag) }
  claim result.all_distinct(flag => flag)

  var flags = List<Flag>()
  for flag, is_set in a.flags {
    if b.flags.get(flag) == some(not is_set) { flags.push(flag) }
  }

  flags
}

// Claims are written in terms of these definitions, which the code never calls.

pub spec fn disagree_on(a: Rule, b: Rule, flag: Flag) -> Bool {
  a.flags.get(flag) is some(first) and b.flags.get(flag) is some(second) and first != second
}

pub spec fn clash(a: Rule, b: Rule) -> Bool {
  share_a_device(a.devices, b.devices) and any flag: Flag { disagree_on(a, b, flag) }
}

// Whether the two rules do clash, over exactly the devices and the flags that the conflict lists.
pub spec fn is_accurate(rules: [Rule], conflict: Conflict) -> Bool {
  if not (conflict.earlier < conflict.later < rules.size) { return false }
  a = rules[conflict.earlier]
  b = rules[conflict.later]
  clash(a, b)
    and (every flag: Flag { conflict.flags.has(flag) == disagree_on(a, b, flag) })
    and conflict.flags.all_distinct(flag => flag)
    and every device: Device {
      covers(conflict.devices, device) == (covers(a.devices, device) and covers(b.devices, device))
    }
}

// Whether the list has each clash between one rule and those that follow it, up to the end given.
pub spec fn is_covered(rules: [Rule], conflicts: [Conflict], earlier: Int, end: Int) -> Bool {
  every later in earlier + 1..end {
    if clash(rules[earlier], rules[later]) {
      any conflict in conflicts { conflict.earlier == earlier and conflict.later == later }
    }
  }
}

pub spec fn is_ordered(conflicts: [Conflict]) -> Bool {
  every i in 0..conflicts.size {
    every j in 0..i {
      comes_before(conflicts[j], conflicts[i].earlier, conflicts[i].later)
    }
  }
}

pub spec fn comes_before(conflict: Conflict, earlier: Int, later: Int) -> Bool {
  conflict.earlier < earlier or (conflict.earlier == earlier and conflict.later < later)
}
