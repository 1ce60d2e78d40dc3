import ./samples { SmallRule, devices_in, layer_of, range_of, rule_of, small_layer }

test "a conflict names its rules, the devices that they share and the flags in dispute" {
  layer = layer_of([
    rule_of((1, 4), (1, 4), [("a", true), ("b", true), ("c", false), ("d", true)]),
    rule_of((9, 9), (9, 9), [("a", false)]),
    rule_of((4, 6), (0, 2), [("c", true), ("b", true), ("a", false)]),
  ])

  devices = range_of((4, 4), (1, 2))
  expect lint(layer) == [Conflict { earlier: 0, later: 2, devices, flags: ["a", "c"] }]
}

test "rules don't conflict unless they both share a device and disagree" {
  other = each(
    rule_of((5, 8), (1, 4), [("a", false)]),
    rule_of((1, 4), (5, 8), [("a", false)]),
    rule_of((1, 4), (1, 4), [("a", true)]),
    rule_of((1, 4), (1, 4), [("b", false)]),
    rule_of((1, 4), (1, 4), []),
  )

  expect lint(layer_of([rule_of((1, 4), (1, 4), [("a", true)]), other])).is_empty()
}

test "a layer with no rules is clean" { expect lint(layer_of([])).is_empty() }

test "a pair is listed even if a third rule decides every device that they share" {
  layer = layer_of([
    rule_of((1, 1), (1, 5), [("a", true)]),
    rule_of((1, 1), (5, 9), [("a", false)]),
    rule_of((1, 1), (5, 5), [("a", true)]),
  ])

  expect lint(layer).map(conflict => (conflict.earlier, conflict.later)) == [(0, 1), (1, 2)]
}

test "the lint agrees with trying every device" (rules: [SmallRule]) {
  layer = small_layer(rules)
  var expected = List<(Int, Int, List<Device>, List<Flag>)>()
  for i, a in layer.rules {
    for j, b in layer.rules {
      both = devices_in(a.devices).filter(device => devices_in(b.devices).has(device))
      opposed = a.flags.keys().filter(flag => b.flags.has(flag) and a.flags[flag] != b.flags[flag])
      if i < j and not both.is_empty() and not opposed.is_empty() {
        expected.push((i, j, both, opposed))
      }
    }
  }

  found = lint(layer).map(it => (Int(it.earlier), Int(it.later), devices_in(it.devices), it.flags))
  expect found == expected
}
