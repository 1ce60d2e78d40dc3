import ./samples { layer_of, rule_of }

test "an explanation cites the deciding rule of each flag, in order of name" {
  defaults = Layer.parse("defaults", "# Readers\nbda:100-1ff +uas +fix_capacity")
  site = Layer.parse("site", "1:1 +other\n\nbda:158 -uas")
  expect explain([defaults, site], Device.parse("bda:158")) == [
    "fix_capacity is set by defaults line 2 (0bda:0100-01ff)",
    "uas is cleared by site line 3 (0bda:0158)",
  ]

  expect explain([defaults, site], Device.parse("bda:200")).is_empty()
}

test "a rule that was built in code is cited by its number" {
  layer = layer_of([rule_of((1, 1), (1, 1), []), rule_of((1, 2), (1, 0x12345), [("a", true)])])
  expect explain([layer], Device { vendor: 1, product: 1 })
    == ["a is set by sample rule 2 (0001-0002:0001-12345)"]
}

test "the lint's report has a line for each pair" {
  layer = Layer.parse("site", "1:0-f +b +a\n\n1-2:8-1f -a -b\n2:1f +b")
  expect lint_report(layer) == [
    "site: line 1 (0001:0000-000f) and line 3 (0001-0002:0008-001f) disagree on a, b for 0001:0008-000f",
    "site: line 3 (0001-0002:0008-001f) and line 4 (0002:001f) disagree on b for 0002:001f",
  ]
}

test "a device or a range reads back as it's printed" (device: Device, devices: DeviceRange) {
  expect Device.parse("{device}") == device
  expect Layer.parse("any", "{devices} +a").rules[0].devices == devices
}
