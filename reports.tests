import ./samples { SmallRule, layer_of, rule_of, small_layer, small_world }

test "an explanation cites the deciding rule of each flag, in order of name" {
  defaults = Layer.parse("defaults", "# Readers\nbda:100-1ff +uas +fix_capacity")
  site = Layer.parse("site", "1:1 +other\n\nbda:158 -uas")
  expect explain([defaults, site], Device.parse("bda:158")) == [
    "fix_capacity is set by defaults line 2 (0bda:0100-01ff)",
    "uas is cleared by site line 3 (0bda:0158)",
  ]

  expect explain([defaults, site], Device.parse("bda:200")).is_empty()
}

test "a rule that was built in code is cited by its number" {
  layer = layer_of([rule_of((1, 1), (1, 1), []), rule_of((1, 2), (1, 0x12345), [("a", true)])])
  expect explain([layer], Device { vendor: 1, product: 1 })
    == ["a is set by sample rule 2 (0001-0002:0001-12345)"]
}

test "the lint's report has a line for each pair" {
  layer = Layer.parse("site", "1:0-f +b +a\n\n1-2:8-1f -a -b\n2:1f +b")
  expect lint_report(layer) == [
    "site: line 1 (0001:0000-000f) and line 3 (0001-0002:0008-001f) disagree on a, b for 0001:0008-000f",
    "site: line 3 (0001-0002:0008-001f) and line 4 (0002:001f) disagree on b for 0002:001f",
  ]
}

test "both reports keep the case of names, and put capitals first" {
  layer = Layer.parse("Site", "1:1 +b +UAS +uas\n1:1 -uas -b -UAS")
  expect explain([layer], Device.parse("1:1")) == [
    "UAS is cleared by Site line 2 (0001:0001)",
    "b is cleared by Site line 2 (0001:0001)",
    "uas is cleared by Site line 2 (0001:0001)",
  ]

  expect lint_report(layer)
    == ["Site: line 1 (0001:0001) and line 2 (0001:0001) disagree on UAS, b, uas for 0001:0001"]
}

test "an explanation has every flag, however many there are" {
  flags = List.filled_by(300, n => "f{n.zero_pad(3)}")
  layer = Layer.parse("site", flags.reversed().map(flag => "1:1 +{flag}").join("\n"))
  expect explain([layer], Device.parse("1:1"))
    == List.filled_by(300, n => "{flags[n]} is set by site line {300 - n} (0001:0001)")
}

test "a conflict's line has every flag in dispute, however many there are" {
  flags = List.filled_by(300, n => "f{n.zero_pad(3)}")
  layer = Layer.parse("site", "1:1 +{flags.reversed().join(" +")}\n1:1-1 -{flags.join(" -")}")
  pair = "site: line 1 (0001:0001) and line 2 (0001:0001)"
  expect lint_report(layer) == ["{pair} disagree on {flags.join(", ")} for 0001:0001"]
}

test "an explanation says all that `resolve` does" (low: [SmallRule], top: [SmallRule]) {
  layers = [Layer { ..small_layer(low), name: "low" }, Layer { ..small_layer(top), name: "top" }]
  for device in small_world() {
    var expected = List<Text>()
    for flag in ["a", "b"] {
      decision = resolve(layers, device).decisions.get(flag) else continue
      verb = if decision.is_set { "set" } else { "cleared" }
      layer = layers[decision.layer]
      rule = "rule {decision.rule + 1} ({layer.rules[decision.rule].devices})"
      expected.push("{flag} is {verb} by {layer.name} {rule}")
    }

    expect explain(layers, device) == expected
  }
}

test "the lint's report says all that `lint` does" (rules: [SmallRule]) {
  layer = small_layer(rules)
  expect lint_report(layer) == lint(layer).map(conflict => {
    earlier = "rule {conflict.earlier + 1} ({layer.rules[conflict.earlier].devices})"
    later = "rule {conflict.later + 1} ({layer.rules[conflict.later].devices})"
    flags = if conflict.flags.size == 2 { "a, b" } else { conflict.flags[0] }
    "sample: {earlier} and {later} disagree on {flags} for {conflict.devices}"
  })
}

test "a device or a range reads back as it's printed" (device: Device, devices: DeviceRange) {
  expect Device.parse("{device}") == device
  expect Layer.parse("any", "{devices} +a").rules[0].devices == devices
}

test "an identifier prints as at least four lower-case digits, and a range of one as just that" {
  (id, text) = each(
    (0, "0000"),
    (0xabc, "0abc"),
    (0xffff, "ffff"),
    (0x1_0000, "10000"),
    (0xffff_ffff, "ffffffff"),
  )

  expect "{Device { vendor: u32(id), product: u32(id) }}" == "{text}:{text}"
  expect "{IdRange.only(u32(id))}" == text
}
