import ./samples { SmallId, SmallRule, layer_of, load_layer, rule_of, small_layer, small_world }

fn shipped() -> Layer {
  load_layer("defaults", ["0bda:0100-01ff +fix_capacity +uas", "0bda:0180 -fix_capacity"])
}

// There are so few products that a list often repeats one, in the same spelling or another.
data SmallItem { ends: (SmallId, SmallId), is_padded: Bool, has_both_ends: Bool }

fn SmallItem.products(self) -> IdRange {
  IdRange { first: min(@ends.0, @ends.1), last: max(@ends.0, @ends.1) }
}

fn SmallItem.spelling(self) -> Text {
  IdRange { first, last } = @products()
  start = if @is_padded { "0x000{first}" } else { "{first}" }
  if first == last and not @has_both_ends { start } else { "{start}-{last}" }
}

// Devices and ranges

test "a device or a range reads back as it's printed" (device: Device, devices: DeviceRange) {
  expect Device.parse("{device}") == device
  expect Layer.parse("any", "{devices} +a").rules[0].devices == devices
}

test "an identifier prints as at least four lower-case digits, and a range of one as just that" {
  (id, text) = each(
    (0, "0000"),
    (0xabc, "0abc"),
    (0xffff, "ffff"),
    (0x1_0000, "10000"),
    (0xffff_ffff, "ffffffff"),
  )

  expect "{Device { vendor: u32(id), product: u32(id) }}" == "{text}:{text}"
  expect "{IdRange.only(u32(id))}" == text
}

// Explanations

test "an explanation cites the deciding rule of each flag, in order of name" {
  defaults = Layer.parse("defaults", "# Readers\nbda:100-1ff +uas +fix_capacity")
  site = Layer.parse("site", "1:1 +other\n\nbda:158 -uas")
  expect explain([defaults, site], Device.parse("bda:158")) == [
    "fix_capacity is set by defaults line 2 (0bda:0100-01ff)",
    "uas is cleared by site line 3 (0bda:0158)",
  ]

  expect explain([defaults, site], Device.parse("bda:200")).is_empty()
}

test "an explanation has every flag, however many there are" {
  flags = List.filled_by(300, n => "f{n.zero_pad(3)}")
  layer = Layer.parse("site", flags.reversed().map(flag => "1:1 +{flag}").join("\n"))
  expect explain([layer], Device.parse("1:1"))
    == List.filled_by(300, n => "{flags[n]} is set by site line {300 - n} (0001:0001)")
}

test "an explanation says all that `resolve` does" (low: [SmallRule], top: [SmallRule]) {
  layers = [Layer { ..small_layer(low), name: "low" }, Layer { ..small_layer(top), name: "top" }]
  for device in small_world() {
    var expected = List<Text>()
    for flag in ["a", "b"] {
      decision = resolve(layers, device).decisions.get(flag) else continue
      verb = if decision.is_set { "set" } else { "cleared" }
      layer = layers[decision.layer]
      rule = "rule {decision.rule + 1} ({layer.rules[decision.rule].devices})"
      expected.push("{flag} is {verb} by {layer.name} {rule}")
    }

    expect explain(layers, device) == expected
  }
}

test "both reports keep the case of names, and put capitals first" {
  layer = Layer.parse("Site", "1:1 +b +UAS +uas\n1:1 -uas -b -UAS")
  expect explain([layer], Device.parse("1:1")) == [
    "UAS is cleared by Site line 2 (0001:0001)",
    "b is cleared by Site line 2 (0001:0001)",
    "uas is cleared by Site line 2 (0001:0001)",
  ]

  expect lint_report(layer)
    == ["Site: line 1 (0001:0001) and line 2 (0001:0001) disagree on UAS, b, uas for 0001:0001"]
}

// The lint's report

test "the lint's report has a line for each pair" {
  layer = Layer.parse("site", "1:0-f +b +a\n\n1-2:8-1f -a -b\n2:1f +b")
  expect lint_report(layer) == [
    "site: line 1 (0001:0000-000f) and line 3 (0001-0002:0008-001f) disagree on a, b for 0001:0008-000f",
    "site: line 3 (0001-0002:0008-001f) and line 4 (0002:001f) disagree on b for 0002:001f",
  ]
}

test "a conflict's line has every flag in dispute, however many there are" {
  flags = List.filled_by(300, n => "f{n.zero_pad(3)}")
  layer = Layer.parse("site", "1:1 +{flags.reversed().join(" +")}\n1:1-1 -{flags.join(" -")}")
  pair = "site: line 1 (0001:0001) and line 2 (0001:0001)"
  expect lint_report(layer) == ["{pair} disagree on {flags.join(", ")} for 0001:0001"]
}

test "each of a list's rules conflicts by itself" {
  site = load_layer("site", ["0bda:0150,0200-02ff +uas", "0bda:0150-015f,0200-020f -uas"])
  expect lint_report(site) == [
    "site: line 1 (0bda:0150) and line 2 (0bda:0150-015f) disagree on uas for 0bda:0150",
    "site: line 1 (0bda:0200-02ff) and line 2 (0bda:0200-020f) disagree on uas for 0bda:0200-020f",
  ]
}

test "the lint's report tells a repeated item's rules apart" {
  expect lint_report(load_layer("site", ["0bda:0150,0150 +uas", "0bda:0150 -uas"])) == [
    "site: line 1 item 1 (0bda:0150) and line 2 (0bda:0150) disagree on uas for 0bda:0150",
    "site: line 1 item 2 (0bda:0150) and line 2 (0bda:0150) disagree on uas for 0bda:0150",
  ]
}

test "the lint's report has a line for each pair of two lines' repeated items" {
  expect lint_report(load_layer("site", ["0bda:0150,0150 +uas", "0bda:0139,0150,0150 -uas"])) == [
    "site: line 1 item 1 (0bda:0150) and line 2 item 2 (0bda:0150) disagree on uas for 0bda:0150",
    "site: line 1 item 1 (0bda:0150) and line 2 item 3 (0bda:0150) disagree on uas for 0bda:0150",
    "site: line 1 item 2 (0bda:0150) and line 2 item 2 (0bda:0150) disagree on uas for 0bda:0150",
    "site: line 1 item 2 (0bda:0150) and line 2 item 3 (0bda:0150) disagree on uas for 0bda:0150",
  ]
}

test "the lint's report says all that `lint` does" (rules: [SmallRule]) {
  layer = small_layer(rules)
  expect lint_report(layer) == lint(layer).map(conflict => {
    earlier = "rule {conflict.earlier + 1} ({layer.rules[conflict.earlier].devices})"
    later = "rule {conflict.later + 1} ({layer.rules[conflict.later].devices})"
    flags = if conflict.flags.size == 2 { "a, b" } else { conflict.flags[0] }
    "sample: {earlier} and {later} disagree on {flags} for {conflict.devices}"
  })
}

// A comparison's report

test "a comparison shows that a wide site rule undoes a shipped fix" {
  site = load_layer("site", ["0bda:0000-0158 -uas", "0bda:0170-020f +fix_capacity"])
  expect compare_report([shipped()], [shipped(), site]) == [
    "fix_capacity turns on for 0bda:0180: was cleared by defaults line 2 (0bda:0180), now set by site line 2 (0bda:0170-020f)",
    "fix_capacity turns on for 0bda:0200-020f: had no rule, now set by site line 2 (0bda:0170-020f)",
    "fix_capacity in all: 17 on, 0 off",
    "uas turns off for 0bda:0100-0158: was set by defaults line 1 (0bda:0100-01ff), now cleared by site line 1 (0bda:0000-0158)",
    "uas in all: 0 on, 89 off",
  ]
}

test "a comparison shows that a widened rule is no longer the narrower one" {
  before = load_layer("site", ["0bda:0000-00ff +uas", "0bda:00f0-010f -uas"])
  after = load_layer("site", ["0bda:0000-00ff +uas", "0bda:00f0-01ff -uas"])
  expect compare_report([before], [after]) == [
    "uas turns on for 0bda:00f0-00ff: was cleared by site line 2 (0bda:00f0-010f), now set by site line 1 (0bda:0000-00ff)",
    "uas in all: 16 on, 0 off",
  ]
}

test "a comparison shows what reordering the layers does" {
  defaults = load_layer("defaults", ["0bda:0150 +uas"])
  site = load_layer("site", ["0bda:0150 -uas"])
  expect compare_report([defaults, site], [site, defaults]) == [
    "uas turns on for 0bda:0150: was cleared by site line 1 (0bda:0150), now set by defaults line 1 (0bda:0150)",
    "uas in all: 1 on, 0 off",
  ]
}

test "a comparison is empty if only the deciding rules differ" {
  swapped = load_layer("defaults", [
    "# Readers",
    "0bda:0180 -fix_capacity",
    "0bda:0100-01ff +fix_capacity +uas",
  ])
  site = load_layer("site", ["0bda:0150 +uas -fix_capacty"])
  expect compare_report([], []).is_empty()
  expect compare_report([shipped()], [swapped]).is_empty()
  expect compare_report([shipped()], [shipped(), site]).is_empty()
}

test "a comparison joins only the vendors whose runs are the same" {
  site = load_layer("site", ["0001-0004:0010-001f +uas", "0002:0014 -uas"])
  expect compare_report([], [site]) == [
    "uas turns on for 0001:0010-001f: had no rule, now set by site line 1 (0001-0004:0010-001f)",
    "uas turns on for 0002:0010-0013: had no rule, now set by site line 1 (0001-0004:0010-001f)",
    "uas turns on for 0002:0015-001f: had no rule, now set by site line 1 (0001-0004:0010-001f)",
    "uas turns on for 0003-0004:0010-001f: had no rule, now set by site line 1 (0001-0004:0010-001f)",
    "uas in all: 63 on, 0 off",
  ]
}

test "a comparison doesn't join the runs of different rules" {
  site = load_layer("site", ["0001-0003:0000-000f +uas", "0002:0010 +uas", "0004:0000-000f +uas"])
  expect compare_report([], [site]) == [
    "uas turns on for 0001-0003:0000-000f: had no rule, now set by site line 1 (0001-0003:0000-000f)",
    "uas turns on for 0002:0010: had no rule, now set by site line 2 (0002:0010)",
    "uas turns on for 0004:0000-000f: had no rule, now set by site line 3 (0004:0000-000f)",
    "uas in all: 65 on, 0 off",
  ]
}

test "a comparison takes a list's items as separate rules" {
  listed = load_layer("site", ["0001-0002:0010,0011 +uas"])
  apart = load_layer("site", ["0001-0002:0010 +uas", "0001-0002:0011 +uas"])
  expect compare_report([apart], [listed]).is_empty()
  expect compare_report([], [listed]) == [
    "uas turns on for 0001-0002:0010: had no rule, now set by site line 1 (0001-0002:0010)",
    "uas turns on for 0001-0002:0011: had no rule, now set by site line 1 (0001-0002:0011)",
    "uas in all: 4 on, 0 off",
  ]
}

test "a comparison can count every device there is" {
  expect compare_report([load_layer("site", ["0-ffffffff:0-ffffffff +uas"])], []) == [
    "uas turns off for 0000-ffffffff:0000-ffffffff: was set by site line 1 (0000-ffffffff:0000-ffffffff), now has no rule",
    "uas in all: 0 on, 18446744073709551616 off",
  ]
}

test "a comparison ends with the overridden rules" {
  site = load_layer("site", ["0bda:0000-0158 -uas"])
  distribution = load_layer("distribution", [
    "0bda:0150 +uas +no_lpm",
    "1b21:0010-0011 -slow -Wake",
    "1b21:0010 -slow -Wake",
    "1b21:0011 -slow -Wake",
  ])
  layers = [shipped(), distribution, site]
  expect compare_report([shipped(), site], layers) == [
    "no_lpm turns on for 0bda:0150: had no rule, now set by distribution line 1 (0bda:0150)",
    "no_lpm in all: 1 on, 0 off",
    "distribution line 1 (0bda:0150) never decides uas",
    "distribution line 2 (1b21:0010-0011) never decides Wake, slow",
  ]

  expect compare_report(layers, layers).is_empty()
}

test "a repeated item is no conflict, but a comparison shows that its first rule is overridden" {
  site = load_layer("site", ["0bda:0150,0150 +uas"])
  expect lint_report(site).is_empty()
  expect compare_report([], [site]) == [
    "uas turns on for 0bda:0150: had no rule, now set by site line 1 item 2 (0bda:0150)",
    "uas in all: 1 on, 0 off",
    "site line 1 item 1 (0bda:0150) never decides uas",
  ]
}

test "an item's number doesn't make its flag new" {
  once = load_layer("site", ["0bda:0150 +uas"])
  twice = load_layer("site", ["0bda:0150,0150 +uas"])
  expect compare_report([once], [twice]).is_empty()
}

test "a comparison of 10,000 rules has a line for each change and each total" {
  has_one_vendor = each(false, true)
  defaults = load_layer("defaults", List.filled_by(10_000, n => {
    "{(if has_one_vendor { 0xbda } else { n }).hex(4)}:{n.hex(4)} +q{n % 50}"
  }))

  report = compare_report([defaults], [defaults, load_layer("site", ["0000-ffff:0000-ffff -q0"])])
  first = if has_one_vendor { "0bda:0000" } else { "0000:0000" }
  expect report.size == 201
  expect report[0]
    == "q0 turns off for {first}: was set by defaults line 1 ({first}), now cleared by site line 1 (0000-ffff:0000-ffff)"
  expect report[200] == "q0 in all: 0 on, 200 off"
  expect compare_report([], [defaults]).size == 10_050
}

// How a rule is cited

test "a rule that was built in code is cited by its number" {
  layer = layer_of([rule_of((1, 1), (1, 1), []), rule_of((1, 2), (1, 0x12345), [("a", true)])])
  expect explain([layer], Device { vendor: 1, product: 1 })
    == ["a is set by sample rule 2 (0001-0002:0001-12345)"]
}

test "a comparison cites each rule from its own stack, by its number if it was built in code" {
  built =
    layer_of([rule_of((1, 1), (1, 1), [("a", true)]), rule_of((1, 1), (1, 1), [("a", false)])])
  expect compare_report([load_layer("none", []), load_layer("site", ["", "", "1:1 +a"])], [built])
    == [
      "a turns off for 0001:0001: was set by site line 3 (0001:0001), now cleared by sample rule 2 (0001:0001)",
      "a in all: 0 on, 1 off",
      "sample rule 1 (0001:0001) never decides a",
    ]
}

test "a list's rule is cited by its line, with its own item alone" {
  site = load_layer("site", [
    "# Card readers",
    "0bda:0139,0x129,0150-015F +fix_capacity -uas # Three families",
  ])

  expect explain([site], Device.parse("0bda:0155")) == [
    "fix_capacity is set by site line 2 (0bda:0150-015f)",
    "uas is cleared by site line 2 (0bda:0150-015f)",
  ]
}

test "only repeated items are numbered, however they're spelled, and every item is counted" {
  site = load_layer("site", ["# Readers", "0bda:0150,0139,0x150,0150-0151,0150-0150 +uas"])
  expect explain([site], Device.parse("0bda:0150"))
    == ["uas is set by site line 2 item 5 (0bda:0150)"]

  expect compare_report([], [site]) == [
    "uas turns on for 0bda:0139: had no rule, now set by site line 2 (0bda:0139)",
    "uas turns on for 0bda:0150: had no rule, now set by site line 2 item 5 (0bda:0150)",
    "uas turns on for 0bda:0151: had no rule, now set by site line 2 (0bda:0150-0151)",
    "uas in all: 3 on, 0 off",
    "site line 2 item 1 (0bda:0150) never decides uas",
    "site line 2 item 3 (0bda:0150) never decides uas",
  ]
}

test "an item that's only repeated on another line has no number" {
  site = load_layer("site", ["0bda:0150,0151 +uas", "0bda:0150,0152 +uas"])
  expect compare_report([], [site]) == [
    "uas turns on for 0bda:0150: had no rule, now set by site line 2 (0bda:0150)",
    "uas turns on for 0bda:0151: had no rule, now set by site line 1 (0bda:0151)",
    "uas turns on for 0bda:0152: had no rule, now set by site line 2 (0bda:0152)",
    "uas in all: 3 on, 0 off",
    "site line 1 (0bda:0150) never decides uas",
  ]
}

test "a repeated item is numbered under the old stack too" {
  expect compare_report([load_layer("site", ["0001-0002:0010-001f,10-1F +uas"])], []) == [
    "uas turns off for 0001-0002:0010-001f: was set by site line 1 item 2 (0001-0002:0010-001f), now has no rule",
    "uas in all: 0 on, 32 off",
  ]
}

test "a change cites each stack's repeated item by its own number" {
  before = load_layer("site", ["0bda:0150,0150 +uas"])
  after = load_layer("site", ["0bda:0139,0150,0150 -uas"])
  expect compare_report([before], [after]) == [
    "uas turns off for 0bda:0150: was set by site line 1 item 2 (0bda:0150), now cleared by site line 1 item 3 (0bda:0150)",
    "uas in all: 0 on, 1 off",
    "site line 1 item 2 (0bda:0150) never decides uas",
  ]
}

test "an item keeps its number when a program reorders or drops rules" {
  var site = load_layer("site", ["0bda:0139,0150,0150 +uas"])
  reader = Device.parse("0bda:0150")
  site.rules.reverse()
  expect explain([site], reader) == ["uas is set by site line 1 item 2 (0bda:0150)"]

  site.rules.truncate(1)
  expect explain([site], reader) == ["uas is set by site line 1 item 3 (0bda:0150)"]
}

test "a copy of a repeated item's rule that has no line is cited by its number" {
  copied = Rule { ..Layer.parse("site", "1:1,1 +a").rules[1], line: none }
  expect explain([layer_of([copied])], Device.parse("1:1"))
    == ["a is set by sample rule 1 (0001:0001)"]
}

test "each rule of any text has a citation of its own, which leads to its item" (
  lists: [List<SmallItem>],
) {
  layer = load_layer("site", lists.map(items => {
    if items.is_empty() { "" } else { "1:{items.map(item => item.spelling()).join(",")} +uas" }
  }))

  var expected = List<Text>()
  for line, items in lists {
    for at, item in items {
      is_repeated = items.count(other => other.products() == item.products()) > 1
      place = if is_repeated { "line {line + 1} item {at + 1}" } else { "line {line + 1}" }
      expected.push("uas is set by site {place} (0001:{item.products()})")
    }
  }

  // Each rule is explained with all the others dropped, so that it decides.
  explanations = layer.rules.flat_map(rule => {
    device = Device { vendor: 1, product: rule.devices.products.first }
    explain([Layer { name: "site", rules: [rule] }], device)
  })

  expect Set.of(explanations).size == layer.rules.size
  expect explanations == expected
}
