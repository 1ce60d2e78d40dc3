import ./samples {
  SmallRule, devices_in, highest_id, layer_of, load_layer, rule_of, small_layer, small_world,
}

const reader = Device { vendor: 5, product: 5 }

fn decide(layers: [Layer], flag: Str) -> Decision? { resolve(layers, reader).decisions.get(flag) }

fn uas_for(layer: Layer, device: Str) -> Decision? {
  resolve([layer], Device.parse(device)).decisions.get("uas")
}

// Follows the words of SPEC.md, one flag at a time.
fn model_decision(layers: [Layer], device: Device, flag: Str) -> Decision? {
  for layer in reverse 0..layers.size {
    var candidates = List<(Int, Decision)>()
    for at, rule in layers[layer].rules {
      devices = devices_in(rule.devices)
      if devices.has(device) and rule.flags.get(flag) is some(is_set) {
        candidates.push((devices.size, Decision { is_set, layer, rule: at }))
      }
    }

    if candidates.map(candidate => candidate.0).min() is some(narrowest) {
      return candidates.last_where(candidate => candidate.0 == narrowest)?.1
    }
  }

  none
}

test "a device that no rule matches has no flags" {
  expect resolve([], reader).decisions.is_empty()
  others =
    layer_of([rule_of((5, 5), (6, 9), [("a", true)]), rule_of((0, 4), (5, 5), [("a", true)])])
  answer = resolve([layer_of([]), others], reader)
  expect answer.decisions.is_empty() and not answer.is_set("a")
}

test "a higher layer beats a narrower rule in a lower one" {
  lower = layer_of([rule_of((5, 5), (5, 5), [("a", true)])])
  higher = layer_of([rule_of((0, 9), (0, 9), [("a", false)])])
  expect decide([lower, higher], "a") == Decision { is_set: false, layer: 1, rule: 0 }
  expect not resolve([lower, higher], reader).is_set("a")
  expect resolve([higher, lower], reader).is_set("a")
}

test "a rule doesn't hide the flags that it says nothing about" {
  lower = layer_of([rule_of((0, 9), (0, 9), [("a", true), ("b", true)])])
  higher =
    layer_of([rule_of((0, 9), (0, 9), [("b", false)]), rule_of((5, 5), (5, 5), [("c", true)])])
  expect decide([lower, higher], "a") == Decision { is_set: true, layer: 0, rule: 0 }
  expect decide([lower, higher], "b") == Decision { is_set: false, layer: 1, rule: 0 }
  expect decide([lower, higher], "c") == Decision { is_set: true, layer: 1, rule: 1 }
}

test "the rule with the fewest devices wins, wherever it is in its layer" {
  one_vendor = rule_of((5, 5), (0, 6), [("a", false)])
  six_devices = rule_of((4, 5), (4, 6), [("a", true)])
  expect decide([layer_of([one_vendor, six_devices])], "a")?.rule == 1
  expect decide([layer_of([six_devices, one_vendor])], "a")?.rule == 0
}

test "the later rule wins a tie, even between different shapes" {
  row = rule_of((5, 5), (2, 5), [("a", true)])
  square = rule_of((5, 6), (5, 6), [("a", false)])
  expect decide([layer_of([row, square])], "a") == Decision { is_set: false, layer: 0, rule: 1 }
  expect decide([layer_of([square, row])], "a") == Decision { is_set: true, layer: 0, rule: 1 }
}

test "a rule for every device is the widest of all" {
  everything = rule_of((0, highest_id), (0, highest_id), [("a", false)])
  nearly = rule_of((0, highest_id), (1, highest_id), [("a", true)])
  expect decide([layer_of([nearly, everything])], "a")?.rule == 0
}

test "a list's item decides every flag for its own products, and none for those between items" {
  site = load_layer("site", [
    "# Card readers",
    "0bda:0139,0x129,0150-015F +fix_capacity -uas # Three families",
  ])

  expect resolve([site], Device.parse("0bda:0130")).decisions.is_empty()
  decisions = resolve([site], Device.parse("0bda:0155")).decisions
  expect decisions.values().map(decision => decision.rule) == [2, 2]
}

test "a list's rule is as narrow as its own item" {
  site = load_layer("site", ["0bda:0150,0200-02ff +uas", "0bda:0150-015f,0200-020f -uas"])
  expect uas_for(site, "0bda:0150") == Decision { is_set: true, layer: 0, rule: 0 }
  expect uas_for(site, "0bda:0151") == Decision { is_set: false, layer: 0, rule: 2 }
  expect uas_for(site, "0bda:0200") == Decision { is_set: false, layer: 0, rule: 3 }
  expect uas_for(site, "0bda:0210") == Decision { is_set: true, layer: 0, rule: 1 }
}

test "a repeated item is two rules, and the later one decides" {
  site = load_layer("site", ["0bda:0150,0150 +uas"])
  expect site.rules.size == 2
  expect uas_for(site, "0bda:0150") == Decision { is_set: true, layer: 0, rule: 1 }
}

test "a tie goes to the later rule, and not to the higher item number" {
  var site = load_layer("site", ["0bda:0139,0150,0150 +uas"])
  site.rules.reverse()
  expect uas_for(site, "0bda:0150") == Decision { is_set: true, layer: 0, rule: 1 }
}

test "a later list beats an exception that a range of the same products doesn't" {
  (products, explanation) = each(
    ("0150,0151", "uas is set by site line 2 (0bda:0150)"),
    ("0150-0151", "uas is cleared by site line 1 (0bda:0150)"),
  )

  site = Layer.parse("site", "0bda:0150 -uas\n0bda:{products} +uas")
  expect explain([site], Device.parse("0bda:0150")) == [explanation]
}

test "every answer agrees with the model" (low: [SmallRule], mid: [SmallRule], top: [SmallRule]) {
  layers = [small_layer(low), small_layer(mid), small_layer(top)]
  for device in small_world() {
    var expected = Map<Flag, Decision>()
    for flag in ["a", "b"] {
      if model_decision(layers, device, flag) is some(decision) { expected[flag] = decision }
    }

    expect resolve(layers, device).decisions == expected
  }
}
