import ./samples { SmallRule, load_layer, small_layer, small_world }

fn site(lines: [Text]) -> Layer { load_layer("site", lines) }

fn overridden_in(old_layers: [Layer], new_layers: [Layer]) -> List<(Size, Size, Text)> {
  overridden_rules(old_layers, new_layers).map(it => (it.layer, it.rule, it.flags.join(" ")))
}

// Finds the new flags that a rule never decides as README.md describes, by asking about each
// device.
fn model_overridden(old_layers: [Layer], new_layers: [Layer]) -> List<Overridden> {
  answers = small_world().map(device => resolve(new_layers, device).decisions)
  var expected = List<Overridden>()
  for layer, Layer { name, rules } in new_layers {
    old_rules = old_layers.filter(it => it.name == name).flat_map(it => it.rules)
    for at, rule in rules {
      flags = rule.flags.keys().filter(flag => {
        not old_rules.any(
          it => it.devices == rule.devices and it.flags.get(flag) == rule.flags[flag]
        )
          and not answers.any(
            it => it.get(flag) is some(by) and by.layer == layer and by.rule == at
          )
      })

      if flags.size > 0 {
        expected.push(Overridden { layer, rule: at, flags: flags.sorted() })
      }
    }
  }

  expected
}

fn named_stack(layers: [(Bool, List<SmallRule>)]) -> List<Layer> {
  layers.map(((is_site, rules)) => {
    Layer { ..small_layer(rules), name: if is_site { "site" } else { "defaults" } }
  })
}

test "a rule is listed with just the new flags that it never decides" {
  lower = Layer.parse("defaults", "9:9 +uas\n1:1 +uas +slow -Wake +kept")
  expect overridden_rules([], [lower, site(["0-5:0-5 +uas -slow +Wake"])])
    == [Overridden { layer: 0, rule: 1, flags: ["Wake", "slow", "uas"] }]
}

test "several rules can override one together, but not if they leave it one device" {
  wide = "0-ffffffff:0-ffffffff +uas"
  most = "0-fffffffe:0-ffffffff -uas"
  expect overridden_in([], [site([wide, most, "ffffffff:0-ffffffff -uas"])]) == [(0, 0, "uas")]
  expect overridden_in([], [site([wide, most, "ffffffff:0-fffffffe -uas"])]).is_empty()
}

test "deciding a flag counts even where that changes nothing" {
  expect overridden_in([], [site(["1:1 -uas", "1:0-f -uas"])]).is_empty()
}

test "a flag isn't new if a layer of the same name had it, wherever it was" {
  top = Layer.parse("top", "0-f:0-f -uas")
  old_layers = [site([]), top, site(["# Moved", "2:2 +other", "1:1 +slow +uas"])]
  expect overridden_in(old_layers, [site(["1:1 +uas", "1:1 +uas"]), top]).is_empty()
}

test "a flag is new if its layer's name, its ranges or its value differ" {
  top = Layer.parse("top", "0-f:0-f -uas")
  old_layer = each(
    Layer.parse("Site", "1:1 +uas"),
    site(["1-2:1 +uas"]),
    site(["1:1-2 +uas"]),
    site(["1:1 -uas"]),
    site(["1:1 +UAS"]),
  )

  expect overridden_in([old_layer, top], [site(["1:1 +uas"]), top]) == [(0, 0, "uas")]
}

test "the overridden rules agree with the model" (
  dropped: [(Bool, List<SmallRule>)],
  kept: [(Bool, List<SmallRule>)],
  added: [(Bool, List<SmallRule>)],
) {
  old_layers = named_stack(dropped) + named_stack(kept)
  new_layers = named_stack(kept) + named_stack(added)
  expect overridden_rules(old_layers, new_layers) == model_overridden(old_layers, new_layers)
}
