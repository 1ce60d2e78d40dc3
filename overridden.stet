// Finds the overridden rules. A rule is overridden for a flag if that flag is new, and other rules
// decide it for every one of the rule's devices.

part of quirks

// A rule of the new stack, which is layers[layer].rules[rule].
pub data Overridden {
  layer: Size,
  rule: Size,

  // Its new flags that it decides for no device, in byte order. There's at least one.
  flags: List<Flag>,
}

// All that counts in telling whether the old stack already had a rule's flag.
data Setting { layer_name: Text, devices: DeviceRange, flag: Flag, is_set: Bool }

// Lists the rules lowest layer first, and then in their layer's order.
fn overridden_rules(old_layers: [Layer], new_layers: [Layer]) -> List<Overridden> {
  claim every overridden in result { is_accurate_overridden(old_layers, new_layers, overridden) }
  claim has_overridden_up_to(old_layers, new_layers, result, new_layers.size, 0)
  claim are_in_stack_order(result)

  old_settings = settings_in(old_layers)
  reachable = reachable_decisions(new_layers)

  var found = List<Overridden>()
  for layer in 0..new_layers.size {
    invariant has_overridden_up_to(old_layers, new_layers, found, layer, 0)
      and are_in_stack_order(found)

    for rule in 0..new_layers[layer].rules.size {
      invariant every overridden in found {
        is_accurate_overridden(old_layers, new_layers, overridden)
          and is_before(overridden.layer, overridden.rule, layer, rule)
      }

      invariant has_overridden_up_to(old_layers, new_layers, found, layer, rule)
        and are_in_stack_order(found)

      flags = overridden_flags(new_layers, layer, rule, old_settings, reachable)
      if not flags.is_empty() { found.push(Overridden { layer, rule, flags }) }
    }
  }

  found
}

// Returns one rule's flags that are neither old nor ever decided by it, in byte order.
fn overridden_flags(
  layers: [Layer],
  layer: Size,
  rule: Size,
  old_settings: Set<Setting>,
  reachable: Set<(Flag, Decision)>,
) -> List<Flag> {
  proved require is_in_stack(layers, layer, rule)

  claim every flag: Flag {
    result.has(flag)
      == (layers[layer].rules[rule].flags.get(flag) is some(is_set)
        and not reachable.has((flag, Decision { is_set, layer, rule }))
        and not old_settings.has(Setting {
          layer_name: layers[layer].name,
          devices: layers[layer].rules[rule].devices,
          flag,
          is_set,
        }))
  }

  claim every at in 1..result.size { result[at - 1] < result[at] }

  devices = layers[layer].rules[rule].devices
  var flags = List<Flag>()
  for flag, is_set in layers[layer].rules[rule].flags {
    if not reachable.has((flag, Decision { is_set, layer, rule }))
        and not old_settings.has(Setting {
          layer_name: layers[layer].name,
          devices,
          flag,
          is_set,
        }) {
      flags.push(flag)
    }
  }

  prove flags.all_distinct(flag => flag)
  flags.sorted()
}

fn settings_in(layers: [Layer]) -> Set<Setting> {
  claim every it: Setting {
    result.has(it) == has_setting(layers, it.layer_name, it.devices, it.flag, it.is_set)
  }

  var settings = Set<Setting>()
  for layer in layers { add_settings(edit settings, layer) }
  settings
}

fn add_settings(edit settings: Set<Setting>, layer: Layer) {
  claim every it: Setting {
    settings.has(it)
      == ((old settings).has(it)
        or (it.layer_name == layer.name and gives(layer.rules, it.devices, it.flag, it.is_set)))
  }

  for rule in layer.rules {
    spec earlier = settings
    for flag, is_set in rule.flags {
      invariant every it: Setting {
        settings.has(it)
          == (earlier.has(it)
            or (it.layer_name == layer.name
              and it.devices == rule.devices
              and rule.flags.get(it.flag) == some(it.is_set)
              and not _rest.has(it.flag)))
      }

      settings.add(Setting { layer_name: layer.name, devices: rule.devices, flag, is_set })
    }
  }
}

// Returns each decision that's in some device's answer, with its flag.
fn reachable_decisions(layers: [Layer]) -> Set<(Flag, Decision)> {
  claim every flag: Flag {
    every decision: Decision {
      result.has((flag, decision)) == is_reachable(layers, flag, decision)
    }
  }

  var reachable = Set<(Flag, Decision)>()
  by_flag = bids_by_flag(layers)
  for flag, bids in by_flag {
    invariant every other: Flag {
      every decision: Decision {
        reachable.has((other, decision))
          == (by_flag.has(other) and not _rest.has(other) and is_reachable(layers, other, decision))
      }
    }

    winners = winning_decisions(bids)
    proof winners_are_reachable(bids, layers, flag)
    spec earlier = reachable
    for decision in winners {
      invariant every other: Flag {
        every it: Decision {
          reachable.has((other, it))
            == (earlier.has((other, it))
              or (other == flag and winners.has(it) and not _rest.has(it)))
        }
      }

      reachable.add((flag, decision))
    }
  }

  prove every flag: Flag {
    every decision: Decision {
      if is_reachable(layers, flag, decision) { by_flag.has(flag) }
    }
  }

  reachable
}

fn winning_decisions(bids: [Bid]) -> Set<Decision> {
  claim every decision: Decision {
    result.has(decision) == wins_before(bids, decision, last_id + 1)
  }

  var winners = Set<Decision>()
  var sweep = Sweep.new(bids)
  loop {
    decreases last_id - sweep.last_vendor
    invariant every decision: Decision {
      winners.has(decision) == wins_before(bids, decision, sweep.vendor)
    }

    spec earlier = winners
    for at, run in sweep.runs {
      invariant every decision: Decision {
        winners.has(decision)
          == (earlier.has(decision) or any done in 0..at { sweep.runs[done].decision == decision })
      }

      if run.decision is some(decision) { winners.add(decision) }
    }

    proof runs_have_the_winners(sweep.runs, bids, sweep.vendor, sweep.last_vendor)
    if sweep.last_vendor == last_id { return winners }
    sweep.move_to(sweep.last_vendor + 1)
  }
}

// Claims are written in terms of these definitions, which the code never calls.

// Whether a rule of the new stack has this flag, which is new, and decides it for no device.
pub spec fn is_overridden(
  old_layers: [Layer],
  new_layers: [Layer],
  layer: Size,
  rule: Size,
  flag: Flag,
) -> Bool {
  is_in_stack(new_layers, layer, rule)
    and new_layers[layer].rules[rule].flags.get(flag) is some(is_set)
    and not has_setting(
      old_layers,
      new_layers[layer].name,
      new_layers[layer].rules[rule].devices,
      flag,
      is_set,
    )
    and not is_reachable(new_layers, flag, Decision { is_set, layer, rule })
}

pub spec fn has_setting(
  layers: [Layer],
  name: Text,
  devices: DeviceRange,
  flag: Flag,
  is_set: Bool,
) -> Bool {
  any layer in layers {
    layer.name == name and gives(layer.rules, devices, flag, is_set)
  }
}

pub spec fn gives(rules: [Rule], devices: DeviceRange, flag: Flag, is_set: Bool) -> Bool {
  any rule in rules {
    rule.devices == devices and rule.flags.get(flag) == some(is_set)
  }
}

pub spec fn is_reachable(layers: [Layer], flag: Flag, decision: Decision) -> Bool {
  any device: Device { is_decided(layers, device, flag, decision) }
}

// Whether it's a real rule, with exactly the flags for which it's overridden, in order.
pub spec fn is_accurate_overridden(
  old_layers: [Layer],
  new_layers: [Layer],
  overridden: Overridden,
) -> Bool {
  Overridden { layer, rule, flags } = overridden
  is_in_stack(new_layers, layer, rule)
    and flags.size > 0
    and (every at in 1..flags.size { flags[at - 1] < flags[at] })
    and every flag: Flag {
      flags.has(flag) == is_overridden(old_layers, new_layers, layer, rule, flag)
    }
}

// Whether the list has each rule before this one that's overridden for some flag.
pub spec fn has_overridden_up_to(
  old_layers: [Layer],
  new_layers: [Layer],
  found: [Overridden],
  end_layer: Int,
  end_rule: Int,
) -> Bool {
  every layer: Size {
    every rule: Size {
      every flag: Flag {
        if is_before(layer, rule, end_layer, end_rule)
            and is_overridden(old_layers, new_layers, layer, rule, flag) {
          any overridden in found { overridden.layer == layer and overridden.rule == rule }
        }
      }
    }
  }
}

pub spec fn are_in_stack_order(found: [Overridden]) -> Bool {
  every j in 0..found.size {
    every i in 0..j {
      is_before(found[i].layer, found[i].rule, found[j].layer, found[j].rule)
    }
  }
}
