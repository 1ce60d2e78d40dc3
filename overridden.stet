// Finds the rules with a new flag that other rules wholly override.

part of quirks

// A rule of the new stack, which is layers[layer].rules[rule].
pub data Overridden {
  layer: Size,
  rule: Size,

  // Its new flags that it decides for no device, in byte order. There's at least one.
  flags: List<Flag>,
}

// All that counts in telling whether the old stack already had a rule's flag.
data Setting { layer_name: Text, devices: DeviceRange, flag: Flag, is_set: Bool }

// Lists the rules lowest layer first, and then in their layer's order.
fn overridden_rules(old_layers: [Layer], new_layers: [Layer]) -> List<Overridden> {
  old_settings = settings_in(old_layers)
  reachable = reachable_decisions(new_layers)

  var found = List<Overridden>()
  for layer in 0..new_layers.size {
    for position, rule in new_layers[layer].rules {
      var flags = List<Flag>()
      for flag, is_set in rule.flags {
        if reachable.has((flag, Decision { is_set, layer, rule: position })) { continue }
        setting = Setting {
          layer_name: new_layers[layer].name,
          devices: rule.devices,
          flag,
          is_set,
        }

        if not old_settings.has(setting) { flags.push(flag) }
      }

      if not flags.is_empty() {
        found.push(Overridden { layer, rule: position, flags: flags.sorted() })
      }
    }
  }

  found
}

fn settings_in(layers: [Layer]) -> Set<Setting> {
  var settings = Set<Setting>()
  for layer in layers {
    for rule in layer.rules {
      for flag, is_set in rule.flags {
        settings.add(Setting { layer_name: layer.name, devices: rule.devices, flag, is_set })
      }
    }
  }

  settings
}

// Returns each decision that's in some device's answer, with its flag.
fn reachable_decisions(layers: [Layer]) -> Set<(Flag, Decision)> {
  var reachable = Set<(Flag, Decision)>()
  for flag, bids in bids_by_flag(layers) {
    for decision in winning_decisions(bids) { reachable.add((flag, decision)) }
  }

  reachable
}

fn winning_decisions(bids: [Bid]) -> Set<Decision> {
  var winners = Set<Decision>()
  var sweep = Sweep.new(bids)
  loop {
    for run in sweep.runs {
      if run.decision is some(decision) { winners.add(decision) }
    }

    if sweep.last_vendor == last_id { return winners }
    sweep.move_to(sweep.last_vendor + 1)
  }
}
