// Laws that tie a comparison to the answers for single devices.

part of proved

// A comparison never disagrees with asking about a device.
pub proof fn a_comparison_agrees_with_the_answers(
  old_layers: [Layer],
  new_layers: [Layer],
  device: Device,
  flag: Flag,
) {
  claim if compare(old_layers, new_layers) returns comparison
      and resolve(old_layers, device) returns before
      and resolve(new_layers, device) returns after {
    changes = comparison.changes
    (before.is_set(flag) != after.is_set(flag)) == changes.any(it => is_about(it, device, flag))
      and every at, change in changes {
        if is_about(change, device, flag) {
          change.turns_on == after.is_set(flag)
            and change.before == before.decisions.get(flag)
            and change.after == after.decisions.get(flag)
            and every other in 0..at { not is_about(changes[other], device, flag) }
        }
      }
  }

  // The claims of `compare` cite what precedence allows, and that's just what each answer has.
  only_the_answer_is_decided(old_layers, device, flag)
  only_the_answer_is_decided(new_layers, device, flag)  // The same goes for the new stack.
}

spec fn is_about(change: Change, device: Device, flag: Flag) -> Bool {
  change.flag == flag and covers(change.devices, device)
}

proof fn only_the_answer_is_decided(layers: [Layer], device: Device, flag: Flag) {
  claim if resolve(layers, device) returns answer {
    is_decided(layers, device, flag, answer.decisions.get(flag)) and every decision: Decision? {
      if is_decided(layers, device, flag, decision) { decision == answer.decisions.get(flag) }
    }
  }
}

// A rule is reported as overridden for a new flag exactly when no answer traces that flag to it.
pub proof fn an_overridden_fix_is_always_reported(
  old_layers: [Layer],
  new_layers: [Layer],
  layer: Size,
  rule: Size,
  flag: Flag,
) {
  require layer < new_layers.size and rule < new_layers[layer].rules.size

  fix = new_layers[layer].rules[rule]

  require fix.flags.has(flag)
  require every old_layer in old_layers {
    old_layer.name != new_layers[layer].name or every old_rule in old_layer.rules {
      old_rule.devices != fix.devices or old_rule.flags.get(flag) != fix.flags.get(flag)
    }
  }

  require every device: Device { resolve(new_layers, device) returns _ }

  claim if compare(old_layers, new_layers) returns comparison {
    comparison.overridden.any(it => it.layer == layer and it.rule == rule and it.flags.has(flag))
      == every device: Device {
        not (resolve(new_layers, device).decisions.get(flag) is some(it)
          and it.layer == layer
          and it.rule == rule)
      }
  }

  decision = Decision { is_set: fix.flags[flag], layer, rule }
  prove every device: Device {
    is_decided(new_layers, device, flag, decision)
      == (resolve(new_layers, device).decisions.get(flag) is some(it)
        and it.layer == layer
        and it.rule == rule)
  } by {
    only_the_answer_is_decided(new_layers, device, flag)
  }
}

// Comparing a stack with itself raises no false alarm.
pub proof fn no_edit_means_no_changes(layers: [Layer]) {
  claim if compare(layers, layers) returns comparison {
    comparison.changes.is_empty()
      and comparison.totals.is_empty()
      and comparison.overridden.is_empty()
  }

  if compare(layers, layers) returns comparison {
    if comparison.changes.first() is some(change) {
      corner = Device {
        vendor: change.devices.vendors.first,
        product: change.devices.products.first,
      }

      prove is_decided(layers, corner, change.flag, change.before)
        and is_decided(layers, corner, change.flag, change.after)
    }

    if comparison.overridden.first() is some(overridden) {
      prove overridden.flags.has(overridden.flags[0])
    }
  }
}
