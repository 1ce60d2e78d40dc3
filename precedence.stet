// Works out which rule decides each of a device's flags.

part of quirks

// A flag's value, and the rule that decided it, which is layers[layer].rules[rule].
pub data Decision { is_set: Bool, layer: Size, rule: Size }

// Has a decision for each flag that a matching rule sets or clears, and for no other.
pub data Answer { decisions: Map<Flag, Decision> }

// A flag that no matching rule names isn't set.
pub fn Answer.is_set(self, flag: Str) -> Bool {
  claim result == (@decisions.get(flag) is some(decision) and decision.is_set)

  @decisions.get(flag)?.is_set else false
}

// Decides each of a device's flags. The layers go from lowest to highest, as in
// [defaults, distribution, site].
pub fn resolve(layers: [Layer], device: Device) -> Answer {
  // Each decision is what the rule that it names really says about this device.
  claim every flag, decision in result.decisions { is_traced(layers, device, flag, decision) }

  // No rule is overlooked. If it matches, it either decided each of its flags or was outranked.
  claim every layer in 0..layers.size {
    every rule in 0..layers[layer].rules.size {
      was_weighed(layers, device, result.decisions, layer, rule)
    }
  }

  var decisions = Map<Flag, Decision>()
  for layer in 0..layers.size {
    invariant is_decided_up_to(layers, device, decisions, layer, 0)

    rules = layers[layer].rules
    for rule in 0..rules.size {
      invariant is_decided_up_to(layers, device, decisions, layer, rule)

      if rules[rule].devices.has(device) { apply_rule(edit decisions, rules, layer, rule) }
    }
  }

  Answer { decisions }
}

// Lets a matching rule take over each of its flags. Rules have to be applied in order, lowest layer
// first, so that only a narrower rule in the same layer can hold on to a flag.
fn apply_rule(edit decisions: Map<Flag, Decision>, rules: [Rule], layer: Size, rule: Size) {
  proved require rule < rules.size
  proved require every _, held in decisions { held.layer != layer or held.rule < rules.size }

  claim every flag: Flag {
    before = (old decisions).get(flag)
    if rules[rule].flags.get(flag) is some(is_set) and not holds_on(before, rules, layer, rule) {
      decisions.get(flag) == Decision { is_set, layer, rule }
    } else {
      decisions.get(flag) == before
    }
  }

  for flag, is_set in rules[rule].flags {
    invariant every _, held in decisions { held.layer != layer or held.rule < rules.size }

    if not holds_on(decisions.get(flag), rules, layer, rule) {
      decisions[flag] = Decision { is_set, layer, rule }
    }
  }
}

// Whether the decision so far stands against a later rule. The rules are that later rule's layer's.
fn holds_on(so_far: Decision?, rules: [Rule], layer: Size, rule: Size) -> Bool {
  proved require rule < rules.size
  proved require if so_far is some(held) and held.layer == layer { held.rule < rules.size }

  so_far is some(held)
    and held.layer == layer
    and rules[held.rule].devices.device_count() < rules[rule].devices.device_count()
}

// Claims are written in terms of these definitions, which the code never calls.

// Whether a decision names a rule that matches the device, and gives the flag that rule's value.
pub spec fn is_traced(layers: [Layer], device: Device, flag: Flag, decision: Decision) -> Bool {
  is_in_stack(layers, decision.layer, decision.rule)
    and covers(layers[decision.layer].rules[decision.rule].devices, device)
    and layers[decision.layer].rules[decision.rule].flags.get(flag) == some(decision.is_set)
}

// If this rule matches the device, each flag that it names was decided by it or by one that
// outranks it.
pub spec fn was_weighed(
  layers: [Layer],
  device: Device,
  decisions: Map<Flag, Decision>,
  layer: Int,
  rule: Int,
) -> Bool {
  not covers(layers[layer].rules[rule].devices, device)
    or every flag, _ in layers[layer].rules[rule].flags {
      decisions.get(flag) is some(decision) and prevails(layers, decision, layer, rule)
    }
}

// Whether the deciding rule is this rule or outranks it. The higher layer wins, then the narrower
// range, and then the later rule.
pub spec fn prevails(layers: [Layer], decision: Decision, layer: Int, rule: Int) -> Bool {
  if decision.layer != layer { return decision.layer > layer }
  deciding = breadth(layers[layer].rules[decision.rule].devices)
  other = breadth(layers[layer].rules[rule].devices)
  if deciding != other { deciding < other } else { decision.rule >= rule }
}

// Whether this is what precedence makes of one flag for a device. It's none if no matching rule
// names the flag.
pub spec fn is_decided(layers: [Layer], device: Device, flag: Flag, decision: Decision?) -> Bool {
  (if decision is some(it) { is_traced(layers, device, flag, it) })
    and every layer in 0..layers.size {
      every rule in 0..layers[layer].rules.size {
        if covers(layers[layer].rules[rule].devices, device)
            and layers[layer].rules[rule].flags.has(flag) {
          decision is some(it) and prevails(layers, it, layer, rule)
        }
      }
    }
}

// Whether the decisions are right for the rules that come before this one.
spec fn is_decided_up_to(
  layers: [Layer],
  device: Device,
  decisions: Map<Flag, Decision>,
  layer: Int,
  rule: Int,
) -> Bool {
  (every flag, held in decisions {
    is_traced(layers, device, flag, held) and is_before(held.layer, held.rule, layer, rule)
  })
    and every lower in 0..layers.size {
      every other in 0..layers[lower].rules.size {
        if is_before(lower, other, layer, rule) {
          was_weighed(layers, device, decisions, lower, other)
        }
      }
    }
}
