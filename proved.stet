// What a maintainer must never be surprised by. These laws say nothing of how rules are ranked or
// ranges are counted, so that they'd catch a mistake that the code and its claims had in common.

// The line in quirks.stet doesn't reach this file, which that one doesn't import.
must be proved

import ./quirks {
  Change, Decision, Device, DeviceRange, Flag, Layer, Rule, are_flags, breadth, cited, comment_in,
  compare, covers, ends_in, has_each_line, is_as_written, is_blank, is_decided, is_devices,
  is_rare_line_break, is_rule, items_in, lines_in, lint, lint_report, resolve, spell_flags,
  spell_rule, spells_devices, spells_item, words_in,
}

spec fn has_a_say(rule: Rule, device: Device, flag: Flag) -> Bool {
  covers(rule.devices, device) and rule.flags.has(flag)
}

// A flag is never set unless some rule asks for that on this device.
pub proof fn no_flag_appears_unasked(layers: [Layer], device: Device, flag: Flag) {
  claim if resolve(layers, device).is_set(flag) {
    any layer in layers {
      any rule in layer.rules { has_a_say(rule, device, flag) and rule.flags[flag] }
    }
  }
}

// An override is never beaten by a lower layer, however narrow the rule there is.
pub proof fn an_override_is_never_beaten_from_below(
  layers: [Layer],
  layer: Size,
  device: Device,
  flag: Flag,
) {
  require layer < layers.size
  require any rule in layers[layer].rules { has_a_say(rule, device, flag) }

  claim resolve(layers, device).decisions.get(flag) is some(decision) and decision.layer >= layer
}

// Adding a layer on top changes nothing for the devices and flags that it isn't about.
pub proof fn a_new_layer_has_no_side_effects(layers: [Layer], device: Device, flag: Flag) {
  require layers.size > 0
  require every rule in layers[layers.size - 1].rules { not has_a_say(rule, device, flag) }

  claim resolve(layers, device).decisions.get(flag)
    == resolve(layers[..layers.size - 1], device).decisions.get(flag)
}

// In a layer that passes the lint, each rule gets its way, unless a higher layer overrides it.
pub proof fn a_clean_layer_means_what_it_says(
  layers: [Layer],
  layer: Size,
  rule: Size,
  device: Device,
  flag: Flag,
) {
  require layer < layers.size and rule < layers[layer].rules.size
  require has_a_say(layers[layer].rules[rule], device, flag)

  claim if lint(layers[layer]).is_empty() {
    resolve(layers, device).decisions.get(flag) is some(decision)
      and (decision.layer > layer or decision.is_set == layers[layer].rules[rule].flags[flag])
  }
}

// A maintainer who sees an empty report isn't shipping two rules that contradict each other.
pub proof fn an_empty_report_hides_nothing(
  layer: Layer,
  one: Size,
  other: Size,
  device: Device,
  flag: Flag,
) {
  require one < layer.rules.size and has_a_say(layer.rules[one], device, flag)
  require other < layer.rules.size and has_a_say(layer.rules[other], device, flag)

  claim if lint_report(layer).is_empty() {
    layer.rules[one].flags[flag] == layer.rules[other].flags[flag]
  }
}

// A general rule never beats an exception that's strictly inside it, whichever is written first.
pub proof fn an_exception_is_never_buried(
  layers: [Layer],
  layer: Size,
  general: Size,
  exception: Size,
  device: Device,
  flag: Flag,
) {
  require layer < layers.size
  require general < layers[layer].rules.size and exception < layers[layer].rules.size
  require has_a_say(layers[layer].rules[exception], device, flag)

  inner = layers[layer].rules[exception].devices
  outer = layers[layer].rules[general].devices

  require is_strictly_inside(inner, outer)

  claim resolve(layers, device).decisions.get(flag) is some(decision)
    and not (decision.layer == layer and decision.rule == general)

  inside_is_narrower(inner, outer)
}

// A comparison never disagrees with asking about a device.
pub proof fn a_comparison_agrees_with_the_answers(
  old_layers: [Layer],
  new_layers: [Layer],
  device: Device,
  flag: Flag,
) {
  claim if compare(old_layers, new_layers) returns comparison
      and resolve(old_layers, device) returns before
      and resolve(new_layers, device) returns after {
    changes = comparison.changes
    (before.is_set(flag) != after.is_set(flag)) == changes.any(it => is_about(it, device, flag))
      and every at, change in changes {
        if is_about(change, device, flag) {
          change.turns_on == after.is_set(flag)
            and change.before == before.decisions.get(flag)
            and change.after == after.decisions.get(flag)
            and every other in 0..at { not is_about(changes[other], device, flag) }
        }
      }
  }

  // The claims of `compare` cite what precedence allows, and that's just what each answer has.
  only_the_answer_is_decided(old_layers, device, flag)
  only_the_answer_is_decided(new_layers, device, flag)  // The same goes for the new stack.
}

// A rule is reported as overridden for a new flag exactly when no answer traces that flag to it.
pub proof fn an_overridden_fix_is_always_reported(
  old_layers: [Layer],
  new_layers: [Layer],
  layer: Size,
  rule: Size,
  flag: Flag,
) {
  require layer < new_layers.size and rule < new_layers[layer].rules.size

  fix = new_layers[layer].rules[rule]

  require fix.flags.has(flag)
  require every old_layer in old_layers {
    old_layer.name != new_layers[layer].name or every old_rule in old_layer.rules {
      old_rule.devices != fix.devices or old_rule.flags.get(flag) != fix.flags.get(flag)
    }
  }

  require every device: Device { resolve(new_layers, device) returns _ }

  claim if compare(old_layers, new_layers) returns comparison {
    comparison.overridden.any(it => it.layer == layer and it.rule == rule and it.flags.has(flag))
      == every device: Device {
        not (resolve(new_layers, device).decisions.get(flag) is some(it)
          and it.layer == layer
          and it.rule == rule)
      }
  }

  decision = Decision { is_set: fix.flags[flag], layer, rule }
  prove every device: Device {
    is_decided(new_layers, device, flag, decision)
      == (resolve(new_layers, device).decisions.get(flag) is some(it)
        and it.layer == layer
        and it.rule == rule)
  } by {
    only_the_answer_is_decided(new_layers, device, flag)
  }
}

// Comparing a stack with itself raises no false alarm.
pub proof fn no_edit_means_no_changes(layers: [Layer]) {
  claim if compare(layers, layers) returns comparison {
    comparison.changes.is_empty()
      and comparison.totals.is_empty()
      and comparison.overridden.is_empty()
  }

  if compare(layers, layers) returns comparison {
    if comparison.changes.first() is some(change) {
      corner = Device {
        vendor: change.devices.vendors.first,
        product: change.devices.products.first,
      }

      prove is_decided(layers, corner, change.flag, change.before)
        and is_decided(layers, corner, change.flag, change.after)
    }

    if comparison.overridden.first() is some(overridden) {
      prove overridden.flags.has(overridden.flags[0])
    }
  }
}

// A device is never affected unless its product is in an item on the line that's cited for it.
pub proof fn a_list_spares_other_products(name: Str, text: Str, device: Device, flag: Flag) {
  claim if Layer.parse(name, text) returns layer
      and resolve([layer], device).decisions.get(flag) is some(decision) {
    layer.rules[decision.rule].line is some(line)
      and words_in(lines_in(text)[line - 1])[0].cut(':').1 is some(list)
      and any item in list.parts(',') {
        ends_in(item) is some((first, last)) and first <= device.product <= last
      }
  }
}

// What a report says of one rule can't be taken for another from the same text, wherever a program
// has moved them to.
pub proof fn no_two_rules_are_cited_alike(name: Str, text: Str, here: Size, there: Size) {
  claim if Layer.parse(name, text) returns layer {
    every one in 0..layer.rules.size {
      every other in 0..one {
        cited(layer.rules[one], here) != cited(layer.rules[other], there)
      }
    }
  }

  if Layer.parse(name, text) returns layer {
    prove every one in 0..layer.rules.size {
      every other in 0..one {
        cited(layer.rules[one], here) != cited(layer.rules[other], there)
      }
    } by {
      loaded_rules_differ(lines_in(text), layer.rules, one, other)
      a_citation_reads_back(layer.rules[one], here, layer.rules[other], there)
    }
  }
}

// A well-formed layer with no lists loads, as one rule for each line that isn't blank or a comment.
pub proof fn a_line_without_a_list_gives_one_rule(name: Str, text: Str) {
  lines = lines_in(text)

  require every line in lines { is_readable_without_list(line) }

  claim not (Layer.parse(name, text) fails _)
  claim if Layer.parse(name, text) returns layer {
    every at, line in lines {
      rules = layer.rules.filter(rule => rule.line == some(at + 1))
      words = words_in(line)
      if is_blank(line) {
        rules.size == 0
      } else {
        rules.size == 1
          and spells_devices(words[0], rules[0].devices)
          and spell_flags(words[1..], rules[0].flags)
      }
    }
  }

  prove every line in lines {
    words = words_in(line)
    if not is_blank(line) { is_rule(words) and items_in(words[0]).size == 1 }
  } by {
    if not is_blank(line) { a_rule_without_a_list_has_one_item(words_in(line)) }
  }
}

// A range of devices that a report prints would load as just that range.
pub proof fn a_printed_range_is_one_item(word: [u8], devices: DeviceRange) {
  require spells_devices(word, devices)

  claim items_in(word).size == 1 and spells_item(word, 0, devices)

  if word.find(':') is some(colon) { a_range_has_no_comma(word[colon + 1..]) }
}

// Whether the rules have the same line, item number and devices, which are all that's cited.
spec fn share_a_place(a: Rule, b: Rule) -> Bool {
  a.line == b.line and a.item == b.item and a.devices == b.devices
}

// Two rules from one line have different products, or else each has its own item's number.
proof fn loaded_rules_differ(lines: [[u8]], rules: [Rule], one: Int, other: Int) {
  require 0 <= other < one < rules.size
  require has_each_line(lines, rules, lines.size) and is_as_written(lines, rules[one])

  claim not share_a_place(rules[one], rules[other])

  if rules[one].line is some(line) and rules[other].line == some(line) {
    on_line = rules.filter(rule => rule.line == some(line))
    first = rules[..other].filter(rule => rule.line == some(line)).size
    second = rules[..one].filter(rule => rule.line == some(line)).size
    prove first < second < on_line.size
    prove identical(on_line[first], rules[other]) and identical(on_line[second], rules[one])
    words = words_in(lines[line - 1])
    prove spell_rule(words, first, rules[other]) and spell_rule(words, second, rules[one])
  }
}

// A citation can only be read one way, so equal citations are of the same place.
proof fn a_citation_reads_back(a: Rule, here: Int, b: Rule, there: Int) {
  require a.line is not none and b.line is not none

  claim if cited(a, here) == cited(b, there) { share_a_place(a, b) }

  if a.line is some(m) and b.line is some(n) and cited(a, here) == cited(b, there) {
    a_end = "(" + a.devices.text() + ")"
    b_end = "(" + b.devices.text() + ")"
    a_rest = if a.item is some(item) { "item " + signed_decimal(item) + " " + a_end } else { a_end }
    b_rest = if b.item is some(item) { "item " + signed_decimal(item) + " " + b_end } else { b_end }
    prove cited(a, here) == "line " + signed_decimal(m) + " " + a_rest
    prove cited(b, there) == "line " + signed_decimal(n) + " " + b_rest
    a_space_ends_a_number("line ", m, a_rest, n, b_rest)
    if a.item is some(i) and b.item is some(j) {
      a_space_ends_a_number("item ", i, a_end, j, b_end)
    }
  }
}

proof fn a_space_ends_a_number(label: [u8], m: Int, m_rest: [u8], n: Int, n_rest: [u8]) {
  require label + signed_decimal(m) + " " + m_rest == label + signed_decimal(n) + " " + n_rest

  claim m == n and m_rest == n_rest
}

proof fn a_rule_without_a_list_has_one_item(words: [[u8]]) {
  require is_rule_without_list(words)

  claim is_rule(words)
  claim words[0].find(':') is some(colon) and items_in(words[0]) == [words[0][colon + 1..]]

  // Neither the products nor a flag has a comma, so closing them up can't make a list either.
  if words[0].find(':') is some(colon) { a_range_has_no_comma(words[0][colon + 1..]) }
}

proof fn a_range_has_no_comma(word: [u8]) {
  require ends_in(word) is not none

  claim not word.has(',')
}

// A line with one product or range after its colon. These definitions look like grammar.stet's, but
// are kept apart from them, so that a slip in how lists are defined can't change both.
spec fn is_readable_without_list(line: [u8]) -> Bool {
  (is_blank(line) or is_rule_without_list(words_in(line)))
    and every code in comment_in(line) { not is_rare_line_break(code) }
}

spec fn is_rule_without_list(words: [[u8]]) -> Bool {
  words.size >= 2
    and is_devices_without_list(words[0])
    and are_flags(words[1..])
    and not is_devices_without_list(words[0] + words[1])
}

spec fn is_devices_without_list(word: [u8]) -> Bool {
  word.find(':') is some(colon)
    and ends_in(word[..colon]) is not none
    and ends_in(word[colon + 1..]) is not none
}

spec fn is_about(change: Change, device: Device, flag: Flag) -> Bool {
  change.flag == flag and covers(change.devices, device)
}

proof fn only_the_answer_is_decided(layers: [Layer], device: Device, flag: Flag) {
  claim if resolve(layers, device) returns answer {
    is_decided(layers, device, flag, answer.decisions.get(flag)) and every decision: Decision? {
      if is_decided(layers, device, flag, decision) { decision == answer.decisions.get(flag) }
    }
  }
}

spec fn is_strictly_inside(inner: DeviceRange, outer: DeviceRange) -> Bool {
  inner != outer and every device: Device {
    if covers(inner, device) { covers(outer, device) }
  }
}

proof fn inside_is_narrower(inner: DeviceRange, outer: DeviceRange) {
  require is_strictly_inside(inner, outer)

  claim breadth(inner) < breadth(outer)

  prove covers(outer, Device { vendor: inner.vendors.first, product: inner.products.first })
  prove covers(outer, Device { vendor: inner.vendors.last, product: inner.products.last })
}
