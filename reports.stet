// Puts answers, conflicts and comparisons into words for a maintainer.

part of quirks

// Returns a line for each of a device's flags, in order of name, such as
// "uas is cleared by site line 3 (0bda:0158)".
pub fn explain(layers: [Layer], device: Device) -> List<Text> {
  spec decided = resolve(layers, device).decisions

  claim result.size == decided.size
  claim every at, flag in decided.keys().sorted() {
    result[at] == decision_line(layers, flag, decided[flag])
  }

  decisions = resolve(layers, device).decisions
  decisions.keys().sorted().map(flag => "{flag} is {ruling_text(layers, decisions[flag])}")
}

// Returns a line for each conflict that `lint` finds, such as
// "site: line 1 (0bda:0100-01ff) and line 3 (0bda:0158) disagree on uas for 0bda:0158".
pub fn lint_report(layer: Layer) -> List<Text> {
  claim result.size == lint(layer).size
  claim every at, conflict in lint(layer) { result[at] == conflict_line(layer, conflict) }

  lint(layer).map(conflict => {
    earlier = citation(layer.rules[conflict.earlier], conflict.earlier)
    later = citation(layer.rules[conflict.later], conflict.later)
    flags = conflict.flags.sorted().join(", ")
    "{layer.name}: {earlier} and {later} disagree on {flags} for {conflict.devices}"
  })
}

// Returns a line for each change that `compare` finds, with each flag's total after its changes,
// and then a line for each overridden rule.
pub fn compare_report(old_layers: [Layer], new_layers: [Layer]) -> List<Text> {
  claim result == comparison_lines(old_layers, new_layers, compare(old_layers, new_layers))

  comparison = compare(old_layers, new_layers)
  prove every change in comparison.changes { cites_real_rules(old_layers, new_layers, change) } by {
    corner = Device { vendor: change.devices.vendors.first, product: change.devices.products.first }
    prove covers(change.devices, corner)
  }

  by_flag = comparison.changes.group_by(change => change.flag)
  var lines = List<Text>()
  for at, total in comparison.totals {
    invariant lines == comparison.totals[..at].flat_map(
      done => flag_lines(old_layers, new_layers, comparison.changes, done)
    )

    prove by_flag.has(total.flag)
      and by_flag[total.flag] == comparison.changes.filter(change => change.flag == total.flag)
    lines.append(by_flag[total.flag].map(change => change_text(old_layers, new_layers, change)))
    lines.push("{total.flag} in all: {total.on} on, {total.off} off")
  }

  lines + comparison.overridden.map(overridden => overridden_text(new_layers, overridden))
}

// Such as "uas turns on for 0bda:0158: had no rule, now set by site line 3 (0bda:0100-01ff)".
fn change_text(old_layers: [Layer], new_layers: [Layer], change: Change) -> Text {
  proved require cites_real_rules(old_layers, new_layers, change)

  claim result == change_line(old_layers, new_layers, change)

  turn = if change.turns_on { "on" } else { "off" }
  was = if change.before is some(it) { "was {ruling_text(old_layers, it)}" } else { "had no rule" }
  now = if change.after is some(it) { ruling_text(new_layers, it) } else { "has no rule" }
  "{change.flag} turns {turn} for {change.devices}: {was}, now {now}"
}

// Such as "site line 3 (0bda:0158) never decides slow, uas".
fn overridden_text(layers: [Layer], overridden: Overridden) -> Text {
  proved require is_in_stack(layers, overridden.layer, overridden.rule)

  claim result == overridden_line(layers, overridden)

  layer = layers[overridden.layer]
  rule = citation(layer.rules[overridden.rule], overridden.rule)
  "{layer.name} {rule} never decides {overridden.flags.join(", ")}"
}

// Such as "cleared by site line 3 (0bda:0158)".
fn ruling_text(layers: [Layer], decision: Decision) -> Text {
  proved require is_in_stack(layers, decision.layer, decision.rule)

  layer = layers[decision.layer]
  verb = if decision.is_set { "set" } else { "cleared" }
  "{verb} by {layer.name} {citation(layer.rules[decision.rule], decision.rule)}"
}

// Tells a person where to find a rule. One that was built in code is numbered from 1, like a line.
fn citation(rule: Rule, position: Size) -> Text {
  claim result == cited(rule, position)

  place = match (rule.line, rule.item) {
    (some(line), some(item)) => "line {line} item {item}"
    (some(line), none) => "line {line}"
    (none, _) => "rule {position + 1}"
  }

  "{place} ({rule.devices})"
}

// Devices and ranges print as they're written in a layer, so a report never misquotes one.

Device is Shown {
  fn text(self) -> Text {
    claim spells_device(result, self)

    "{id_text(@vendor)}:{id_text(@product)}"
  }
}

DeviceRange is Shown {
  fn text(self) -> Text {
    claim spells_devices(result, self)

    "{@vendors}:{@products}"
  }
}

IdRange is Shown {
  fn text(self) -> Text {
    claim spells_range(result, self)

    if @first == @last { id_text(@first) } else { "{id_text(@first)}-{id_text(@last)}" }
  }
}

fn id_text(id: Id) -> Text {
  claim id_in(result) == some(Int(id))
  claim every digit in result.bytes { digit_of(digit) < 16 }

  id.hex(4)
}

// Claims are written in terms of these definitions, which the code never calls.

pub spec fn decision_line(layers: [Layer], flag: Flag, decision: Decision) -> [u8] {
  flag + " is " + ruling(layers, decision)
}

pub spec fn conflict_line(layer: Layer, conflict: Conflict) -> [u8] {
  layer.name
    + ": "
    + cited(layer.rules[conflict.earlier], conflict.earlier)
    + " and "
    + cited(layer.rules[conflict.later], conflict.later)
    + " disagree on "
    + conflict.flags.sorted().join(", ")
    + " for "
    + conflict.devices.text()
}

pub spec fn comparison_lines(
  old_layers: [Layer],
  new_layers: [Layer],
  comparison: Comparison,
) -> [[u8]] {
  comparison.totals.flat_map(total => flag_lines(old_layers, new_layers, comparison.changes, total))
    + comparison.overridden.map(overridden => overridden_line(new_layers, overridden))
}

pub spec fn flag_lines(
  old_layers: [Layer],
  new_layers: [Layer],
  changes: [Change],
  total: Total,
) -> [[u8]] {
  changes
      .filter(change => change.flag == total.flag)
      .map(change => change_line(old_layers, new_layers, change))
    + [
      total.flag
        + " in all: "
        + signed_decimal(total.on)
        + " on, "
        + signed_decimal(total.off)
        + " off",
    ]
}

pub spec fn change_line(old_layers: [Layer], new_layers: [Layer], change: Change) -> [u8] {
  change.flag
    + (if change.turns_on { " turns on for " } else { " turns off for " })
    + change.devices.text()
    + (if change.before is some(it) { ": was " + ruling(old_layers, it) } else { ": had no rule" })
    + (if change.after is some(it) {
      ", now " + ruling(new_layers, it)
    } else {
      ", now has no rule"
    })
}

pub spec fn overridden_line(layers: [Layer], overridden: Overridden) -> [u8] {
  cited_in(layers, overridden.layer, overridden.rule)
    + " never decides "
    + overridden.flags.join(", ")
}

pub spec fn ruling(layers: [Layer], decision: Decision) -> [u8] {
  (if decision.is_set { "set by " } else { "cleared by " })
    + cited_in(layers, decision.layer, decision.rule)
}

// A spec needs a value for every input, but no comparison cites a rule that isn't there.
pub spec fn cited_in(layers: [Layer], layer: Size, rule: Size) -> [u8] {
  if not is_in_stack(layers, layer, rule) { return [] }
  layers[layer].name + " " + cited(layers[layer].rules[rule], rule)
}

spec fn cites_real_rules(old_layers: [Layer], new_layers: [Layer], change: Change) -> Bool {
  (if change.before is some(it) { is_in_stack(old_layers, it.layer, it.rule) })
    and if change.after is some(it) { is_in_stack(new_layers, it.layer, it.rule) }
}

pub spec fn cited(rule: Rule, position: Int) -> [u8] {
  place = match rule.line {
    some(line) => "line "
      + signed_decimal(line)
      + if rule.item is some(item) { " item " + signed_decimal(item) } else { "" }
    none => "rule " + signed_decimal(position + 1)
  }

  place + " (" + rule.devices.text() + ")"
}
