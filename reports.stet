// Puts answers and conflicts into words for a maintainer.

part of quirks

// Returns a line for each of a device's flags, in order of name, such as
// "uas is cleared by site line 3 (0bda:0158)".
pub fn explain(layers: [Layer], device: Device) -> List<Text> {
  spec decided = resolve(layers, device).decisions

  claim result.size == decided.size
  claim every at, flag in decided.keys().sorted() {
    result[at] == decision_line(layers, flag, decided[flag])
  }

  decisions = resolve(layers, device).decisions
  decisions.keys().sorted().map(flag => {
    decision = decisions[flag]
    layer = layers[decision.layer]
    verb = if decision.is_set { "set" } else { "cleared" }
    "{flag} is {verb} by {layer.name} {citation(layer.rules[decision.rule], decision.rule)}"
  })
}

// Returns a line for each conflict that `lint` finds, such as
// "site: line 1 (0bda:0100-01ff) and line 3 (0bda:0158) disagree on uas for 0bda:0158".
pub fn lint_report(layer: Layer) -> List<Text> {
  claim result.size == lint(layer).size
  claim every at, conflict in lint(layer) { result[at] == conflict_line(layer, conflict) }

  lint(layer).map(conflict => {
    earlier = citation(layer.rules[conflict.earlier], conflict.earlier)
    later = citation(layer.rules[conflict.later], conflict.later)
    flags = conflict.flags.sorted().join(", ")
    "{layer.name}: {earlier} and {later} disagree on {flags} for {conflict.devices}"
  })
}

// Tells a person where to find a rule. One that was built in code is numbered from 1, like a line.
fn citation(rule: Rule, position: Size) -> Text {
  claim result == cited(rule, position)

  place = if rule.line is some(line) { "line {line}" } else { "rule {position + 1}" }
  "{place} ({rule.devices})"
}

// Devices and ranges print as they're written in a layer, so a report never misquotes one.

Device is Shown {
  fn text(self) -> Text {
    claim spells_device(result, self)

    "{id_text(@vendor)}:{id_text(@product)}"
  }
}

DeviceRange is Shown {
  fn text(self) -> Text {
    claim spells_devices(result, self)

    "{@vendors}:{@products}"
  }
}

IdRange is Shown {
  fn text(self) -> Text {
    claim spells_range(result, self)

    if @first == @last { id_text(@first) } else { "{id_text(@first)}-{id_text(@last)}" }
  }
}

fn id_text(id: Id) -> Text {
  claim id_in(result) == some(Int(id))
  claim every digit in result.bytes { digit_of(digit) < 16 }

  id.hex(4)
}

// Claims are written in terms of these definitions, which the code never calls.

pub spec fn decision_line(layers: [Layer], flag: Flag, decision: Decision) -> [u8] {
  layer = layers[decision.layer]
  flag
    + (if decision.is_set { " is set by " } else { " is cleared by " })
    + layer.name
    + " "
    + cited(layer.rules[decision.rule], decision.rule)
}

pub spec fn conflict_line(layer: Layer, conflict: Conflict) -> [u8] {
  layer.name
    + ": "
    + cited(layer.rules[conflict.earlier], conflict.earlier)
    + " and "
    + cited(layer.rules[conflict.later], conflict.later)
    + " disagree on "
    + conflict.flags.sorted().join(", ")
    + " for "
    + conflict.devices.text()
}

pub spec fn cited(rule: Rule, position: Int) -> [u8] {
  place = match rule.line {
    some(line) => "line " + signed_decimal(line)
    none => "rule " + signed_decimal(position + 1)
  }

  place + " (" + rule.devices.text() + ")"
}
