// Rules, and the layers that hold them.

part of quirks

// A flag's name. Two names are the same flag only if they're spelled exactly alike.
pub type Flag = Text

pub data Rule {
  devices: DeviceRange,

  // True sets a flag, and false clears it. The rule has no say on a flag that isn't here.
  flags: Map<Flag, Bool>,

  // Where the rule is in its layer's text, counting from 1. It's none for a rule built in code.
  line: Int? = none,

  // Which of its line's items gave the rule, counting from 1. It's none unless another of them has
  // the same products.
  item: Int? = none,
}

// The order of the rules matters, since the later one wins a tie.
pub data Layer { name: Text, rules: List<Rule> }

// Claims are written in terms of these definitions, which the code never calls.

// Whether the stack has a rule at layers[layer].rules[rule].
pub spec fn is_in_stack(layers: [Layer], layer: Size, rule: Size) -> Bool {
  layer < layers.size and rule < layers[layer].rules.size
}

// Whether one position comes before another, going through a stack from its lowest layer.
pub spec fn is_before(layer: Int, rule: Int, other_layer: Int, other_rule: Int) -> Bool {
  layer < other_layer or (layer == other_layer and rule < other_rule)
}
