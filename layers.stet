// Rules, and the layers that hold them.

part of quirks

// A flag's name. Two names are the same flag only if they're spelled exactly alike.
pub type Flag = Text

pub data Rule {
  devices: DeviceRange,

  // True sets a flag, and false clears it. The rule has no say on a flag that isn't here.
  flags: Map<Flag, Bool>,

  // Where the rule is in its layer's text, counting from 1. It's none for a rule built in code.
  line: Int? = none,

  // Which of its line's items gave the rule, counting from 1. It's none unless another of them has
  // the same products.
  item: Int? = none,
}

// The order of the rules matters, since the later one wins a tie.
pub data Layer { name: Text, rules: List<Rule> }
