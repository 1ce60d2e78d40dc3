// What a maintainer must never be surprised by. These laws say nothing of how rules are ranked or
// ranges are counted, so that they'd catch a mistake that the code and its claims had in common.

// The line in quirks.stet doesn't reach this file, which that one doesn't import.
must be proved

part laws/precedence, laws/lint, laws/comparison, laws/loading, laws/citations

import ./quirks {
  Change, Decision, Device, DeviceRange, Flag, Layer, Rule, are_flags, breadth, cited, comment_in,
  compare, covers, ends_in, has_each_line, is_as_written, is_blank, is_decided, is_devices,
  is_rare_line_break, is_rule, items_in, lines_in, lint, lint_report, resolve, spell_flags,
  spell_rule, spells_devices, spells_item, words_in,
}

// The laws on precedence and on the lint both speak of the rules that have a say on a flag.
spec fn has_a_say(rule: Rule, device: Device, flag: Flag) -> Bool {
  covers(rule.devices, device) and rule.flags.has(flag)
}
