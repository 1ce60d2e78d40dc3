// Laws on what a layer's text loads as.

part of proved

// A device is never affected unless its product is in an item on the line that's cited for it.
pub proof fn a_list_spares_other_products(name: Str, text: Str, device: Device, flag: Flag) {
  claim if Layer.parse(name, text) returns layer
      and resolve([layer], device).decisions.get(flag) is some(decision) {
    layer.rules[decision.rule].line is some(line)
      and words_in(lines_in(text)[line - 1])[0].cut(':').1 is some(list)
      and any item in list.parts(',') {
        ends_in(item) is some((first, last)) and first <= device.product <= last
      }
  }
}

// A well-formed layer with no lists loads, as one rule for each line that isn't blank or a comment.
pub proof fn a_line_without_a_list_gives_one_rule(name: Str, text: Str) {
  lines = lines_in(text)

  require every line in lines { is_readable_without_list(line) }

  claim not (Layer.parse(name, text) fails _)
  claim if Layer.parse(name, text) returns layer {
    every at, line in lines {
      rules = layer.rules.filter(rule => rule.line == some(at + 1))
      words = words_in(line)
      if is_blank(line) {
        rules.size == 0
      } else {
        rules.size == 1
          and spells_devices(words[0], rules[0].devices)
          and spell_flags(words[1..], rules[0].flags)
      }
    }
  }

  prove every line in lines {
    words = words_in(line)
    if not is_blank(line) { is_rule(words) and items_in(words[0]).size == 1 }
  } by {
    if not is_blank(line) { a_rule_without_a_list_has_one_item(words_in(line)) }
  }
}

// A line with one product or range after its colon. These definitions look like grammar.stet's, but
// are kept apart from them, so that a slip in how lists are defined can't change both.
spec fn is_readable_without_list(line: [u8]) -> Bool {
  (is_blank(line) or is_rule_without_list(words_in(line)))
    and every code in comment_in(line) { not is_rare_line_break(code) }
}

spec fn is_rule_without_list(words: [[u8]]) -> Bool {
  words.size >= 2
    and is_devices_without_list(words[0])
    and are_flags(words[1..])
    and not is_devices_without_list(words[0] + words[1])
}

spec fn is_devices_without_list(word: [u8]) -> Bool {
  word.find(':') is some(colon)
    and ends_in(word[..colon]) is not none
    and ends_in(word[colon + 1..]) is not none
}

proof fn a_rule_without_a_list_has_one_item(words: [[u8]]) {
  require is_rule_without_list(words)

  claim is_rule(words)
  claim words[0].find(':') is some(colon) and items_in(words[0]) == [words[0][colon + 1..]]

  // Neither the products nor a flag has a comma, so closing them up can't make a list either.
  if words[0].find(':') is some(colon) { a_range_has_no_comma(words[0][colon + 1..]) }
}

// A range of devices that a report prints would load as just that range.
pub proof fn a_printed_range_is_one_item(word: [u8], devices: DeviceRange) {
  require spells_devices(word, devices)

  claim items_in(word).size == 1 and spells_item(word, 0, devices)

  if word.find(':') is some(colon) { a_range_has_no_comma(word[colon + 1..]) }
}

proof fn a_range_has_no_comma(word: [u8]) {
  require ends_in(word) is not none

  claim not word.has(',')
}
