// The law that a report's citation leads to just one rule.

part of proved

// What a report says of one rule can't be taken for another from the same text, wherever a program
// has moved them to.
pub proof fn no_two_rules_are_cited_alike(name: Str, text: Str, here: Size, there: Size) {
  claim if Layer.parse(name, text) returns layer {
    every one in 0..layer.rules.size {
      every other in 0..one {
        cited(layer.rules[one], here) != cited(layer.rules[other], there)
      }
    }
  }

  if Layer.parse(name, text) returns layer {
    prove every one in 0..layer.rules.size {
      every other in 0..one {
        cited(layer.rules[one], here) != cited(layer.rules[other], there)
      }
    } by {
      loaded_rules_differ(lines_in(text), layer.rules, one, other)
      a_citation_reads_back(layer.rules[one], here, layer.rules[other], there)
    }
  }
}

// Whether the rules have the same line, item number and devices, which are all that's cited.
spec fn share_a_place(a: Rule, b: Rule) -> Bool {
  a.line == b.line and a.item == b.item and a.devices == b.devices
}

// Two rules from one line have different products, or else each has its own item's number.
proof fn loaded_rules_differ(lines: [[u8]], rules: [Rule], one: Int, other: Int) {
  require 0 <= other < one < rules.size
  require has_each_line(lines, rules, lines.size) and is_as_written(lines, rules[one])

  claim not share_a_place(rules[one], rules[other])

  if rules[one].line is some(line) and rules[other].line == some(line) {
    on_line = rules.filter(rule => rule.line == some(line))
    first = rules[..other].filter(rule => rule.line == some(line)).size
    second = rules[..one].filter(rule => rule.line == some(line)).size
    prove first < second < on_line.size
    prove identical(on_line[first], rules[other]) and identical(on_line[second], rules[one])
    words = words_in(lines[line - 1])
    prove spell_rule(words, first, rules[other]) and spell_rule(words, second, rules[one])
  }
}

// A citation can only be read one way, so equal citations are of the same place.
proof fn a_citation_reads_back(a: Rule, here: Int, b: Rule, there: Int) {
  require a.line is not none and b.line is not none

  claim if cited(a, here) == cited(b, there) { share_a_place(a, b) }

  if a.line is some(m) and b.line is some(n) and cited(a, here) == cited(b, there) {
    a_end = "(" + a.devices.text() + ")"
    b_end = "(" + b.devices.text() + ")"
    a_rest = if a.item is some(item) { "item " + signed_decimal(item) + " " + a_end } else { a_end }
    b_rest = if b.item is some(item) { "item " + signed_decimal(item) + " " + b_end } else { b_end }
    prove cited(a, here) == "line " + signed_decimal(m) + " " + a_rest
    prove cited(b, there) == "line " + signed_decimal(n) + " " + b_rest
    a_space_ends_a_number("line ", m, a_rest, n, b_rest)
    if a.item is some(i) and b.item is some(j) {
      a_space_ends_a_number("item ", i, a_end, j, b_end)
    }
  }
}

proof fn a_space_ends_a_number(label: [u8], m: Int, m_rest: [u8], n: Int, n_rest: [u8]) {
  require label + signed_decimal(m) + " " + m_rest == label + signed_decimal(n) + " " + n_rest

  claim m == n and m_rest == n_rest
}
