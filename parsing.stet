// Reads a layer from text, where a line gives a rule for each item in its list of products:
//
//     0bda:0100-01ff            +fix_capacity -uas  # A comment.
//     0bda:0129,0139,0150-015f  +no_lpm

part of quirks

const byte_order_mark = "\u{feff}"

// A lone CR ends a line too, or a comment could swallow the rules that follow it.
const line_endings = ascii_set("\r\n")

// Reads a whole layer, or fails. The name is for messages, so a file's name suits it.
pub fn Layer.parse(name: Str, text: Str) -> Layer fails ParseError {
  spec lines = lines_in(text)

  // A bad line is never skipped, and a good layer is never refused.
  claim succeeds == every line in lines { is_readable(line) }
  claim if fails error {
    error.layer == name
      and is_first_unreadable(lines, error.line)
      and is_fault_in_line(lines[error.line - 1], error.problem)
  }

  // No rule is lost, changed or made up, and none is moved or repeated.
  claim if succeeds {
    result.name == name and has_each_line(lines, result.rules, lines.size)
  }

  claim if succeeds {
    every rule in result.rules { is_as_written(lines, rule) }
  }

  claim if succeeds { is_in_line_order(result.rules) }

  var rules = List<Rule>()
  for index, written in lines_of(text) {
    // No bad line has been passed over.
    invariant every at in 0..index { is_readable(lines[at]) }
    invariant has_each_line(lines, rules, index) and is_in_line_order(rules)
    invariant every rule in rules { is_as_written(lines, rule) and (rule.line else 0) <= index }

    line = index + 1
    load_line(edit rules, written, line) catch problem {
      fail ParseError { layer: name, line, problem }
    }
  }

  Layer { name, rules }
}

// Reads a device as lsusb and lspci print it, such as "0bda:0158".
pub fn Device.parse(text: Str) -> Device fails Problem {
  claim succeeds == is_device(text)
  claim if succeeds { spells_device(text, result) }
  claim if fails problem { is_fault_in_device(text, problem) }

  (vendor, some(product)) = text.cut(':') else fail :bad_device(text)
  Device { vendor: parse_id(vendor), product: parse_id(product) }
}

// Returns a layer's lines, without their endings. `Str.lines` won't do, since it takes a lone CR to
// be part of a line.
fn lines_of(text: Str) -> List<Str> {
  claim result == lines_in(text)

  // A tool may have added a byte order mark to a file that already had one.
  var rest = text.trim_prefix(byte_order_mark).trim_prefix(byte_order_mark)
  var lines = List<Str>()
  while rest.bytes.find_in(line_endings) is some(end) {
    decreases rest.size
    invariant lines + split_lines(rest) == lines_in(text)

    lines.push(rest[..end])
    rest = rest[end..].strip_prefix("\r\n") else rest[end + 1..]
  }

  if not rest.is_empty() { lines.push(rest) }
  lines
}

// Adds the rules on one line, of which a blank line or a comment has none.
fn load_line(edit rules: List<Rule>, written: Str, line: Int) fails Problem {
  spec start = old rules.size

  claim succeeds == is_readable(written)
  claim if succeeds {
    rules.size >= start
      and identical(rules[..start], old rules)
      and spell_rules(words_in(written), rules[start..])
      and every rule in rules[start..] { rule.line == line }
  }

  claim if fails problem { is_fault_in_line(written, problem) }

  // Empty lines are common, and shouldn't pay for a search for words.
  if written.is_empty() { return }
  (content, comment) = written.cut('#')
  words = content.words().list()
  if not words.is_empty() {
    (ranges, flags) = parse_words(words)
    add_rules(edit rules, ranges, flags, line)
  }

  if comment is some(remark) { check_comment(remark) }
}

// Adds a rule for each of a line's items.
fn add_rules(
  edit rules: List<Rule>,
  ranges: [DeviceRange],
  take flags: Map<Flag, Bool>,
  line: Int,
) {
  proved require ranges.size > 0

  spec start = old rules.size

  claim rules.size == start + ranges.size and identical(rules[..start], old rules)
  claim every at in 0..ranges.size { is_rule_for(rules[start + at], ranges, at, flags, line) }

  repeated = repeated_products(ranges)

  // The last rule takes the flags themselves, so a line with one item copies nothing.
  last = ranges.size - 1
  for at in 0..last {
    invariant rules.size == start + at and identical(rules[..start], old rules)
    invariant every done in 0..at { is_rule_for(rules[start + done], ranges, done, flags, line) }

    rules.push(rule_for(ranges, at, repeated, flags, line))
  }

  rules.push(rule_for(ranges, last, repeated, flags, line))
}

// Only a repeated item's rule gets a number, since its products tell any other apart.
fn rule_for(
  ranges: [DeviceRange],
  at: Size,
  repeated: Set<IdRange>,
  take flags: Map<Flag, Bool>,
  line: Int,
) -> Rule {
  proved require at < ranges.size

  devices = ranges[at]
  item: Int? = if repeated.has(devices.products) { at + 1 } else { none }
  Rule { devices, flags, line, item }
}

// Returns the products that two or more of a line's items have.
fn repeated_products(ranges: [DeviceRange]) -> Set<IdRange> {
  claim every at, devices in ranges { result.has(devices.products) == has_twin(ranges, at) }

  // Most lines have one item, and shouldn't pay for a set.
  if ranges.size == 1 { return Set() }
  var seen = Set<IdRange>(), repeated = Set<IdRange>()
  for at, devices in ranges {
    invariant every products: IdRange {
      seen.has(products) == (any one in 0..at { ranges[one].products == products })
    }

    invariant every products: IdRange {
      repeated.has(products) == any one in 0..at {
        any other in 0..one {
          ranges[one].products == products and ranges[other].products == products
        }
      }
    }

    if not seen.add(devices.products) { repeated.add(devices.products) }
  }

  repeated
}

// Some editors end a line at each of these characters. A rule that follows one would look live
// there, and be left out here.
fn check_comment(comment: Str) fails Problem {
  spec codes = utf8_chars(comment)

  claim succeeds == every code in codes { not is_rare_line_break(code) }
  claim if fails problem { is_fault_in_comment(codes, problem) }

  for character in comment.chars {
    if character is '\u{b}' | '\u{c}' | '\u{85}' | '\u{2028}' | '\u{2029}' {
      fail :line_break_in_comment(character)
    }
  }
}

// Reads the words before a line's comment, as a range of devices for each item, and their flags.
fn parse_words(words: [Str]) -> (List<DeviceRange>, Map<Flag, Bool>) fails Problem {
  require not words.is_empty()

  claim succeeds == is_rule(words)
  claim if succeeds {
    spells_items(words[0], result.0) and spell_flags(words[1..], result.1)
  }

  claim if fails problem { is_fault_in_rule(words, problem) }

  ranges = parse_devices(words[0])
  if words.size >= 2 and is_split_range(words[0], words[1]) {
    fail :split_range("{words[0]} {words[1]}")
  }

  (ranges, parse_flags(words[1..]))
}

// "0bda:0100 -01ff" would otherwise load as one product, with a flag named 01ff cleared.
fn is_split_range(devices: Str, next: Str) -> Bool {
  claim if is_devices(devices) {
    result == (is_flag(next) and is_devices(devices.bytes + next.bytes))
  }

  // Only a word that could be taken for a flag is a danger. Any other, such as "-01ff,0200", is
  // left to be refused as a bad flag, even if closing it up would make a list.
  if not (next.strip_prefix("-") is some(name) and is_flag_name(name)) { return false }
  _ = parse_devices("{devices}{next}") catch _ { return false }
  true
}

// Returns a range of devices for each item in the list of products.
fn parse_devices(word: Str) -> List<DeviceRange> fails Problem {
  claim succeeds == is_devices(word)
  claim if succeeds { spells_items(word, result) }
  claim if fails problem { is_fault_in_devices(word, problem) }

  (vendor_text, some(list)) = word.cut(':') else fail :bad_devices(word)
  vendors = parse_range(vendor_text)
  var ranges = List<DeviceRange>()
  for item in list.split(',') {
    // With no comma, an empty item is just an empty identifier.
    if item.is_empty() and not list.is_empty() { fail :missing_item(word) }
    ranges.push(DeviceRange { vendors, products: parse_range(item) })
  }

  ranges
}

fn parse_range(word: Str) -> IdRange fails Problem {
  claim succeeds == (ends_in(word) is not none)
  claim if succeeds { spells_range(word, result) }
  claim if fails problem { is_fault_in_range(word, problem) }

  (first, some(last)) = word.cut('-') else return IdRange.only(parse_id(word))
  IdRange.between(parse_id(first), parse_id(last)) else fail :backward_range(word)
}

fn parse_id(word: Str) -> Id fails Problem {
  claim succeeds == (id_in(word) is not none)
  claim if succeeds { id_in(word) == some(Int(result)) }
  claim if fails problem { is_fault_in_id(word, problem) }

  digits = word.strip_prefix("0x") else word.strip_prefix("0X") else word
  number = digits.bytes.parse_digits(16) else fail :bad_id(word)
  u32.of(number) else fail :bad_id(word)
}

fn parse_flags(words: [Str]) -> Map<Flag, Bool> fails Problem {
  claim succeeds == are_flags(words)
  claim if succeeds { spell_flags(words, result) }
  claim if fails problem { is_fault_in_flags(words, problem) }

  if words.is_empty() { fail :no_flags }
  var flags = Map<Flag, Bool>()
  for at, word in words {
    invariant at == 0 or are_flags(words[..at])
    invariant spell_flags(words[..at], flags)

    flag = word.strip_prefix("+") else word.strip_prefix("-") else fail :bad_flag(word)
    if not is_flag_name(flag) { fail :bad_flag(word) }
    is_set = word.starts_with("+")
    if flags.get(flag) == some(not is_set) { fail :set_and_cleared(flag) }
    flags[flag] = is_set
  }

  flags
}

// If a name could be anything, slips such as "+a,+b" and "--a" would load as flags that nobody asks
// about.
fn is_flag_name(name: Str) -> Bool {
  not name.is_empty()
    and not name.starts_with("-")
    and name.bytes.all(byte => byte.is_letter() or byte.is_digit() or byte is '_' | '-' | '.')
}
