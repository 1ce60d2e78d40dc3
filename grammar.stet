// What the text of a layer means. The claims in parsing.stet are written in terms of these
// definitions, which the code never calls.

part of quirks

// The identifier that a word spells, if it's hexadecimal and fits in 32 bits.
pub spec fn id_in(word: [u8]) -> Int? {
  digits = if word.starts_with("0x") or word.starts_with("0X") { word[2..] } else { word }
  if digits.size == 0 or any digit in digits { digit_of(digit) >= 16 } { return none }
  id = value_of_digits(digits, 16)
  if id <= 0xffff_ffff { id } else { none }
}

pub spec fn is_device(word: [u8]) -> Bool {
  word.find(':') is some(colon)
    and id_in(word[..colon]) is not none
    and id_in(word[colon + 1..]) is not none
}

pub spec fn spells_device(word: [u8], device: Device) -> Bool {
  word.find(':') is some(colon)
    and id_in(word[..colon]) == some(Int(device.vendor))
    and id_in(word[colon + 1..]) == some(Int(device.product))
}

// The first and last identifiers of "0100-01ff" or "0158", unless the range runs backward.
pub spec fn ends_in(word: [u8]) -> (Int, Int)? {
  dash = word.find('-')
  first = try id_in(if dash is some(at) { word[..at] } else { word })
  last = try id_in(if dash is some(at) { word[at + 1..] } else { word })
  if first <= last { (first, last) } else { none }
}

pub spec fn spells_range(word: [u8], range: IdRange) -> Bool {
  ends_in(word) is some((first, last)) and range.first == first and range.last == last
}

// The items in the list of products that follows the colon. Without a comma, there's just one.
pub spec fn items_in(word: [u8]) -> [[u8]] {
  if word.find(':') is some(colon) { word[colon + 1..].parts(',') } else { [] }
}

pub spec fn is_devices(word: [u8]) -> Bool {
  word.find(':') is some(colon)
    and ends_in(word[..colon]) is not none
    and every item in items_in(word) { ends_in(item) is not none }
}

// Whether these devices are the word's vendors, with the products of its item at this position.
pub spec fn spells_item(word: [u8], at: Int, devices: DeviceRange) -> Bool {
  word.find(':') is some(colon)
    and spells_range(word[..colon], devices.vendors)
    and 0 <= at < items_in(word).size
    and spells_range(items_in(word)[at], devices.products)
}

// Whether there's exactly one range of devices for each of the word's items, in the order written.
spec fn spells_items(word: [u8], ranges: [DeviceRange]) -> Bool {
  ranges.size == items_in(word).size
    and every at, devices in ranges { spells_item(word, at, devices) }
}

// Whether the word is just this one range of devices, as a report prints it.
pub spec fn spells_devices(word: [u8], devices: DeviceRange) -> Bool {
  word.find(':') is some(colon)
    and spells_range(word[..colon], devices.vendors)
    and spells_range(word[colon + 1..], devices.products)
}

// A sign and a name, such as "+uas".
pub spec fn is_flag(word: [u8]) -> Bool {
  word.size >= 2
    and word[0] is '+' | '-'
    and word[1] != '-'
    and every byte in word[1..] { byte is 'a'..='z' | 'A'..='Z' | '0'..='9' | '_' | '.' | '-' }
}

// One or more flags, with no name both set and cleared.
pub spec fn are_flags(words: [[u8]]) -> Bool {
  words.size > 0 and (every word in words { is_flag(word) }) and every a in words {
    every b in words { a[1..] != b[1..] or a[0] == b[0] }
  }
}

// Whether the words set and clear exactly these flags, with each name the same byte for byte.
pub spec fn spell_flags(words: [[u8]], flags: Map<Flag, Bool>) -> Bool {
  every flag: Flag {
    (flags.get(flag) == some(true)) == words.has("+" + flag)
      and (flags.get(flag) == some(false)) == words.has("-" + flag)
  }
}

// Whether the first two words can be read both as devices and a flag, and closed up, as devices.
pub spec fn begins_with_split_range(words: [[u8]]) -> Bool {
  words.size >= 2 and is_devices(words[0]) and is_flag(words[1]) and is_devices(words[0] + words[1])
}

pub spec fn is_rule(words: [[u8]]) -> Bool {
  words.size > 0
    and is_devices(words[0])
    and are_flags(words[1..])
    and not begins_with_split_range(words)
}

// Whether another of the items has the same first and last product, however it's spelled.
pub spec fn is_repeated(items: [[u8]], at: Int) -> Bool {
  0 <= at < items.size
    and any other in 0..items.size { other != at and ends_in(items[other]) == ends_in(items[at]) }
}

// Whether this is the rule that the words give for their item at this position.
pub spec fn spell_rule(words: [[u8]], at: Int, rule: Rule) -> Bool {
  words.size > 0
    and spells_item(words[0], at, rule.devices)
    and spell_flags(words[1..], rule.flags)
    and rule.item == if is_repeated(items_in(words[0]), at) { some(at + 1) } else { none }
}

// Whether there's exactly one rule for each item, in the order written. A blank line has no items.
pub spec fn spell_rules(words: [[u8]], rules: [Rule]) -> Bool {
  rules.size == (if words.size == 0 { 0 } else { items_in(words[0]).size })
    and every at, rule in rules { spell_rule(words, at, rule) }
}

// A layer's lines. A byte order mark is dropped, even if a tool has added a second.
pub spec fn lines_in(text: [u8]) -> [[u8]] { split_lines(unmarked(unmarked(text))) }

pub spec fn unmarked(text: [u8]) -> [u8] { text.strip_prefix("\u{feff}") else text }

// A line ends in LF, CR LF or CR, and the last one needs no ending.
pub spec fn split_lines(text: [u8]) -> [[u8]] {
  decreases text.size

  if text.size == 0 { return [] }
  end = text.find_where(byte => byte is '\n' | '\r') else return [text]
  next = if text[end..].starts_with("\r\n") { end + 2 } else { end + 1 }
  [text[..end]] + split_lines(text[next..])
}

// The words that come before any comment.
pub spec fn words_in(line: [u8]) -> [[u8]] { line[..line.find('#') else line.size].word_list() }

pub spec fn is_blank(line: [u8]) -> Bool { words_in(line).size == 0 }

// The characters that come after the first '#', as code points.
pub spec fn comment_in(line: [u8]) -> [Int] {
  if line.find('#') is some(at) { utf8_chars(line[at + 1..]) } else { [] }
}

// Unicode ends a line at each of these, as well as at LF and CR, and so do some editors.
pub spec fn is_rare_line_break(code: Int) -> Bool { code is 0xb | 0xc | 0x85 | 0x2028 | 0x2029 }

pub spec fn has_readable_words(line: [u8]) -> Bool { is_blank(line) or is_rule(words_in(line)) }

// A comment is never loaded, so no part of one may look like a line of its own.
pub spec fn is_readable(line: [u8]) -> Bool {
  has_readable_words(line) and every code in comment_in(line) { not is_rare_line_break(code) }
}

// The line counts from 1.
pub spec fn is_first_unreadable(lines: [[u8]], line: Int) -> Bool {
  1 <= line <= lines.size
    and not is_readable(lines[line - 1])
    and every at in 0..line - 1 { is_readable(lines[at]) }
}

// Whether each of the lines up to the end given is cited by exactly the rules that it spells.
pub spec fn has_each_line(lines: [[u8]], rules: [Rule], end: Int) -> Bool {
  every at in 0..end {
    spell_rules(words_in(lines[at]), rules.filter(rule => rule.line == some(at + 1)))
  }
}

// Whether a rule is just what's written for one of the items on the line that it cites.
pub spec fn is_as_written(lines: [[u8]], rule: Rule) -> Bool {
  rule.line is some(line)
    and 1 <= line <= lines.size
    and any at: Int { spell_rule(words_in(lines[line - 1]), at, rule) }
}

pub spec fn is_in_line_order(rules: [Rule]) -> Bool {
  every i in 0..rules.size {
    every j in 0..i {
      rules[j].line is some(earlier) and rules[i].line is some(later) and earlier <= later
    }
  }
}
