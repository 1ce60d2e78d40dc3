// What an error may say is wrong. It has to quote the part that's at fault, and be right about it.
// The claims in parsing.stet are written in terms of these definitions, which the code never calls.

part of quirks

pub spec fn is_fault_in_id(word: [u8], problem: Problem) -> Bool {
  problem is :bad_id(quoted) and quoted == word and id_in(word) is none
}

pub spec fn is_fault_in_device(word: [u8], problem: Problem) -> Bool {
  colon = word.find(':') else return problem is :bad_device(quoted) and quoted == word
  is_fault_in_id(word[..colon], problem) or is_fault_in_id(word[colon + 1..], problem)
}

pub spec fn is_fault_in_range(word: [u8], problem: Problem) -> Bool {
  dash = word.find('-') else return is_fault_in_id(word, problem)
  if id_in(word[..dash]) is some(first) and id_in(word[dash + 1..]) is some(last) {
    problem is :backward_range(quoted) and quoted == word and first > last
  } else {
    is_fault_in_id(word[..dash], problem) or is_fault_in_id(word[dash + 1..], problem)
  }
}

// Only a list's first bad item is blamed. An empty one is missing, if there's a comma beside it.
pub spec fn is_fault_in_items(word: [u8], problem: Problem) -> Bool {
  items = items_in(word)
  at = items.find_where(item => ends_in(item) is none) else return false
  if items[at].size == 0 and items.size > 1 {
    problem is :missing_item(quoted) and quoted == word
  } else {
    is_fault_in_range(items[at], problem)
  }
}

pub spec fn is_fault_in_devices(word: [u8], problem: Problem) -> Bool {
  colon = word.find(':') else return problem is :bad_devices(quoted) and quoted == word
  is_fault_in_range(word[..colon], problem) or is_fault_in_items(word, problem)
}

pub spec fn is_fault_in_flags(words: [[u8]], problem: Problem) -> Bool {
  match problem {
    :no_flags => words.size == 0
    :bad_flag(quoted) => words.has(quoted) and not is_flag(quoted)
    :set_and_cleared(flag) => words.has("+" + flag) and words.has("-" + flag)
    else => false
  }
}

pub spec fn is_fault_in_rule(words: [[u8]], problem: Problem) -> Bool {
  if begins_with_split_range(words) {
    return problem is :split_range(quoted) and quoted == words[0] + " " + words[1]
  }

  words.size > 0
    and (is_fault_in_devices(words[0], problem) or is_fault_in_flags(words[1..], problem))
}

pub spec fn is_fault_in_comment(codes: [Int], problem: Problem) -> Bool {
  problem is :line_break_in_comment(character)
    and codes.find_where(code => is_rare_line_break(code)) is some(first)
    and codes[first] == Int(character)
}

// The comment is only blamed if all is well before it.
pub spec fn is_fault_in_line(line: [u8], problem: Problem) -> Bool {
  if has_readable_words(line) {
    is_fault_in_comment(comment_in(line), problem)
  } else {
    is_fault_in_rule(words_in(line), problem)
  }
}

// Whether the text is one line of printable ASCII, which every terminal shows as it is.
pub spec fn is_visible(text: [u8]) -> Bool {
  every byte in text { ' ' <= byte <= '~' }
}

// The characters that a problem's message has to quote.
pub spec fn blamed_by(problem: Problem) -> [Char]? {
  match problem {
    :bad_device(word)
      | :bad_devices(word)
      | :bad_id(word)
      | :backward_range(word)
      | :missing_item(word)
      | :split_range(word)
      | :bad_flag(word)
      | :set_and_cleared(word) => word.chars.remaining()
    :line_break_in_comment(character) => [character]
    :no_flags => none
  }
}

pub spec fn quotation(characters: [Char]) -> [u8] { "'" + spelled_out(characters) + "'" }

// Each character in turn, as itself if it's printable ASCII, and otherwise by its code.
pub spec fn spelled_out(characters: [Char]) -> [u8] {
  decreases characters.size

  if characters.size == 0 { return [] }
  code = Int(characters[0])
  shown = if 0x20 <= code <= 0x7e { [u8(code)] } else { `\u{` + code.hex(1) + "}" }
  shown + spelled_out(characters[1..])
}
