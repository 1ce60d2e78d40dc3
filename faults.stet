// What can be wrong with a layer or a device, and how an error puts it into words.

part of quirks

// The first line of a layer that couldn't be read. Lines count from 1.
pub data ParseError { layer: Text, line: Int, problem: Problem }

pub type Problem =
  | bad_device(Text)
  | bad_devices(Text)
  | bad_id(Text)
  | backward_range(Text)
  | missing_item(Text)
  | split_range(Text)
  | no_flags
  | bad_flag(Text)
  | set_and_cleared(Flag)
  | line_break_in_comment(Char)

ParseError is Shown {
  fn text(self) -> Text {
    claim result == @layer + " line " + signed_decimal(@line) + ": " + @problem.text()
    claim if is_visible(@layer) { is_visible(result) }

    "{@layer} line {@line}: {@problem}"
  }
}

Problem is Shown {
  fn text(self) -> Text {
    // Whatever a layer holds, it can't hide a character in a message or act on a terminal.
    claim is_visible(result)
    claim if blamed_by(self) is some(blamed) { result.bytes.contains(quotation(blamed)) }

    match self {
      :bad_device(word) => "expected VENDOR:PRODUCT, as in 0bda:0158, but found {in_quotes(word)}"
      :bad_devices(word) =>
        "expected VENDORS:PRODUCTS, as in 0bda:0100-01ff, but found {in_quotes(word)}"
      :bad_id(word) => "{in_quotes(word)} isn't a hexadecimal identifier from 0 to ffffffff"
      :backward_range(word) => "the range {in_quotes(word)} ends before it starts"
      :missing_item(word) => "an item is missing from the list of products in {in_quotes(word)}"
      :split_range(words) => "{in_quotes(words)} may be a range with a space in it; close it up, or write the product as a range of one"
      :no_flags => "the rule doesn't set or clear any flag"
      :bad_flag(word) => "expected +flag or -flag, but found {in_quotes(word)}"
      :set_and_cleared(flag) => "the rule both sets and clears {in_quotes(flag)}"
      :line_break_in_comment(character) =>
        "the comment holds {in_quotes("{character}")}, which some editors show as a line break"
    }
  }
}

// A rule is written in printable ASCII, so any other character is a fault that the reader has to
// see. It's shown by its code, since it may be invisible or look just like the right one.
fn in_quotes(word: Str) -> Text {
  claim is_visible(result)
  claim result == quotation(word.chars.remaining())

  var shown = ""
  for character in word.chars {
    invariant shown + spelled_out(_rest.chars.remaining()) == spelled_out(word.chars.remaining())

    if character is ' '..='~' {
      shown.push_char(character)
    } else {
      shown.add("\\u\{{Int(character).hex(1)}\}")
    }
  }

  "'{shown}'"
}

// Claims are written in terms of these definitions, which the code never calls. An error has to
// quote the part that's at fault, and be right about it.

pub spec fn is_fault_in_id(word: [u8], problem: Problem) -> Bool {
  problem is :bad_id(quoted) and quoted == word and id_in(word) is none
}

pub spec fn is_fault_in_device(word: [u8], problem: Problem) -> Bool {
  colon = word.find(':') else return problem is :bad_device(quoted) and quoted == word
  is_fault_in_id(word[..colon], problem) or is_fault_in_id(word[colon + 1..], problem)
}

pub spec fn is_fault_in_range(word: [u8], problem: Problem) -> Bool {
  dash = word.find('-') else return is_fault_in_id(word, problem)
  if id_in(word[..dash]) is some(first) and id_in(word[dash + 1..]) is some(last) {
    problem is :backward_range(quoted) and quoted == word and first > last
  } else {
    is_fault_in_id(word[..dash], problem) or is_fault_in_id(word[dash + 1..], problem)
  }
}

// Only a list's first bad item is blamed. An empty one is missing, if there's a comma beside it.
pub spec fn is_fault_in_items(word: [u8], problem: Problem) -> Bool {
  items = items_in(word)
  at = items.find_where(item => ends_in(item) is none) else return false
  if items[at].size == 0 and items.size > 1 {
    problem is :missing_item(quoted) and quoted == word
  } else {
    is_fault_in_range(items[at], problem)
  }
}

pub spec fn is_fault_in_devices(word: [u8], problem: Problem) -> Bool {
  colon = word.find(':') else return problem is :bad_devices(quoted) and quoted == word
  is_fault_in_range(word[..colon], problem) or is_fault_in_items(word, problem)
}

pub spec fn is_fault_in_flags(words: [[u8]], problem: Problem) -> Bool {
  match problem {
    :no_flags => words.size == 0
    :bad_flag(quoted) => words.has(quoted) and not is_flag(quoted)
    :set_and_cleared(flag) => words.has("+" + flag) and words.has("-" + flag)
    else => false
  }
}

pub spec fn is_fault_in_rule(words: [[u8]], problem: Problem) -> Bool {
  if begins_with_split_range(words) {
    return problem is :split_range(quoted) and quoted == words[0] + " " + words[1]
  }

  words.size > 0
    and (is_fault_in_devices(words[0], problem) or is_fault_in_flags(words[1..], problem))
}

pub spec fn is_fault_in_comment(codes: [Int], problem: Problem) -> Bool {
  problem is :line_break_in_comment(character)
    and codes.find_where(code => is_rare_line_break(code)) is some(first)
    and codes[first] == Int(character)
}

// The comment is only blamed if all is well before it.
pub spec fn is_fault_in_line(line: [u8], problem: Problem) -> Bool {
  if has_readable_words(line) {
    is_fault_in_comment(comment_in(line), problem)
  } else {
    is_fault_in_rule(words_in(line), problem)
  }
}

// Whether the text is one line of printable ASCII, which every terminal shows as it is.
pub spec fn is_visible(text: [u8]) -> Bool {
  every byte in text { ' ' <= byte <= '~' }
}

// The characters that a problem's message has to quote.
pub spec fn blamed_by(problem: Problem) -> [Char]? {
  match problem {
    :bad_device(word)
      | :bad_devices(word)
      | :bad_id(word)
      | :backward_range(word)
      | :missing_item(word)
      | :split_range(word)
      | :bad_flag(word)
      | :set_and_cleared(word) => word.chars.remaining()
    :line_break_in_comment(character) => [character]
    :no_flags => none
  }
}

pub spec fn quotation(characters: [Char]) -> [u8] { "'" + spelled_out(characters) + "'" }

// Each character in turn, as itself if it's printable ASCII, and otherwise by its code.
pub spec fn spelled_out(characters: [Char]) -> [u8] {
  decreases characters.size

  if characters.size == 0 { return [] }
  code = Int(characters[0])
  shown = if 0x20 <= code <= 0x7e { [u8(code)] } else { `\u{` + code.hex(1) + "}" }
  shown + spelled_out(characters[1..])
}
