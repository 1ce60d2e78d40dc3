// Shows that turning each CR LF and CR into LF, and then splitting at LF, gives a layer's lines.

part of quirks

spec fn with_lf(text: [u8]) -> [u8] { text.replace("\r\n", "\n").replace("\r", "\n") }

// `Str.lines` also drops a byte order mark.
proof fn lines_are_kept(text: Str, changed: Str) {
  require changed.bytes == with_lf(text)

  claim changed.lines() == split_lines(unmarked(text))

  lf_keeps_lines(text)
  if text.bytes.starts_with("\u{feff}") { mark_joins_first_line(text) }
}

// Dropping the mark from the text is the same as dropping it from the first line.
proof fn mark_joins_first_line(text: [u8]) {
  require text.starts_with("\u{feff}")

  claim (with_lf(text).size == 3) == (text.size == 3)
  claim if text.size > 3 {
    split_lines(text[3..]) == [split_lines(text)[0][3..]] + split_lines(text)[1..]
  }
}

// This is an induction on the lines, which takes off the first.
proof fn lf_keeps_lines(text: [u8]) {
  decreases text.size

  claim with_lf(text).line_list() == split_lines(text)

  if text.find_where(byte => byte is '\n' | '\r') is some(end) {
    next = if text[end..].starts_with("\r\n") { end + 2 } else { end + 1 }
    lf_first_line(text, end, next)
    lf_keeps_lines(text[next..])
  }
}

// The first line's ending, which runs from `end` to `next`, becomes exactly one LF.
proof fn lf_first_line(text: [u8], end: Int, next: Int) {
  require text.find_where(byte => byte is '\n' | '\r') == some(end)
  require next == if text[end..].starts_with("\r\n") { end + 2 } else { end + 1 }

  claim with_lf(text) == text[..end] + "\n" + with_lf(text[next..])

  replace_skips(text, end, "\r\n")
  if next == end + 1 { replace_skips(text, next, "\r\n") }
  rest = text[next..].replace("\r\n", "\n")
  ending = if next == end + 1 { text[end] } else { '\n' }
  half = text.replace("\r\n", "\n")
  prove half == text[..end] + [ending] + rest
}

// Replacing leaves alone all that comes before the first match.
proof fn replace_skips(text: [u8], count: Int, part: [u8]) {
  require 0 <= count <= text.size and part.size > 0
  require every at in 0..count { not appears_at(text, part, at) }

  claim text.replace(part, "\n") == text[..count] + text[count..].replace(part, "\n")
}
