import ./samples { message_for }

test "an error's message names the layer, the line and what's wrong" {
  (line, message) = each(
    ("0bda +a", "expected VENDORS:PRODUCTS, as in 0bda:0100-01ff, but found '0bda'"),
    ("1:G +a", "'G' isn't a hexadecimal identifier from 0 to ffffffff"),
    ("1:5-4 +a", "the range '5-4' ends before it starts"),
    ("1:1", "the rule doesn't set or clear any flag"),
    ("1:1 UAS", "expected +flag or -flag, but found 'UAS'"),
    ("1:1 -UAS +UAS", "the rule both sets and clears 'UAS'"),
  )

  expect message_for("1:1 +fine\n\n{line}\n2:2 +fine") == "site line 3: {message}"
}

expect "{Problem.bad_device("0bda")}"
  == "expected VENDOR:PRODUCT, as in 0bda:0158, but found '0bda'"

test "a message gives the layer's name as it was given" {
  name = each("Site/USB.quirks", "", " Åsa's\tlayer ", "Long/".repeat(200))
  expect Layer.parse(name, "0bda:0158") fails error
    and "{error}" == "{name} line 1: the rule doesn't set or clear any flag"
}

test "a message gives the line's number in decimal" {
  line = each(1, 9, 10, 16, 255, 1000, 65_537)
  expect message_for("\n".repeat(line - 1) + "0bda:0158")
    == "site line {line}: the rule doesn't set or clear any flag"
}

test "a message quotes the whole word, however long it is" {
  word = each("+long_reset_delay_after_resume,+uas", "+{"long_".repeat(2000)},")
  expect message_for("0bda:0158 {word}")
    == "site line 1: expected +flag or -flag, but found '{word}'"
}

test "an error's message shows a character that would be invisible, or would act on a terminal" {
  (line, message) = each(
    // Two files were joined, and the second began with a byte order mark.
    ("\u{feff}0bda:0158 +a", `'\u{feff}0bda' isn't a hexadecimal identifier from 0 to ffffffff`),
    // These were pasted from a web page, with a zero-width space and a minus sign.
    ("0bda:0158\u{200b} +a", `'0158\u{200b}' isn't a hexadecimal identifier from 0 to ffffffff`),
    ("0bda:0158 \u{2212}uas", `expected +flag or -flag, but found '\u{2212}uas'`),
    // This would erase the error from the screen, and write "ok" in its place.
    ("1:1 \u{1b}[2K\u{1b}[Gok", `expected +flag or -flag, but found '\u{1b}[2K\u{1b}[Gok'`),
  )

  expect message_for("1:1 +fine\n{line}") == "site line 2: {message}"
}

test "every message quotes each character as itself or by its code" (before: Char, after: Char) {
  word = "{before}x{after}"
  problem: Problem = each(
    :bad_device(word),
    :bad_devices(word),
    :bad_id(word),
    :backward_range(word),
    :missing_item(word),
    :split_range(word),
    :bad_flag(word),
    :set_and_cleared(word),
  )

  shown = [before, after][..].map(character => {
    if character is ' '..='~' { "{character}" } else { `\u{` + Int(character).hex(1) + "}" }
  })

  expect "{problem}".contains("'{shown[0]}x{shown[1]}'")
}
