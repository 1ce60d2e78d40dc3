import ./samples { highest_id, message_for, range_of, refusal, rule_of }

const bad_lines: List<(Text, Problem)> = [
  ("0bda +a", :bad_devices("0bda")),
  ("+a", :bad_devices("+a")),
  ("0bda: +a", :bad_id("")),
  ("1:2:3 +a", :bad_id("2:3")),
  ("1:* +a", :bad_id("*")),
  ("-1:1 +a", :bad_id("")),
  ("1:1-2-3 +a", :bad_id("2-3")),
  ("0x:1 +a", :bad_id("0x")),
  ("100000000:1 +a", :bad_id("100000000")),
  ("1:10000000000000001 +a", :bad_id("10000000000000001")),
  ("1:5-4 +a", :backward_range("5-4")),
  ("1:4,,5 +a", :missing_item("1:4,,5")),
  ("1:4 -5 +a", :split_range("1:4 -5")),
  ("1:1 # +a", :no_flags),
  ("1:1 a", :bad_flag("a")),
  ("1:1 + a", :bad_flag("+")),
  ("1:1 --a", :bad_flag("--a")),
  ("1:1 +a,+b", :bad_flag("+a,+b")),
  ("1:1 +delay=50", :bad_flag("+delay=50")),
  ("1:1 +a\u{a0}b", :bad_flag("+a\u{a0}b")),
  ("1:1 +a +b -a", :set_and_cleared("a")),
  ("1:1 +a +b -b", :set_and_cleared("b")),
  ("1:1 +a b +c", :bad_flag("b")),
  ("1:1 +a +b, +c", :bad_flag("+b,")),
  ("1:0x100000000 +a", :bad_id("0x100000000")),
  ("# a\u{2029}1:1 +a", :line_break_in_comment('\u{2029}')),
  ("1:1 +a # a\u{85}", :line_break_in_comment('\u{85}')),
]

const name_characters = "abcdefghijklmnopqrstuvwxyzABCDEFGHIJKLMNOPQRSTUVWXYZ0123456789_.-"

// Unicode's mandatory breaks, from UAX #14.
const line_breaks: List<Text> = ["\n", "\r", "\u{b}", "\u{c}", "\u{85}", "\u{2028}", "\u{2029}"]

const split_advice =
  "may be a range with a space in it; close it up, or write the product as a range of one"

const break_advice = "which some editors show as a line break"

fn bad_id_message(word: Str) -> Text {
  "'{word}' isn't a hexadecimal identifier from 0 to ffffffff"
}

// Layers and their lines

expect Layer.parse("empty", "").rules.is_empty()

test "a layer has a rule for each line that isn't blank or a comment" {
  ending = each("\n", "\r\n", "\r")
  lines = [
    "\u{feff}# Card readers",
    "0bda:0100-01FF  +fix_capacity -uas  # They report one sector too many: +not_a_flag",
    "  ",
    "\t0-ffffffff:0x1\t-usb3.no-lpm -usb3.no-lpm",
  ]

  readers = rule_of((0xbda, 0xbda), (0x100, 0x1ff), [("fix_capacity", true), ("uas", false)])
  any_vendor = rule_of((0, highest_id), (1, 1), [("usb3.no-lpm", false)])
  expect Layer.parse("defaults", lines.join(ending)) == Layer {
    name: "defaults",
    rules: [Rule { ..readers, line: 2 }, Rule { ..any_vendor, line: 4 }],
  }
}

test "any rules read back as they were written" (rules: [(DeviceRange, Bool)]) {
  var text = "", expected = List<Rule>()
  for at, (devices, is_set) in rules {
    ranges = [devices.vendors, devices.products]
    text.add(ranges[..].map(ids => "{ids.first.hex(1)}-{ids.last.hex(8)}").join(":"))
    text.add(if is_set { " +f{at}\n" } else { " -f{at}\n" })
    expected.push(Rule { devices, flags: Map.of_pairs([("f{at}", is_set)]), line: at + 1 })
  }

  expect Layer.parse("any", text).rules == expected
}

test "two byte order marks are dropped, but not a third" {
  marks = "\u{feff}\u{feff}"
  expect Layer.parse("site", "{marks}0bda:0158 +uas").rules
    == [Rule { ..rule_of((0xbda, 0xbda), (0x158, 0x158), [("uas", true)]), line: 1 }]

  expect message_for("{marks}\u{feff}0bda:0158 +uas")
    == `site line 1: '\u{feff}0bda' isn't a hexadecimal identifier from 0 to ffffffff`
}

test "CR CR LF is two line endings" {
  expect message_for("1:1 +a\r\r\n1:2 +a\r\r\n1:3\r\r\n")
    == "site line 5: the rule doesn't set or clear any flag"
}

// Which fault is reported

test "a line that can't be read fails the whole layer, wherever it is, and says why" {
  (before, line) = each(("", 1), ("\u{feff}", 1), ("# Readers\n", 2), ("1:1 +fine\n\n", 3))
  after = each("", "\n", "\n2:2 +fine", "\n# The end\n")
  ending = each("\n", "\r\n", "\r")
  for (bad, problem) in bad_lines {
    text = "{before}{bad}{after}".replace("\n", ending)
    expect refusal(text) == ParseError { layer: "site", line, problem }
  }
}

test "the first of several bad lines is the one that's reported" {
  expect refusal("1:1 +a\n1:1\n1:1 b") == ParseError { layer: "site", line: 2, problem: :no_flags }
}

test "the leftmost of a line's faults is the one that's reported" {
  expect refusal("g-h:i j")?.problem == :bad_id("g")
  expect refusal("2-1:i")?.problem == :backward_range("2-1")
  expect refusal("1:1 a b +c -c")?.problem == :bad_flag("a")
  expect refusal("1:1 +c -c a")?.problem == :set_and_cleared("c")
  expect Device.parse("g:h") fails :bad_id("g")
}

test "the leftmost of a list's faults is the one that's reported" {
  expect message_for("0bda:0129,015f-0150,01g0 +uas")
    == "site line 1: the range '015f-0150' ends before it starts"

  expect message_for("0bda:01g0,,0139 +uas") == "site line 1: {bad_id_message("01g0")}"
  expect refusal("2-1:,0139 +uas")?.problem == :backward_range("2-1")
}

test "a fault before the comment is reported first" {
  expect message_for("0bda:01ff-0100 +uas # a\u{2028}")
    == "site line 1: the range '01ff-0100' ends before it starts"

  for (bad, problem) in bad_lines { expect refusal("{bad} # a\u{2028}")?.problem == problem }
}

// Devices and identifiers

expect Device.parse("0BDA:0158") == Device { vendor: 0xbda, product: 0x158 }
expect Device.parse("0bda") fails :bad_device("0bda")
expect Device.parse("0bda:1-2") fails :bad_id("1-2")

test "an identifier is hexadecimal, with or without 0x" {
  (word, id) = each(("10", 16), ("0x10", 16), ("0X1f", 31), ("00000000000000000000aB", 171))
  expect Device.parse("{word}:{word}") == Device { vendor: u32(id), product: u32(id) }
}

test "an identifier has no sign, separator or second 0x" {
  word = each("+1", "1_0", "0x0x1", "0x0X1", "x1", "1h", " 1")
  expect Device.parse("1:{word}") fails :bad_id(_)
}

// Flags

test "names that differ only in case are different flags" {
  layer = Layer.parse("site", "1:1 +UAS -Uas\n1:1 -uas")
  expect layer.rules[0].flags == Map.of_pairs([("UAS", true), ("Uas", false)])
  answer = resolve([layer], Device { vendor: 1, product: 1 })
  expect answer.is_set("UAS") and not answer.is_set("uas") and answer.decisions.size == 3
  expect lint(layer).is_empty()
}

test "a name keeps each character that it may have, and any other is refused" {
  for code in 0..256 {
    character = "{Char(u8(code))}"
    if " \t\n\r\u{c}#".contains(character) { continue }  // These end a word.
    for name in ["{character}", "{character}x", "x{character}", "x{character}x"] {
      if name_characters.contains(character) and not name.starts_with("-") {
        expect Layer.parse("site", "1:1 +{name}").rules[0].flags == Map.of_pairs([(name, true)])
      } else {
        expect refusal("1:1 +{name}")?.problem == :bad_flag("+{name}")
      }
    }
  }
}

// Lists of products

test "a list gives a rule for each item, in the order written" {
  text = "# Card readers\n0bda:0139,0x129,0150-015F +fix_capacity -uas # Three families"
  items: List<(Id, Id)> = [(0x139, 0x139), (0x129, 0x129), (0x150, 0x15f)]
  flags: List<(Text, Bool)> = [("fix_capacity", true), ("uas", false)]
  expect Layer.parse("site", text).rules
    == items.map(products => Rule { ..rule_of((0xbda, 0xbda), products, flags), line: 2 })
}

test "any list loads as its items would on lines of their own, with the repeated ones numbered" (
  vendors: IdRange,
  first: IdRange,
  rest: [IdRange],
) {
  items = each([first] + rest, [first] + rest + [first]).map(item => "{item}")
  apart = Layer.parse("site", items.map(item => "{vendors}:{item} +a -b").join("\n")).rules
  together = Layer.parse("site", "1:1 +x\n{vendors}:{items.join(",")} +a -b\n2:2 +y").rules
  expect together.map(rule => rule.line else 0) == [1] + List.filled(items.size, 2) + [3]
  expect apart.size == items.size
  for at, rule in apart {
    is_repeated = items.count(item => item == items[at]) > 1
    item: Int? = if is_repeated { at + 1 } else { none }
    expect together[at + 1] == Rule { ..rule, line: 2, item }
  }
}

test "a list of 10,000 products is 10,000 rules" {
  products = List.filled_by(10_000, n => (2 * n).hex(4))
  site = Layer.parse("site", "0bda:{products.join(",")} +uas")
  expect site.rules.size == 10_000
  expect resolve([site], Device.parse("0bda:4e1e")).decisions.get("uas")
    == Decision { is_set: true, layer: 0, rule: 9_999 }
  expect resolve([site], Device.parse("0bda:4e1d")).decisions.is_empty()
}

test "an empty item is refused as missing, and the message quotes the whole word" {
  (line, word) = each(
    ("0bda:0129,,0139 +uas", "0bda:0129,,0139"),
    ("0bda:,0129 +uas", "0bda:,0129"),
    ("0bda:0129, 0139 +uas", "0bda:0129,"),
    ("0bda:0129,# 0139 +uas", "0bda:0129,"),
    ("1b21-1b22:, +uas", "1b21-1b22:,"),
    // These have a second fault, further right.
    ("0bda:0129,,01g0 +uas", "0bda:0129,,01g0"),
    ("0bda:0129,", "0bda:0129,"),
  )

  expect message_for("1:1 +fine\n{line}")
    == "site line 2: an item is missing from the list of products in '{word}'"
}

test "any other bad item gets the message that it would get alone" {
  item = each("01g0", "015f-0150", "0150-", "-0150", "1-2-3", "0x", "100000000", "0bdb:0158", "*")
  list = each("{item},0139", "0129,{item}", "0129,{item},,0139,g")
  alone = message_for("0bda:{item} +uas") else panic("the item is bad")
  expect message_for("0bda:{list} +uas") == alone
}

test "vendors can't be a list, and nor can a device" {
  expect message_for("0bda,0bdb:0158 +uas") == "site line 1: {bad_id_message("0bda,0bdb")}"
  expect refusal("0bda,:0158 +uas")?.problem == :bad_id("0bda,")
  expect Device.parse("0bda:0129,0139") fails problem and "{problem}" == bad_id_message("0129,0139")
}

// Stray spaces

test "a range with a stray space is refused, and the message quotes both halves" {
  (line, quoted) = each(
    ("0bda:0100 -01ff +uas", "0bda:0100 -01ff"),
    ("0bda:0100\t  -01ff +uas", "0bda:0100 -01ff"),
    ("0bda:0100 -ffff", "0bda:0100 -ffff"),
    ("0bda:0100 -0x1FF +uas", "0bda:0100 -0x1FF"),
    ("0bda:0100 -0100 +uas", "0bda:0100 -0100"),
    ("1b21-1b22:0 -ffff +uas", "1b21-1b22:0 -ffff"),
    ("0bda:0158 -cdc", "0bda:0158 -cdc"),
    ("0bda:0158 -ffffffff# All the rest", "0bda:0158 -ffffffff"),
    // These have a second fault, further right.
    ("0bda:0100 -01ff +01ff", "0bda:0100 -01ff"),
    ("0bda:0100 -01ff uas", "0bda:0100 -01ff"),
  )

  expect message_for(line) == "site line 1: '{quoted}' {split_advice}"
}

test "two words aren't taken for a split range unless they're devices and a flag" {
  expect message_for("0bda:0100 01ff +uas")
    == "site line 1: expected +flag or -flag, but found '01ff'"

  expect refusal("0bda:0100- 01ff +uas")?.problem == :bad_id("")
  expect refusal("0bda:0100 - 01ff +uas")?.problem == :bad_flag("-")
  expect refusal("1b21 -1b22:0 +uas")?.problem == :bad_devices("1b21")
}

test "a flag may look like an identifier, if it couldn't be the end of the range" {
  (line, product, flags) = each(
    ("0bda:0158-0158 -cdc", 0x158, "-cdc"),
    ("0bda:0158 +uas -cdc", 0x158, "+uas -cdc"),
    ("0bda:0158 +ecc", 0x158, "+ecc"),
    ("0bda:8153 -cdc", 0x8153, "-cdc"),
    ("0bda:0158 -0157", 0x158, "-0157"),
    ("0bda:0158 -64bit_dma", 0x158, "-64bit_dma"),
    ("0bda:0158 -100000000", 0x158, "-100000000"),
    ("0bda:0100 -01fg", 0x100, "-01fg"),
    ("0bda:0100 -01ff-uas", 0x100, "-01ff-uas"),
  )

  named = flags.words().map(word => (copy word[1..], word.starts_with("+")))
  rule = rule_of((0xbda, 0xbda), (u32(product), u32(product)), named)
  expect Layer.parse("site", line).rules == [Rule { ..rule, line: 1 }]
}

test "a space anywhere inside any range of devices is refused" (devices: DeviceRange) {
  gap = each(" ", "\t", "\u{c}", " \t ")
  prefix = each("", "0x")
  ranges = [devices.vendors, devices.products]
  word = ranges[..].map(ids => "{prefix}{ids.first.hex(1)}-{prefix}{ids.last.hex(4)}").join(":")
  expect Layer.parse("site", "{word} +uas").rules[0].devices == devices
  for at in 1..word.size {
    expect refusal("1:1 +fine\n{word[..at]}{gap}{word[at..]} +uas\n2:2")?.line == 2
  }
}

test "a stray space in a list's last range is refused as a split range" {
  expect refusal("0bda:0129,0150 -015f +uas")?.problem == :split_range("0bda:0129,0150 -015f")
  expect refusal("0bda:8153,0158 -cdc")?.problem == :split_range("0bda:8153,0158 -cdc")

  // The flag couldn't be the end of the last item.
  list = each("0158,8153", "0129,0158-0158")
  expect Layer.parse("site", "0bda:{list} -cdc").rules.map(rule => rule.flags.get("cdc"))
    == [false, false]
}

test "the rest of a list after a space is a bad flag" {
  expect refusal("0bda:0100 -01ff,0200 +uas")?.problem == :bad_flag("-01ff,0200")
  expect refusal("0bda:0129 ,0139 +uas")?.problem == :bad_flag(",0139")
}

test "a space anywhere inside any list is refused" (devices: DeviceRange, rest: [IdRange; 2]) {
  word = "{devices},{rest[0]},{rest[1]}"
  expect Layer.parse("site", "{word} +uas").rules.size == 3
  for at in 1..word.size { expect refusal("{word[..at]} {word[at..]} +uas")?.line == 1 }
}

// Comments and rare line breaks

test "a comment may hold every character that isn't a line break" {
  var comment = ""
  for code in 0..=0x10_ffff {
    if Char.of(u32(code)) is some(character) { comment.push_char(character) }
  }

  for line_break in line_breaks { comment = comment.replace(line_break, "") }
  expect Layer.parse("site", "1:1 +a #{comment}\n2:2 +b") == Layer.parse("site", "1:1 +a\n2:2 +b")
}

test "a comment that hides a line break is refused, and the message shows the first by its code" {
  (character, code) = each(
    ("\u{b}", `\u{b}`),
    ("\u{c}", `\u{c}`),
    ("\u{85}", `\u{85}`),
    ("\u{2028}", `\u{2028}`),
    ("\u{2029}", `\u{2029}`),
  )

  line = each(
    "# readers{character}0bda:0100-01ff +fix_capacity",
    "#{character}",
    "1:1 +a # é # at the end{character}",
    "1:1 +a#{character}\u{2029}\u{2028}\u{85}\u{c}\u{b}",
  )

  expect message_for("1b21:1042 +long_reset_delay\n{line}")
    == "site line 2: the comment holds '{code}', {break_advice}"
}

test "a rule that an editor shows below any comment is loaded, or else the layer is refused" (
  characters: [Char],
  devices: DeviceRange,
) {
  start = each("#", "1:1 +fine #")
  comment = characters.map(character => "{character}").filter(text => not line_breaks.has(text))
  for line_break in line_breaks {
    text = "\n{start}{comment.join("")}{line_break}{devices} +uas"
    if line_break is "\n" | "\r" {
      expect Layer.parse("site", text).rules.last()?.devices == devices
    } else {
      expect refusal(text)?.line == 2
    }
  }
}

test "outside a comment, a form feed is white space and the other rare line breaks are faults" {
  expect Layer.parse("site", "# Åsa's café — 日本語 …\n\u{c}\n0bda:0158 +uas").rules
    == [Rule { ..rule_of((0xbda, 0xbda), (0x158, 0x158), [("uas", true)]), line: 3 }]

  expect Layer.parse("site", "\u{c}1:1\u{c}+a\u{c}# b") == Layer.parse("site", "1:1 +a")
  for character in ["\u{b}", "\u{85}", "\u{2028}", "\u{2029}"] {
    expect refusal("{character}# a")?.problem == :bad_devices(character)
    expect refusal("1:1 +a{character}")?.problem == :bad_flag("+a{character}")
  }
}
