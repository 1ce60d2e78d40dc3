# quirks
A Stet package that works out which hardware quirks apply to a device, from layers of rules, finds the rules in a layer that contradict each other, and shows what a change to the layers would do.

Add it to your program with `stet add PATH/TO/THIS/FOLDER local/quirks`, and then:

```stet
import local/quirks { Device, Layer }

fn main() {
  defaults = Layer.parse("defaults", "0bda:0100-01ff +fix_capacity +uas")
  site = Layer.parse("site", "0bda:0000-0158 -uas\n0bda:0158-ffff +uas")
  layers = [defaults, site]  // The lowest layer comes first.
  reader = Device { vendor: 0x0bda, product: 0x0158 }

  if quirks.resolve(layers, reader).is_set("fix_capacity") { Console.print("fixing its capacity") }
  for line in quirks.explain(layers, reader) { Console.print(line) }
  for line in quirks.lint_report(site) { Console.print(line) }
}
```
```
fixing its capacity
fix_capacity is set by defaults line 1 (0bda:0100-01ff)
uas is cleared by site line 1 (0bda:0000-0158)
site: line 1 (0bda:0000-0158) and line 2 (0bda:0158-ffff) disagree on uas for 0bda:0158
```

demo/main.stet is a longer example, with three layers beside it.

| Call | What it does |
|-|-|
| `Layer.parse(name, text)` | Loads a layer, or fails with the first bad line and what's wrong with it. You can also build a `Layer` from `Rule`s in code. |
| `Device.parse("0bda:0158")` | Reads a device as lsusb prints it. |
| `resolve(layers, device)` | Returns an `Answer`. Ask it `is_set(flag)`, or read its `decisions`, which give each flag's value and the positions of the layer and the rule that decided it. |
| `explain(layers, device)` | The same, as lines of text. |
| `lint(layer)` | Returns a `Conflict` for each pair of rules that share a device and disagree on a flag, with those devices and flags. |
| `lint_report(layer)` | The same, as lines of text. |
| `compare(old_layers, new_layers)` | Returns a `Comparison` of two stacks: its `changes`, each flag's `totals`, and the new rules that are `overridden`. Rules are given by position, as in an answer. |
| `compare_report(old_layers, new_layers)` | The same, as lines of text. |

The package reads no files itself. `resolve` looks at each rule once. For 100,000 rules it takes under a millisecond if few of them match, and 5 to 10 ms if they all do. `lint` looks at each pair, so ten times the rules take a hundred times as long or more: about 0.1 s for 10,000 rules and 15 s for 100,000. Its time also grows with the flags on overlapping rules: 10,000 rules that all overlap and agree take about 0.5 s with one flag each, 3 s with five and 12 s with twenty. Its memory grows with the conflicts: 5,000 overlapping rules that set and clear a flag in turn have 6.25 million, and their report takes about 2 GB.

## Writing a layer
    0bda:0100-01ff            +fix_capacity -uas   # A range of one vendor's products
    1b21-1b22:0000-ffff       +long_reset_delay    # Every 16-bit product of two vendors
    0bda:0129,0139,0150-015f  +no_autosuspend      # A list: two products and a range

Each line has vendors, a colon and products, and then the flags to set (`+`) or clear (`-`). Identifiers are hexadecimal, up to ffffffff, and a range includes both ends. A flag's name is made of ASCII letters, digits, `_`, `.` and `-`, and can't start with `-`. A `#` starts a comment, even in the middle of a word.

The products can be a list, with commas between its items and no spaces. Each item is a product or a range, and gives a rule of its own, in the order written, with the line's vendors, flags and number. From then on they're ordinary rules: each is as narrow as its own item, and a report cites it with that item alone, as in `site line 3 (0bda:0139)`. Items may come in any order, and may repeat or overlap. They're never merged. An empty one, as in `0bda:0129,,0139`, is refused, and so is a list of vendors. A list can be any length, and a million items load in about 0.2 s, even if they repeat. Each rule has its own copy of the flags, so a list takes the memory that its items would on separate lines.

If two or more items on one line have the same first and last product, however they're spelled, every report cites each of them with its number too, as in `site line 1 item 2 (0bda:0150)`. The number counts all of the line's items from 1. It's kept in the rule's `item`, so it stays the same if your program reorders or drops rules. No other rule has one, even if its item overlaps another or is repeated on another line.

Put no spaces in a range. A line such as `0bda:0100 -01ff +uas` or `0bda:0029,0100 -01ff +uas` is refused, because its devices and its first flag, closed up, would also be devices. That goes for a real flag whose name happens to be hexadecimal too, so to clear one such as `cdc` first on the line, write the product as a range of one: `0bda:0158-0158 -cdc`. A split range with a second slip can still load, as one product with an oddly named flag cleared. `0bda:0100 -01fg` and `0bda:0100 -01ff-uas` do, with flags named `01fg` and `01ff-uas`. So does one that runs backward, such as `0bda:01ff -0100`, or whose end is too large for an identifier.

A comment may hold any character but a vertical tab, a form feed, U+0085, U+2028 or U+2029. Some editors show those as line breaks, so a rule that followed one would look live and be left out. Such a line is refused.

## Which rule decides
Each flag is decided separately, among the rules that match the device and name that flag. The highest layer wins, then the rule that matches the fewest devices, and then the later rule.

## Comparing two stacks
Before you ship a layer or take new defaults, ask which devices would behave differently:

```stet
import local/quirks { Layer }

fn main() {
  defaults = Layer.parse("defaults", "0bda:0100-01ff +fix_capacity +uas\n0bda:0180 -fix_capacity")
  distribution = Layer.parse("distribution", "0bda:0150 +uas")
  site = Layer.parse("site", "0bda:0000-0158 -uas\n0bda:0170-020f +fix_capacity")

  for line in quirks.compare_report([defaults], [defaults, distribution, site]) {
    Console.print(line)
  }
}
```
```
fix_capacity turns on for 0bda:0180: was cleared by defaults line 2 (0bda:0180), now set by site line 2 (0bda:0170-020f)
fix_capacity turns on for 0bda:0200-020f: had no rule, now set by site line 2 (0bda:0170-020f)
fix_capacity in all: 17 on, 0 off
uas turns off for 0bda:0100-0158: was set by defaults line 1 (0bda:0100-01ff), now cleared by site line 1 (0bda:0000-0158)
uas in all: 0 on, 89 off
distribution line 1 (0bda:0150) never decides uas
```

A flag changes for a device if it's set under one stack and not under the other. A cleared flag and one with no rule both count as not set, and nothing changes if only the deciding rule differs.

The last lines are for rules with a new flag that they decide for no device at all. A rule's flag is new unless the old stack has a rule with the same ranges that gives it the same value, in a layer of the same name. With no changes and no such rules, the report is empty.

These times are for `compare_report` on two stacks of the same size, which have almost no device's rule in common. A wide rule here spans thousands of vendors, and names every flag. Each item of a list counts as a rule. A busy machine can take nearly twice as long.

| Each stack | Time |
|-|-|
| 10,000 rules for single devices, of one vendor or of 10,000 | 0.03 s |
| The same with 50 flags on each rule, so that the report has a million lines | 1.4 s |
| 9,900 for single devices of one vendor, and 100 wide rules | 0.04 s |
| 9,900 for single devices of as many vendors, and 100 wide rules | up to 0.5 s |
| The same with 5 flags on each rule, or with 10 | up to 2.5 s, or 4.5 s |
| 9,000 for single devices of as many vendors, and 1,000 wide rules | up to 4.4 s |
| A million for single devices, and 10 wide rules | 6 s, and 1.1 GB |
| 10,000 wide rules that all overlap | 27 s |

How wide a range is doesn't matter. For each flag, a comparison stops at every vendor where one of that flag's rules begins or ends, and goes through those of its rules that match that vendor. So it's slow when many rules for one flag each span many such stops, and each further flag on those rules costs as much again. Wide rules that cross can also make a long report, since 1,000 each way can give a million changes.

## What's proved
Each item of a list counts as a rule of its own here.

For any layers, and all identifier ranges:
- The overlap of two ranges is exactly the devices that are in both.
- `resolve` answers for exactly the flags that a matching rule names. Each is traced to one rule, which matches the device, gives the flag that value, and outranks every other matching rule that names it.
- `lint` lists a pair, once, exactly when the two rules share a device and give some flag opposite values. It names just those devices and flags, each flag once.
- `explain` has one line for each flag in `resolve`'s answer, in order of name, which gives its value and cites the deciding layer and rule. `lint_report` has one line for each of `lint`'s conflicts, in order, which cites both rules and names every flag in dispute. Neither has any other lines.
- A device or a range is printed, in a report or by itself, as text that means exactly that device or range in a layer.
- An override is never beaten by a lower layer.
- A new top layer changes nothing for the devices and flags that it isn't about.
- A general rule never beats an exception that's strictly inside it, in the same layer. That doesn't hold for a list as a whole: after `0bda:0150 -uas`, the line `0bda:0150,0151 +uas` wins, since its first item is just as narrow and comes later.
- In a layer that passes the lint, every rule gets its way unless a higher layer overrides it.
- If `lint_report` is empty, no two rules in the layer disagree about any device.

For any two stacks:
- Wherever a flag changes, exactly one of `compare`'s changes covers that device and flag. It has the right direction, and the two decisions that `resolve` gives. No change covers anything else.
- A change goes on through its vendors' products for as long as the same two rules decide. Neighboring vendors share a change if they have the same products and deciding rules.
- Changes come in byte order of flag, then by first vendor, and then by first product.
- Each flag that changes has one total, in the same order, which adds up the devices in its changes each way.
- A rule's flag is listed as never decided exactly when it's new and no device's answer under the new stack traces it to that rule. Each such rule is listed once, in the stack's order, with those flags in byte order.
- A stack compared with itself has no changes, totals or overridden rules.
- `compare_report` has a line for each change, each flag's total right after its changes, and then a line for each overridden rule. Each line says what the data does, and there are no others.

These proofs take the standard library's word that a sort asks only for the keys of the list's own items.

For any text:
- `Layer.parse` succeeds exactly when every line is blank, a comment or a well-formed rule, and no comment holds one of the five rare line breaks, as grammar.stet defines them. Otherwise its error names the layer and the first bad line.
- A line such as `0bda:0100 -01ff +uas` or `0bda:0029,0100 -01ff +uas` is refused, whenever its devices and its first flag, closed up, would also be devices. Its error quotes those two words.
- A loaded layer has exactly one rule for each item on each line, in the order written, and no others. Products without a comma are one item. Each rule has its line's number, that item as its products, and exactly the vendors and flags written there, with each name's case kept.
- A loaded rule has an item's number exactly when another item on its line has the same first and last product. It's the number of the item that gave the rule, and the rule's citation shows it in decimal.
- No two rules that were loaded from one text are cited alike, wherever a program moves them.
- A line never decides a flag for a product that's in none of its items.
- A layer that was well formed before there were lists still loads, as one rule for each line that holds one, with the ranges and flags written there.
- `Device.parse` succeeds exactly when it's given two identifiers with a colon between them, and returns those.
- An error's `Problem` is true of the bad line or device, and holds the very part that's at fault, as faults.stet defines it.
- Only a list's first bad item is blamed. If it's empty, the error says that an item is missing, and quotes the whole word. Otherwise the error is about that item's own fault.
- A comment is only blamed if the line has no fault before it, and then for its first rare line break.
- An error's message begins with the layer's name as it was given, and the bad line's number in decimal. It quotes the whole of the part that's at fault, with each character as itself or by its code.
- An error's message is one line of printable ASCII, if the layer's name is, so a layer's text can't act on a terminal through it.

No call panics or runs forever, though it can run out of memory. But your own code panics if it makes a backward `IdRange`, by writing `IdRange { first, last }` or by assigning to one of its ends. `IdRange.between` returns none instead.

These are only tested:
- That a line's leftmost fault is the one reported. It's proved only for a split range, among a list's items, and for a comment.
- The rest of a message's wording.
- Which spelling of a device or a range is printed: at least four digits, in lower case, and one identifier for a range of one.
- How long a list takes to load, and how long a comparison takes. slow/nested_comparison.stet is run by hand, and times the slowest known case of 10,000 rules with 100 wide ones and five flags.
