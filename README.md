# quirks
This Stet package works out which hardware quirks apply to a device, and why. A quirk is a flag, such as `fix_capacity`, and a rule sets or clears flags for a range of vendor and product identifiers. Rules come in layers, such as a driver's defaults, a distribution's patches and a site's own overrides. A list of layers, lowest first, is a stack.

Before you ship a layer, the package can also find the rules in it that contradict each other, and show which devices it would change.

## Finding a device's quirks
Add it to your program with `stet add PATH/TO/THIS/FOLDER local/quirks`, and then:

```stet
import local/quirks { Device, Layer }

fn main() {
  defaults = Layer.parse("defaults", "0bda:0100-01ff +fix_capacity +uas")
  site = Layer.parse("site", "0bda:0000-0158 -uas\n0bda:0158-ffff +uas")
  layers = [defaults, site]  // The lowest layer comes first.
  reader = Device { vendor: 0x0bda, product: 0x0158 }

  if quirks.resolve(layers, reader).is_set("fix_capacity") { Console.print("fixing its capacity") }
  for line in quirks.explain(layers, reader) { Console.print(line) }
  for line in quirks.lint_report(site) { Console.print(line) }
}
```
```
fixing its capacity
fix_capacity is set by defaults line 1 (0bda:0100-01ff)
uas is cleared by site line 1 (0bda:0000-0158)
site: line 1 (0bda:0000-0158) and line 2 (0bda:0158-ffff) disagree on uas for 0bda:0158
```

The package reads no files itself, so you pass it each layer's text. demo/main.stet is a longer example, with three layers beside it.

| Call | What it does |
|-|-|
| `Layer.parse(name, text)` | Loads a layer, or fails with the first bad line and what's wrong with it. You can also build a `Layer` from `Rule`s in code. |
| `Device.parse("0bda:0158")` | Reads a device as lsusb prints it. |
| `resolve(layers, device)` | Returns an `Answer`. Ask it `is_set(flag)`, or read its `decisions`, which give each flag's value and the positions of the layer and the rule that decided it. |
| `explain(layers, device)` | The same, as lines of text. |
| `lint(layer)` | Returns a `Conflict` for each pair of rules that share a device and disagree on a flag, with those devices and flags. |
| `lint_report(layer)` | The same, as lines of text. |
| `compare(old_layers, new_layers)` | Returns a `Comparison` of two stacks: its `changes`, each flag's `totals`, and the new rules that are `overridden`. Rules are given by position, as in an answer. |
| `compare_report(old_layers, new_layers)` | The same, as lines of text. |

## Writing a layer
    0bda:0100-01ff            +fix_capacity -uas   # A range of one vendor's products
    1b21-1b22:0000-ffff       +long_reset_delay    # Every 16-bit product of two vendors
    0bda:0129,0139,0150-015f  +no_autosuspend      # A list: two products and a range

Each line has vendors, a colon and products, and then the flags to set (`+`) or clear (`-`). Identifiers are hexadecimal, and a range includes both ends. A flag's name is made of ASCII letters, digits, `_`, `.` and `-`, and can't start with `-`. A `#` starts a comment, even in the middle of a word. Put no spaces in a range or a list.

The products can be a list, but the vendors can't. Each item is a product or a range, and gives a rule of its own, in the order written, with the line's vendors, flags and number. Items may come in any order, and may repeat or overlap, and they're never merged. An empty one, as in `0bda:0129,,0139`, is refused.

A report cites an item's rule with that item alone, as in `site line 3 (0bda:0139)`. If two or more items on one line have the same first and last product, however they're spelled, it gives each one's number too, as in `site line 1 item 2 (0bda:0150)`. The number counts all of the line's items from 1. It's kept in the rule's `item`, so it stays the same if your program reorders or drops rules. No other rule has one, even if its item overlaps another or is repeated on another line.

## Which rule decides
Each flag is decided separately, among the rules that match the device and name that flag. The highest layer wins, then the rule that matches the fewest devices (its number of vendors times its number of products), and then the later rule.

So a higher layer overrides only the flags that it names, and to turn a flag off, it has to clear it. A flag that no matching rule names has no decision, and counts as not set.

## Comparing two stacks
Before you ship a layer or take new defaults, ask which devices would behave differently:

```stet
import local/quirks { Layer }

fn main() {
  defaults = Layer.parse("defaults", "0bda:0100-01ff +fix_capacity +uas\n0bda:0180 -fix_capacity")
  distribution = Layer.parse("distribution", "0bda:0150 +uas")
  site = Layer.parse("site", "0bda:0000-0158 -uas\n0bda:0170-020f +fix_capacity")

  for line in quirks.compare_report([defaults], [defaults, distribution, site]) {
    Console.print(line)
  }
}
```
```
fix_capacity turns on for 0bda:0180: was cleared by defaults line 2 (0bda:0180), now set by site line 2 (0bda:0170-020f)
fix_capacity turns on for 0bda:0200-020f: had no rule, now set by site line 2 (0bda:0170-020f)
fix_capacity in all: 17 on, 0 off
uas turns off for 0bda:0100-0158: was set by defaults line 1 (0bda:0100-01ff), now cleared by site line 1 (0bda:0000-0158)
uas in all: 0 on, 89 off
distribution line 1 (0bda:0150) never decides uas
```

A flag changes for a device if it's set under one stack and not under the other. A cleared flag and one with no rule both count as not set, and nothing changes if only the deciding rule differs.

The last lines are for the overridden rules, which have a new flag that they decide for no device at all. A rule's flag is new unless the old stack has a rule with the same ranges that gives it the same value, in a layer of the same name. With no changes and no such rules, the report is empty.

## Limits
### What a layer can't hold
- An identifier has 32 bits, so the highest is ffffffff. That covers USB, PCI, HID and FireWire.
- There's no `*` for "any identifier", since how narrow it is would depend on the bus. Write `0000-ffff`.
- A line such as `0bda:0100 -01ff +uas` or `0bda:0029,0100 -01ff +uas` is refused as a split range, because its devices and its first flag, closed up, would also be devices. That goes for a real flag whose name happens to be hexadecimal too. To clear one such as `cdc` first on the line, write the product as a range of one: `0bda:0158-0158 -cdc`.
- A comment can't hold a vertical tab, a form feed, U+0085, U+2028 or U+2029. Some editors show those as line breaks, so a rule that followed one would look live and be left out. Such a line is refused.

### Slips that aren't caught
- A split range with a second slip can still load, as one product with an oddly named flag cleared. `0bda:0100 -01fg` and `0bda:0100 -01ff-uas` do, with flags named `01fg` and `01ff-uas`. So does one that runs backward, such as `0bda:01ff -0100`, or whose end is too large for an identifier. Likewise, `0bda:0129 +0139` sets a flag named `0139`.
- Flag names are case-sensitive, and there's no list of known flags, so a misspelled name is a new flag. An override of `-UAS` leaves `uas` set, and no report warns of it.

### What may surprise you
- A list can beat an exception that a range wouldn't, since each item is a rule that's as narrow as itself. After `0bda:0150 -uas`, the line `0bda:0150,0151 +uas` sets the flag for `0bda:0150`, but `0bda:0150-0151 +uas` leaves it cleared.
- The lint also lists a deliberate narrow exception to a wide rule, and there's no way to silence a pair.
- A line ends in LF, CR LF or CR, so CR CR LF counts as two line endings when lines are numbered.
- A rule doesn't record which text it came from, so if your program joins two loaded layers' rules into one layer, two of them can be cited alike. The positions in a `Decision` or a `Conflict` still tell them apart.
- Your own code panics if it makes a backward `IdRange`, by writing `IdRange { first, last }` or by assigning to one of its ends. `IdRange.between` returns none instead.

### Time and memory
No layer, list or stack is refused for its size, so a call can run out of memory. Each item of a list counts as a rule here.

**Loading** a list of a million items takes about 0.2 s, even if they repeat. Each rule has its own copy of the flags, so a list takes the memory that its items would on separate lines. One line with 10,000 items and 2,000 flags takes 1.4 GB.

**Resolving** looks at each rule once. For 100,000 rules it takes under a millisecond if few of them match, and 5 to 10 ms if they all do.

**The lint** is meant for tens of thousands of rules at most. It looks at each pair, so ten times the rules take a hundred times as long or more: about 0.1 s for 10,000 rules and 15 s for 100,000. Its time also grows with the flags on overlapping rules: 10,000 rules that all overlap and agree take about 0.5 s with one flag each, 3 s with five and 12 s with twenty. Its memory grows with the conflicts: 5,000 overlapping rules that set and clear a flag in turn have 6.25 million, and their report takes about 2 GB.

**A comparison** takes no longer for wider ranges. For each flag, it stops at every vendor where one of that flag's rules begins or ends, and goes through those of its rules that match that vendor. So it's slow when many rules for one flag each span many such stops, and each further flag on those rules costs as much again. Wide rules that cross can also make a long report, since 1,000 each way can give a million changes.

These times are for `compare_report` on two stacks of the same size, which have almost no device's rule in common. A wide rule here spans thousands of vendors, and names every flag. A busy machine can take nearly twice as long.

| Each stack | Time |
|-|-|
| 10,000 rules for single devices, of one vendor or of 10,000 | 0.03 s |
| The same with 50 flags on each rule, so that the report has a million lines | 1.4 s |
| 9,900 for single devices of one vendor, and 100 wide rules | 0.04 s |
| 9,900 for single devices of as many vendors, and 100 wide rules | up to 0.5 s |
| The same with 5 flags on each rule, or with 10 | up to 2.5 s, or 4.5 s |
| 9,000 for single devices of as many vendors, and 1,000 wide rules | up to 4.4 s |
| A million for single devices, and 10 wide rules | 6 s, and 1.1 GB |
| 10,000 wide rules that all overlap | 27 s |

## What's proved
These hold for any layers, any text and all identifier ranges. Each item of a list counts as a rule of its own. No call panics or runs forever, though one can run out of memory.

**Answers**
- `resolve` answers for exactly the flags that a matching rule names. Each is traced to one rule, which matches the device, gives the flag that value, and outranks every other matching rule that names it.
- An override is never beaten by a lower layer, and a new top layer changes nothing for the devices and flags that it isn't about. A general rule never beats an exception that's strictly inside it, in the same layer.

**The lint**
- `lint` lists a pair, once, exactly when the two rules share a device and give some flag opposite values. It names just those flags, each once, and the overlap of the two ranges, which is exactly the devices that are in both.
- If `lint_report` is empty, no two rules in the layer disagree about any device, and every rule gets its way unless a higher layer overrides it.

**Comparisons**
- Wherever a flag changes, exactly one of `compare`'s changes covers that device and flag, with the right direction and the two decisions that `resolve` gives. No change covers anything else, and a stack compared with itself has nothing to report.
- A change goes on through its vendors' products for as long as the same two rules decide, and neighboring vendors share one if they have the same products and deciding rules. Changes come in byte order of flag, then by first vendor, and then by first product. Each flag that changes has one total, in the same order, which adds up the devices in its changes each way.
- A rule is overridden for a flag exactly when the flag is new and no device's answer under the new stack traces it to that rule. Each such rule is listed once, in the stack's order, with those flags in byte order.

**Reports**
- `explain` has a line for each flag in the answer, in order of name, and `lint_report` has one for each conflict, in order. `compare_report` has one for each change, each flag's total right after its changes, and then one for each overridden rule. Each line gives the same flags, values and rules as the data, and there are no other lines.
- A device or a range is printed as text that means exactly that device or range in a layer. No two rules that were loaded from one text are cited alike, wherever a program moves them.

**Loading**
- `Layer.parse` succeeds exactly when every line is blank, a comment or a well-formed rule, as grammar.stet defines them. So it refuses the split ranges and the comments that are listed under "What a layer can't hold". `Device.parse` succeeds exactly when it's given two identifiers with a colon between them, and returns those.
- A loaded layer has exactly one rule for each item on each line, in the order written, and no others. Products without a comma are one item. Each rule has its line's number, that item as its products, and exactly the vendors and flags written there, so a line never decides a flag for a product that's in none of its items. A rule has its item's number exactly when that item is repeated on its line, and its citation shows the number in decimal.

**Errors**
- An error names the layer and the first bad line. Its `Problem` is true of that line, or of the bad device, and holds the very part that's at fault, as faults.stet defines it. A split range is blamed before anything else on its line, and only a list's first bad item is blamed. A comment is only blamed if there's no fault before it, and then for its first rare line break.
- An error's message begins with the layer's name as it was given, and the line's number in decimal. It quotes the whole of the part that's at fault, with each character as itself or by its code. It's one line of printable ASCII, if the layer's name is, so a layer's text can't act on a terminal through it.

The proofs about comparisons take the standard library's word that a sort asks only for the keys of the list's own items.

## What's only tested
- If a line has several faults, the leftmost is reported. That's proved only in the three cases above: a split range, a list's items and a comment.
- The words of an error's message, around the part that it quotes, are checked against examples.
- A device or a range is printed with at least four digits, in lower case, and a range of one as one identifier.
- A list of a million items loads within two seconds, and two stacks of 10,000 rules, with 100 wide ones and five flags, compare within five. slow/nested_comparison.stet times the slowest known case of that, and is run by hand. The other times and sizes above were only measured.
