# Notes

## Open questions
None.

## Rules that must always hold
1. A rule only affects the devices in its ranges, and only the flags that it names.
2. An override is never beaten by a lower layer, however narrow the rule there is.
3. Within a layer, the narrowest matching rule decides a flag, and the later rule wins a tie.
4. Every flag that a matching rule names is in the answer, traced to the one rule that decided it.
5. The lint lists a pair, once, exactly when the two rules share a device and give some flag opposite values.
6. `explain` leaves out no flag that `resolve` decided, and `lint_report` leaves out no conflict that `lint` found.
7. A layer loads whole, or is refused with an error that names its first bad line. A line that can't be read is never skipped. A line whose only slip is a stray space in a range that runs forward is refused, and never cut down to one product, whether the range is alone or in a list. A comment that holds a vertical tab, a form feed, U+0085, U+2028 or U+2029 is refused too, so no rule vanishes behind one.
8. A line that loads gives exactly one rule for each of its items, in the order written. Each has that item as its products, and exactly the vendors and flags on the line, so the line never affects a product that's in none of its items.
9. An error's message gives the layer's name as it was given, the bad line's number in decimal, and the whole of the word at fault. It's one line of printable ASCII, if the layer's name is.
10. A comparison never disagrees with asking about a device. Wherever a flag changes, exactly one change covers that device and flag, and cites the rules that the two answers do. No change covers anything else.
11. A new flag of a rule is listed as never decided by it exactly when no device's answer under the new stack traces that flag to that rule.
12. No two rules that were loaded from one text are cited alike, and an item's number leads to the very item that gave the rule. The number has no bearing on which layers load, which rule decides, or which conflicts, changes and overridden rules are listed.

## Other rules
### Loading
- A line is refused if it has no flags, or both sets and clears one. Repeating a flag with the same sign is allowed.
- An identifier may start with `0x`.
- One or two byte order marks at the start of a layer are ignored. A third is part of the first line.
- Outside a comment, a form feed is white space, and a vertical tab, U+0085, U+2028 or U+2029 is part of a word, which it makes a bad one. None of them counts as a line when lines are numbered.

### Errors
- A comma at either end of a list, or two together, is refused as a missing item, and the error quotes the whole word, vendors included. Any other bad item gets the error that it would get alone. `0bda:` has no comma, so its fault is an empty identifier.
- A comma among the vendors, or in a device that's asked about, makes a bad identifier.
- The error for a split range quotes its two words as written, with one space between them, whatever white space the line has there. If the list goes on after the space, as in `0bda:0100 -01ff,0200`, the second word can't be a flag, and is refused as a bad one.
- An error's message shows any character of the quoted word that isn't printable ASCII by its code, as in `'\u{feff}0bda'`. The `Problem` holds the word as it was written.

### Answers and reports
- Conflicts come in order of their earlier rule, and then of their later one.
- An explanation's lines, and the flags in a conflict's line, are in byte order of name, so capitals come first.
- A layer's name, and the name of a flag that was built in code, come from the calling program, and are printed as they're given.
- A report cites a rule by its line, or by its number, from 1, if it was built in code. A rule with no line is cited that way even if it has an item's number.

### Comparisons
- A change is formed from runs. For one flag and one vendor, a run is a longest stretch of consecutive products for which the flag changes, with one old deciding rule (or none) and one new (or none). The runs of consecutive vendors are joined, as far as they go, if they have the same first product, last product and deciding rules. Nothing else is joined, and two rules that read alike are still two rules.
- A flag's total is exact, and the report gives it in decimal.
- A rule that decides a flag for some device isn't overridden for that flag, even if its decision changes nothing.
- Line numbers, item numbers and positions don't matter to whether a rule's flag is new, so a second copy of an old rule isn't new. Every flag in a renamed layer is, unless an old layer of that name had it.
- Two stacks of 10,000 rules compare within five seconds, for one vendor or for thousands, if up to 100 of each stack's rules are wide, the rest are for single devices, and every rule has up to five flags. Beyond that, README.md's measured times are enough.
