# Notes

## Open questions
None.

## Rules that must always hold
1. A rule only affects the devices in its ranges, and only the flags that it names.
2. My override is never beaten by a lower layer, however narrow the rule there is.
3. Within a layer, the narrowest matching rule decides a flag, and the later rule wins a tie.
4. Every flag that a matching rule names is in the answer, traced to the one rule that decided it.
5. The lint lists a pair, once, exactly when the two rules share a device and give some flag opposite values.
6. A layer loads whole or not at all. A line that can't be read is never skipped.
7. A loaded rule has exactly the ranges and flags that are written on its line.
8. `explain` leaves out no flag that `resolve` decided, and `lint_report` leaves out no conflict that `lint` found.
9. A stray space never cuts a range that runs forward down to one product. The layer is refused whole, and the error names its first bad line.
10. A rule never vanishes into a comment behind a vertical tab, a form feed, U+0085, U+2028 or U+2029. The layer is refused whole, and the error names its first bad line.
11. An error's message gives the layer's name as it was given, the bad line's number in decimal, and the whole of the word at fault. It's one line of printable ASCII, if the layer's name is.

## Other rules
- A higher layer overrides only the flags that it names. Only the rules that set or clear a flag count for it, both to pick the layer and within it. To turn a flag off, clear it.
- The narrowest rule is the one that matches the fewest devices: its number of vendors times its number of products. Neither range counts for more than the other.
- An identifier has 32 bits, which covers USB, PCI, HID and FireWire.
- The lint is meant for tens of thousands of rules at most, and compares every pair. Larger layers aren't refused. README.md has the timings.
- The lint also lists a deliberate narrow exception to a wide rule, as SPEC.md's wording requires. There's no way to silence a pair.
- Conflicts come in order of their earlier rule, and then of their later one.
- An explanation's lines, and the flags in a conflict's line, are in byte order of name, so capitals come first.
- A flag that no matching rule names has no decision, and counts as not set.
- Flag names are case-sensitive, and there's no list of known flags, so a misspelled name is a new flag.
- A line is refused if it has no flags, or both sets and clears one. Repeating a flag with the same sign is allowed.
- If a line has several faults, the error is about the leftmost.
- The error for a split range quotes its two words as written, with one space between them, whatever white space the line has there.
- Outside a comment, a form feed is white space, and a vertical tab, U+0085, U+2028 or U+2029 is part of a word, which it makes a bad one. None of them counts as a line when lines are numbered.
- An error's message shows any character of the quoted word that isn't printable ASCII by its code, as in `'\u{feff}0bda'`. The `Problem` holds the word as it was written.
- A layer's name, and the name of a flag that was built in code, come from the calling program, and are printed as they're given.
- There's no `*` for "any identifier", since how narrow it is would depend on the bus. Write `0000-ffff`.
- An identifier may start with `0x`. Lines may end in LF, CR LF or CR, and a leading byte order mark is ignored, even if it's doubled.
- A report cites a rule by its line, or by its number, from 1, if it was built in code. A rule doesn't record which text it came from, so if a program joins two loaded layers' rules into one layer, two of them can be cited by the same line. The positions in a `Decision` or a `Conflict` still tell them apart.
