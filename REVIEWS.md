# Reviews

## 2027-01-07, at 912711b
**No bug found.**

### What I tried
I added the package to a program of my own, as README.md says, and compared it with a separate model of the documented rules. They never differed.
- **Loading:** 150,000 layers with lists, most of them damaged by stray commas, spaces, dashes, colons, line breaks, byte order marks and look-alike characters. I compared the rules or the whole message, so this covers which of several faults is reported.
- **Reports:** 6,000 comparisons, 60,000 explanations and 4,466 lints, line for line. They had many ties, repeated and overlapping items, empty layers, layers of one name, reordered stacks, and identifiers at 0, 2^31 and ffffffff.
- **The five seconds:** 31 shapes of 9,900 single devices and 100 wide rules, with five flags on each. The wide rules were nested, staggered, crossing or random. The slowest took 2.8 s, and slow/nested_comparison.stet took 2.6 and 3.0 s.
- **By hand:** README.md's two programs, a list of a million items, a total of 2^64 devices, and rules built in code with odd names, no flags or a negative line.

### For the owner to decide
None of these breaks a written rule, but each could hurt a user. The likeliest to matter come first.

1. **A list can beat an exception that a range wouldn't.** After `0bda:0150 -uas`, the line `0bda:0150-0151 +uas` leaves `uas` cleared for `0bda:0150`, but `0bda:0150,0151 +uas` sets it. The item ties with the exception, and is later. That's what the ticket asks. The lint lists the pair either way, so only a comparison shows the difference.
2. **A split range with a second slip loads without warning.** `0bda:0100 -01fg +uas` loads as the one product `0100`, with a flag named `01fg` cleared. The lint is empty, and `0bda:0101` has no flags. The same goes for `-O1ff` with a letter O, and for the two cases that README.md names: `0bda:01ff -0100` and `0bda:0100 -1ffffffff`. So does `0bda:0129 +0139 +uas`, which sets a flag named `0139`. Should a flag's name be allowed to start with a digit?
3. **A repeated item makes a comparison seem to contradict itself.** Against an empty stack, `0bda:0150,0150 +uas` gives the report below. Its last line is about the first copy, but a maintainer could take it to mean that line 1 can be deleted.
   ```
   uas turns on for 0bda:0150: had no rule, now set by site line 1 (0bda:0150)
   uas in all: 1 on, 0 off
   site line 1 (0bda:0150) never decides uas
   ```
   The lint likewise prints one line twice for that list against `0bda:0150 -uas`. Two loaded layers that a program joins into one can give `line 1 (0001:0001) and line 1 (0001:0001) disagree`.
4. **Moving a range in code can panic.** For products `1-2`, setting `first = 5` and then `last = 6` ends the program at the first assignment. README.md warns of it.
5. **A small text can cost a lot.** This matters if layers ever come from someone who isn't trusted.
   - One line of 61 KB, with 10,000 items and 2,000 flags, takes 1.4 GB to load.
   - The lint takes 21 s on one line of 100,000 items, though none conflict. By README.md's rule, the million items that load in 0.2 s would take over half an hour. I didn't run that.
   - Comparing two stacks of 10,000 nested wide rules took 42 s, where README.md gives 27 s for rules that all overlap.

## 2027-01-07, at 5f64a58
**No bug found.** The code is the same as in the review above, so I looked where that one didn't.

### What I tried
- **Large stacks:** 120 comparisons of 300 to 20,000 rules a stack, in up to 300 layers, since the proofs trust the standard library's sorts. Half had a shuffled and slightly edited copy as the new stack. All 439,475 lines agreed with a separate model.
- **The five seconds:** about 80 shapes, most from a search for the slowest. They varied the vendors' spacing and order, the signs, and the wide rules' order, and some had 10,000 layers, 200-byte names or 50,000 different flags. The slowest run took 4.2 s.
- **Long text:** 20 million line endings, a 40 MB comment, an identifier with 20 million leading zeros, five million commas, and a million flags on one line. Each loaded or was refused in about half a second or less. Explaining a device under 200,000 layers took 0.2 s.
- **Odd text:** some 50 layers by hand, such as two files run together, a file cut short, control characters, other languages' comments, and identifiers that overflow 64 bits.
- **As a dependency:** a caller under `must not panic` passes `stet release`, and prints the same as under `stet run`. `stet prove deps` passes. That caller edited one rule of a list (the others kept their flags), reversed a layer, mixed loaded rules with one built in code, stacked a layer twice, and compared in both directions.

### For the owner to decide
None of these breaks a written rule. The five points above still stand.

1. **A misspelled override does nothing, and nothing says so.** Over defaults of `0bda:0100-01ff +fix_capacity +uas`, a site of `0bda:0158 -UAS` leaves `uas` set. The lint and the comparison are both empty, as the comparison's ticket asked. A file cut short at `0bda:0100-01ff +fix_cap` loads too. Should a comparison mention a flag's name that the old stack never uses?
2. **One misplaced space can still cut a range down.** `0bda:0100 -01ff-uas`, for `0bda:0100-01ff -uas`, loads as one product with a flag named `01ff-uas` cleared. Refusing names that start with a digit, as point 2 above asks, would catch this one.
3. **The five seconds have little to spare.** slow/nested_comparison.stet took 3.6 to 3.8 s in five runs with nothing else of mine running, where README.md gives 2.5 s. The same nested rules, with single devices at random vendors, took 3.8 to 4.1 s in turn with those runs.
4. **The lint's cost also grows with flags and conflicts, which README.md doesn't say.** 10,000 rules that all overlap and agree take 0.7 s with one flag each, 4 s with five and 18 s with twenty. 5,000 overlapping rules that set and clear `uas` in turn give 6.25 million lines, and take 1.5 GB.
5. **One line can make a comparison slow.** Each item of a list such as `0000-ffff:0000,0004,0008` is a wide rule. With 1,000 items, 9,000 single devices and five flags in each stack, a comparison took 16 s. With 5,000 of each it took 43 s, and 16 s for that stack against itself.
6. **Lines that end in CR CR LF count twice.** Converting a file to CR LF twice can give that. It loads the right rules, but a slip on what `grep -n` calls line 3 is reported at line 5.
