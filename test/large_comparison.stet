// Compares two stacks of 10,000 rules, which has to take under five seconds, with 100 wide rules
// among them and up to five flags on every rule. All the rules are about the same flags and every
// one of them makes a change, so no work can be skipped.
import quirks { Layer }

const single_count = 9_900
const wide_count = 100
const five_flags: List<Text> = ["uas", "fix_capacity", "no_lpm", "slow", "wake"]

fn main() {
  for flag_count in [1, 5] {
    check_comparison(five_flags[..flag_count], n => "0bda:{n.hex(4)}")
    check_comparison(five_flags[..flag_count], n => "{n.hex(4)}:0158")
  }
}

// The old stack sets the flags for the even devices, and the new one for the odd. Both also have
// rules that span every vendor, each for its own products, which the old stack clears and the new
// one sets.
fn check_comparison(flags: [Text], device: fn(Int) -> Text) {
  old_layer = singles_and_wides(List.filled_by(single_count, n => device(2 * n)), flags, "-")
  new_layer = singles_and_wides(List.filled_by(single_count, n => device(2 * n + 1)), flags, "+")

  start = Clock.monotonic()
  report = quirks.compare_report([old_layer], [new_layer])
  elapsed = Clock.monotonic() - start
  if elapsed > 5s { panic("the comparison took {elapsed}") }

  if report != flags.sorted().flat_map(flag => expected_lines(flag, device)) {
    panic("the report should have a line for each rule's change")
  }
}

fn expected_lines(flag: Str, device: fn(Int) -> Text) -> List<Text> {
  var expected = List<Text>()
  for n in 0..wide_count {
    rule = "site line {single_count + n + 1} ({wide_range(n)})"
    expected.push("{flag} turns on for {wide_range(n)}: was cleared by {rule}, now set by {rule}")
  }

  for n in 0..2 * single_count {
    rule = "site line {n / 2 + 1} ({device(n)})"
    expected.push(
      if n % 2 == 0 {
        "{flag} turns off for {device(n)}: was set by {rule}, now has no rule"
      } else {
        "{flag} turns on for {device(n)}: had no rule, now set by {rule}"
      }
    )
  }

  // The single devices come after the wide ranges, unless their vendor is 0.
  if device(0).starts_with("0000:") { expected.insert(0, expected.remove(wide_count)) }

  on = single_count + wide_count * 0x100 * (1 << 32)
  expected.push("{flag} in all: {on} on, {single_count} off")
  expected
}

fn singles_and_wides(devices: [Text], flags: [Text], wide_sign: Str) -> Layer {
  singles = devices.map(device => "{device} +{flags.join(" +")}")
  wide_flags = flags.map(flag => "{wide_sign}{flag}").join(" ")
  wides = List.filled_by(wide_count, n => "{wide_range(n)} {wide_flags}")
  Layer.parse("site", (singles + wides).join("\n"))
}

fn wide_range(n: Int) -> Text {
  first = 0x1_0000 + n * 0x200
  "0000-ffffffff:{first.hex(4)}-{(first + 0xff).hex(4)}"
}
