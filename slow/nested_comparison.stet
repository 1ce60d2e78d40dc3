// The slowest comparison that we know of among those that have to take under five seconds. It takes
// two, or twice that on a busy machine, so the gate doesn't run it. Time it alone:
//
//     stet build slow/nested_comparison.stet -o tmp/nested && tmp/nested
import quirks { Layer }

const single_count = 9_900
const wide_count = 100
const flags: List<Text> = ["uas", "fix_capacity", "no_lpm", "slow", "wake"]

fn main() {
  old_layer = nested_layer(0, "-")
  new_layer = nested_layer(1, "+")

  start = Clock.monotonic()
  report = quirks.compare_report([old_layer], [new_layer])
  elapsed = Clock.monotonic() - start
  Console.print("{report.size} lines in {elapsed}")
  if elapsed > 5s { panic("the comparison took too long") }

  // The new stack sets each flag for all of its widest range, but for its own single devices. The
  // old one had already set it for its single devices.
  on = (1 << 32) * (0x1_0000 - 16) - 2 * single_count
  totals = report.filter(line => line.contains(" in all: "))
  if totals != flags.sorted().map(flag => "{flag} in all: {on} on, 0 off") {
    panic("each flag should turn on for the rest of the widest range")
  }
}

// Each single device has a vendor of its own, with a gap on either side. The wide rules are nested,
// and their ends fall between those of the other stack.
fn nested_layer(side: Int, wide_sign: Str) -> Layer {
  singles = List.filled_by(single_count, n => {
    device = "{(4 * n + 2 * side).hex(4)}:{(8 + n * 7919 % 0xfff0).hex(4)}"
    line_of(device, if wide_sign == "+" { "-" } else { "+" })
  })

  wides = List.filled_by(wide_count, n => {
    margin = 16 * n + 8 * side
    line_of("0000-ffffffff:{margin.hex(4)}-{(0xffff - margin).hex(4)}", wide_sign)
  })

  Layer.parse("site", (singles + wides).join("\n"))
}

fn line_of(devices: Str, sign: Str) -> Text {
  "{devices} {flags.map(flag => "{sign}{flag}").join(" ")}"
}
