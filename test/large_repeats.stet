// Loads and compares long lists in which every product is written twice, so that every item needs
// its number.
import quirks { Device, Layer }

fn main() {
  check_loading()
  check_comparison()
}

// A million items have to load within two seconds.
fn check_loading() {
  text = twice_over(500_000)

  start = Clock.monotonic()
  layer = Layer.parse("site", text)
  elapsed = Clock.monotonic() - start
  if elapsed > 2s { panic("loading took {elapsed}") }

  if layer.rules.map(rule => rule.item else 0) != List.filled_by(1_000_000, at => at + 1) {
    panic("each item should have a rule with its number")
  }

  explanation = quirks.explain([layer], Device.parse("0bda:0000"))
  if explanation != ["uas is set by site line 1 item 500001 (0bda:0000)"] {
    panic("the product's second item should decide")
  }
}

// 10,000 items have to compare within five seconds.
fn check_comparison() {
  layer = Layer.parse("site", twice_over(5_000))

  start = Clock.monotonic()
  report = quirks.compare_report([], [layer])
  elapsed = Clock.monotonic() - start
  if elapsed > 5s { panic("the comparison took {elapsed}") }

  changes = List.filled_by(5_000, n => {
    device = "0bda:{n.hex(4)}"
    "uas turns on for {device}: had no rule, now set by site line 1 item {5_001 + n} ({device})"
  })

  overridden = List.filled_by(5_000, n => {
    "site line 1 item {n + 1} (0bda:{n.hex(4)}) never decides uas"
  })

  if report != changes + ["uas in all: 5000 on, 0 off"] + overridden {
    panic("each product's second item should set the flag, and its first should never decide it")
  }
}

fn twice_over(product_count: Size) -> Text {
  products = List.filled_by(product_count, n => n.hex(4)).join(",")
  "0bda:{products},{products} +uas"
}
