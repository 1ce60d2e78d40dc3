// A program that uses the package. It loads three layers, asks about some devices, and lints the
// site's layer.
import quirks { Device, Layer }

const defaults_text: Str = embed "defaults.quirks"
const distribution_text: Str = embed "distribution.quirks"
const site_text: Str = embed "site.quirks"

fn main() {
  site = Layer.parse("site", site_text)
  layers = [
    Layer.parse("defaults", defaults_text),
    Layer.parse("distribution", distribution_text),
    site,
  ]

  // A driver only needs to know whether a flag is set.
  controller = Device { vendor: 0x1b21, product: 0x1042 }
  delay = if quirks.resolve(layers, controller).is_set("long_reset_delay") { 500ms } else { 50ms }
  Console.print("{controller} gets {delay} to reset")

  // A maintainer wants to know why.
  for device in [Device.parse("0bda:0158"), Device.parse("0bda:0180")] {
    Console.print("{device}")
    for line in quirks.explain(layers, device) { Console.print("  {line}") }
  }

  for line in quirks.lint_report(site) { Console.print(line) }
}
