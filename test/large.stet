// Loads, resolves and lints a layer that's far larger than a real quirk table, as a user would.
import quirks { Decision, Device, Layer }

const vendor_count = 200
const product_count = 100
const device_count = vendor_count * product_count

fn main() {
  // Each device has its own rule, and a last, wide one contradicts them all.
  var text = ""
  for vendor in 0..vendor_count {
    for product in 0..product_count { text.add("{vendor.hex(4)}:{product.hex(4)} +uas\n") }
  }

  text.add("0-ffffffff:0-ffffffff -uas\n")
  layers = [Layer.parse("large", text)]

  listed = quirks.resolve(layers, Device { vendor: 123, product: 45 }).decisions.get("uas")
  if listed != Decision { is_set: true, layer: 0, rule: 12_345 } {
    panic("a device's own rule should decide")
  }

  unlisted = quirks.resolve(layers, Device { vendor: 123, product: 100 }).decisions.get("uas")
  if unlisted != Decision { is_set: false, layer: 0, rule: device_count } {
    panic("the wide rule should decide for any other device")
  }

  pairs = quirks.lint(layers[0]).map(conflict => (Int(conflict.earlier), Int(conflict.later)))
  if pairs != List.filled_by(device_count, rule => (rule, device_count)) {
    panic("each device's rule should conflict with the wide one, and with no other")
  }

  wide = "line {device_count + 1} (0000-ffffffff:0000-ffffffff)"
  report = List.filled_by(device_count, rule => {
    device = "{(rule / product_count).hex(4)}:{(rule % product_count).hex(4)}"
    "large: line {rule + 1} ({device}) and {wide} disagree on uas for {device}"
  })

  if quirks.lint_report(layers[0]) != report {
    panic("the report should have a line for each pair")
  }
}
