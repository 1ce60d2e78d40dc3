// Loads one line that lists a million products, since a list has no limit.
import quirks { Decision, Device, Layer }

const item_count = 1_000_000

fn main() {
  list = List.filled_by(item_count, n => (2 * n).hex(4)).join(",")
  layer = Layer.parse("large", "0bda:{list} -uas +fix_capacity")
  if layer.rules.size != item_count { panic("each item should have a rule") }

  last = Device { vendor: 0xbda, product: u32(2 * (item_count - 1)) }
  decision = quirks.resolve([layer], last).decisions.get("uas")
  if decision != Decision { is_set: false, layer: 0, rule: item_count - 1 } {
    panic("the last item's rule should decide for its product")
  }

  between = Device { ..last, product: last.product - 1 }
  if not quirks.explain([layer], between).is_empty() {
    panic("a product between two items should have no flags")
  }
}
