// Shows what replacing one stack of layers with another would do.

part of quirks

pub data Comparison {
  // In byte order of flag, then by first vendor, and then by first product.
  changes: List<Change>,

  // One for each flag that changes, in the same order.
  totals: List<Total>,

  // Lowest layer first, and then in their layer's order.
  overridden: List<Overridden>,
}

// How many devices a flag turns on for, and off for. Either can be as much as 2^64.
pub data Total { flag: Flag, on: i128, off: i128 }

// Compares two stacks, each with its lowest layer first. They may differ in any way.
pub fn compare(old_layers: [Layer], new_layers: [Layer]) -> Comparison {
  changes = changes_between(old_layers, new_layers)
  totals = totals_of(changes)
  Comparison { changes, totals, overridden: overridden_rules(old_layers, new_layers) }
}

// Each flag's changes have to be next to each other.
fn totals_of(changes: [Change]) -> List<Total> {
  var totals = List<Total>()
  for change in changes {
    if not (totals.last() is some(total) and total.flag == change.flag) {
      totals.push(Total { flag: change.flag, on: 0, off: 0 })
    }

    edit total = totals[totals.size - 1]
    count = change.devices.device_count()
    if change.turns_on { total.on += count } else { total.off += count }
  }

  totals
}
