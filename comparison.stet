// Shows what replacing one stack of layers with another would do.

part of quirks

pub data Comparison {
  // In byte order of flag, then by first vendor, and then by first product.
  changes: List<Change>,

  // One for each flag that changes, in the same order.
  totals: List<Total>,

  // Lowest layer first, and then in their layer's order.
  overridden: List<Overridden>,
}

// How many devices a flag turns on for, and off for. Either can be as much as 2^64.
pub data Total { flag: Flag, on: i128, off: i128 }

// Compares two stacks, each with its lowest layer first. They may differ in any way.
pub fn compare(old_layers: [Layer], new_layers: [Layer]) -> Comparison {
  // Each change is real and as wide as it can be, none is missed, and none is listed twice.
  claim every change in result.changes { is_accurate_change(old_layers, new_layers, change) }
  claim every flag: Flag { has_changes_to(old_layers, new_layers, result.changes, flag) }
  claim are_in_order(result.changes)

  claim are_totals(result.totals, result.changes)

  // Each of these rules is overridden for just the flags given, and no such rule is missed.
  claim every overridden in result.overridden {
    is_accurate_overridden(old_layers, new_layers, overridden)
  }

  claim has_overridden_up_to(old_layers, new_layers, result.overridden, new_layers.size, 0)
  claim are_in_stack_order(result.overridden)

  changes = changes_between(old_layers, new_layers)
  totals = totals_of(changes)
  Comparison { changes, totals, overridden: overridden_rules(old_layers, new_layers) }
}

fn totals_of(changes: [Change]) -> List<Total> {
  proved require are_in_order(changes)

  claim are_totals(result, changes)

  var totals = List<Total>()
  for at, change in changes {
    invariant are_totals(totals, changes[..at])
    invariant (at == 0) == totals.is_empty()
    invariant if at > 0 { totals[totals.size - 1].flag == changes[at - 1].flag }
    invariant every total in totals { 0 <= total.on <= at << 64 and 0 <= total.off <= at << 64 }

    if not (totals.last() is some(total) and total.flag == change.flag) {
      prove every done in changes[..at] { done.flag < change.flag }
      prove devices_turned(changes[..at], change.flag, true) == 0
        and devices_turned(changes[..at], change.flag, false) == 0
      totals.push(Total { flag: change.flag, on: 0, off: 0 })
    }

    edit total = totals[totals.size - 1]
    count = change.devices.device_count()
    if change.turns_on { total.on += count } else { total.off += count }
  }

  totals
}

// Claims are written in terms of these definitions, which the code never calls.

// Whether there's one total for each flag that changes, in order, which adds up its changes'
// ranges.
pub spec fn are_totals(totals: [Total], changes: [Change]) -> Bool {
  (every total in totals {
    total.on == devices_turned(changes, total.flag, true)
      and total.off == devices_turned(changes, total.flag, false)
      and any change in changes { change.flag == total.flag }
  })
    and (every change in changes {
      any total in totals { total.flag == change.flag }
    })
    and every j in 0..totals.size {
      every i in 0..j { totals[i].flag < totals[j].flag }
    }
}

pub spec fn devices_turned(changes: [Change], flag: Flag, on: Bool) -> Int {
  changes.sum(change => if change.flag == flag and change.turns_on == on {
    breadth(change.devices)
  } else {
    0
  })
}
