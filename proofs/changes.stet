// Shows that laying two sweeps side by side finds each change once, and at its full size.

part of quirks

// What `are_in_order` asks of the changes to one flag: that they're in order of their devices, and
// no two overlap or could be joined.
spec fn are_in_device_order(changes: [Change]) -> Bool {
  every j in 0..changes.size {
    every i in 0..j { is_apart_and_before(changes[i], changes[j]) }
  }
}

// Whether these positions are in order of product, and include each change that stops just short of
// this vendor.
spec fn are_neighbors(positions: [Size], changes: [Change], vendor: Int) -> Bool {
  (every at in positions { at < changes.size })
    and (every at, change in changes {
      if change.devices.vendors.last + 1 == vendor { positions.has(at) }
    })
    and every j in 0..positions.size {
      every i in 0..j {
        changes[positions[i]].devices.products.first < changes[positions[j]].devices.products.first
      }
    }
}

// Whether a change stops short of these vendors, or else takes them in, but only before this
// product.
spec fn is_behind(change: Change, vendors: IdRange, product: Int) -> Bool {
  change.devices.vendors.last < vendors.first
    or (change.devices.vendors.first <= vendors.first
      and change.devices.vendors.last == vendors.last
      and change.devices.products.last < product)
}

// Whether the difference became a new change, or made one longer, and nothing else was touched.
spec fn is_added(
  earlier: [Change],
  changes: [Change],
  flag: Flag,
  vendors: IdRange,
  difference: Difference,
) -> Bool {
  Difference { products, before, after } = difference
  changes
      == earlier + [
        Change {
          flag,
          turns_on: is_on(after),
          devices: DeviceRange { vendors, products },
          before,
          after,
        },
      ]
    or any at in 0..earlier.size {
      it = earlier[at]
      it.devices.vendors.last + 1 == vendors.first
        and difference_in(it) == difference
        and changes == earlier.with_item_at(at, Change {
          ..it,
          devices: DeviceRange {
            vendors: IdRange { first: it.devices.vendors.first, last: vendors.last },
            products,
          },
        })
    }
}

// Whether each difference became a new change or made one longer, and nothing else was touched.
spec fn are_added(
  earlier: [Change],
  changes: [Change],
  flag: Flag,
  vendors: IdRange,
  found: [Difference],
) -> Bool {
  earlier.size <= changes.size
    and (every at, change in changes {
      if at < earlier.size {
        change == earlier[at]
          or (is_continued(earlier[at], change, vendors) and found.has(difference_in(change)))
      } else {
        change.flag == flag
          and change.turns_on == is_on(change.after)
          and change.devices.vendors == vendors
          and found.has(difference_in(change))
      }
    })
    and every difference in found {
      any change in changes {
        change.devices.products == difference.products
          and change.devices.vendors.first <= vendors.first
          and change.devices.vendors.last == vendors.last
      }
    }
}

// Whether a change that stopped just short of these vendors now takes them in.
spec fn is_continued(earlier: Change, change: Change, vendors: IdRange) -> Bool {
  earlier.devices.vendors.last + 1 == vendors.first
    and change.devices.vendors.first == earlier.devices.vendors.first
    and change.devices.vendors.last == vendors.last
    and change.flag == earlier.flag
    and change.turns_on == earlier.turns_on
    and difference_in(change) == difference_in(earlier)
}

spec fn difference_in(change: Change) -> Difference {
  Difference { products: change.devices.products, before: change.before, after: change.after }
}

spec fn is_sound(change: Change, old_bids: [Bid], new_bids: [Bid]) -> Bool {
  change.turns_on == is_on(change.after)
    and every vendor in change.devices.vendors.first..=change.devices.vendors.last {
      is_difference(difference_in(change), old_bids, new_bids, vendor)
    }
}

// Whether the flag changes by these decisions for each of these products, and for neither neighbor.
spec fn is_difference(
  difference: Difference,
  old_bids: [Bid],
  new_bids: [Bid],
  vendor: Int,
) -> Bool {
  opaque
  Difference { products, before, after } = difference
  is_on(before) != is_on(after) and every product in products.first - 1..=products.last + 1 {
    holds(products, product)
      == (winner(old_bids, vendor, product) == before
        and winner(new_bids, vendor, product) == after)
  }
}

spec fn differs(old_bids: [Bid], new_bids: [Bid], vendor: Int, product: Int) -> Bool {
  opaque
  is_on(winner(old_bids, vendor, product)) != is_on(winner(new_bids, vendor, product))
}

spec fn is_listed(changes: [Change], vendor: Int, product: Int) -> Bool {
  any change in changes {
    holds(change.devices.vendors, vendor) and holds(change.devices.products, product)
  }
}

spec fn are_found_up_to(changes: [Change], old_bids: [Bid], new_bids: [Bid], end: Int) -> Bool {
  every vendor in 0..end {
    every product in 0..=last_id {
      if differs(old_bids, new_bids, vendor, product) { is_listed(changes, vendor, product) }
    }
  }
}

spec fn are_differences(
  found: [Difference],
  old_bids: [Bid],
  new_bids: [Bid],
  vendor: Int,
) -> Bool {
  (every difference in found { is_difference(difference, old_bids, new_bids, vendor) })
    and every product in 0..=last_id {
      if differs(old_bids, new_bids, vendor, product) {
        any difference in found { holds(difference.products, product) }
      }
    }
}

// Whether the list has, in order, each overlap before `end` of an old run and a new one that
// differ.
spec fn are_differences_up_to(
  found: [Difference],
  old_runs: [Run],
  new_runs: [Run],
  end: Int,
) -> Bool {
  (every difference in found {
    difference.products.last < end and any i in 0..old_runs.size {
      any j in 0..new_runs.size { is_overlap(difference, old_runs[i], new_runs[j]) }
    }
  })
    and (every at in 1..found.size { found[at - 1].products.last < found[at].products.first })
    and every old_run in old_runs {
      every new_run in new_runs {
        first = max(old_run.products.first, new_run.products.first)
        if first < end
            and first <= min(old_run.products.last, new_run.products.last)
            and is_on(old_run.decision) != is_on(new_run.decision) {
          any difference in found { is_overlap(difference, old_run, new_run) }
        }
      }
    }
}

spec fn is_overlap(difference: Difference, old_run: Run, new_run: Run) -> Bool {
  difference.products.first == max(old_run.products.first, new_run.products.first)
    and difference.products.last == min(old_run.products.last, new_run.products.last)
    and difference.before == old_run.decision
    and difference.after == new_run.decision
    and is_on(difference.before) != is_on(difference.after)
}

proof fn differences_hold(
  found: [Difference],
  old_runs: [Run],
  new_runs: [Run],
  old_bids: [Bid],
  new_bids: [Bid],
  vendor: Int,
) {
  require is_split_up_to(old_runs, last_id + 1) and agree(old_runs, old_bids, vendor)
  require is_split_up_to(new_runs, last_id + 1) and agree(new_runs, new_bids, vendor)
  require are_differences_up_to(found, old_runs, new_runs, last_id + 1)

  claim are_differences(found, old_bids, new_bids, vendor)

  prove every difference in found { is_difference(difference, old_bids, new_bids, vendor) }

  prove every product in 0..=last_id {
    if differs(old_bids, new_bids, vendor, product) {
      any difference in found { holds(difference.products, product) }
    }
  } by {
    some_run_holds(old_runs, last_id + 1, product)
    some_run_holds(new_runs, last_id + 1, product)
  }
}

// What's true of the bids is true of the layers that they came from.
proof fn changes_hold(
  changes: [Change],
  old_bids: [Bid],
  new_bids: [Bid],
  old_layers: [Layer],
  new_layers: [Layer],
  flag: Flag,
) {
  require are_bids(old_bids, old_layers, flag) and are_bids(new_bids, new_layers, flag)
  require every change in changes { change.flag == flag and is_sound(change, old_bids, new_bids) }
  require are_found_up_to(changes, old_bids, new_bids, last_id + 1)

  claim every change in changes { is_accurate_change(old_layers, new_layers, change) }
  claim has_changes_to(old_layers, new_layers, changes, flag)

  prove every device: Device {
    is_winner(old_bids, old_layers, flag, device) and is_winner(new_bids, new_layers, flag, device)
  } by {
    winner_decides(old_bids, old_layers, flag, device)
    winner_decides(new_bids, new_layers, flag, device)  // The same goes for the new stack.
  }

  prove every change in changes {
    is_difference(difference_in(change), old_bids, new_bids, change.devices.vendors.first)
  }

  prove every device: Device {
    differs(old_bids, new_bids, device.vendor, device.product)
      == (is_set_under(old_layers, device, flag) != is_set_under(new_layers, device, flag))
  }
}
