// Finds the devices for which a flag is set under one stack of layers and not under another.

part of quirks

// A flag turns on, or off, for every device in a range.
pub data Change {
  flag: Flag,
  turns_on: Bool,
  devices: DeviceRange,

  // What `resolve` decides for each of those devices, under the old stack and under the new. It's
  // none if no matching rule names the flag.
  before: Decision?,
  after: Decision?,
}

// A longest run of one vendor's products for which a flag changes, by the same two decisions.
data Difference { products: IdRange, before: Decision?, after: Decision? }

// Lists the changes in byte order of flag, then by first vendor, and then by first product.
fn changes_between(old_layers: [Layer], new_layers: [Layer]) -> List<Change> {
  claim every change in result { is_accurate_change(old_layers, new_layers, change) }
  claim every flag: Flag { has_changes_to(old_layers, new_layers, result, flag) }
  claim are_in_order(result)

  old_bids = bids_by_flag(old_layers)
  new_bids = bids_by_flag(new_layers)
  flags = flags_in(old_bids, new_bids)

  var changes = List<Change>()
  for at, flag in flags {
    invariant every change in changes {
      is_accurate_change(old_layers, new_layers, change) and at > 0 and change.flag <= flags[at - 1]
    }

    invariant every done in 0..at { has_changes_to(old_layers, new_layers, changes, flags[done]) }

    found = changes_to(flag, bids_for(old_bids, flag), bids_for(new_bids, flag))
    proof changes_hold(
      found,
      bids_in(old_bids, flag),
      bids_in(new_bids, flag),
      old_layers,
      new_layers,
      flag,
    )
    changes.append(found)
  }

  changes
}

fn flags_in(old_bids: Map<Flag, List<Bid>>, new_bids: Map<Flag, List<Bid>>) -> List<Flag> {
  claim every flag: Flag {
    result.has(flag) == (old_bids.has(flag) or new_bids.has(flag))
  }

  claim every at in 1..result.size { result[at - 1] < result[at] }

  (old_bids.keys() + new_bids.keys().filter(flag => not old_bids.has(flag))).sorted()
}

fn bids_for(by_flag: Map<Flag, List<Bid>>, flag: Flag) -> [Bid] {
  claim result == bids_in(by_flag, flag)

  if by_flag.get(flag) is some(bids) { bids } else { [] }
}

// Lists one flag's changes, by first vendor and then by first product. It sweeps through both
// stacks' vendors in step, and compares their runs wherever either sweep stops.
fn changes_to(flag: Flag, old_bids: [Bid], new_bids: [Bid]) -> List<Change> {
  claim every change in result { change.flag == flag and is_sound(change, old_bids, new_bids) }
  claim are_found_up_to(result, old_bids, new_bids, last_id + 1)
  claim are_in_device_order(result)

  var changes = List<Change>()

  // The positions of the changes that reach the vendor before `first`, and so may go on.
  var neighbors = List<Size>()
  var old_sweep = Sweep.new(old_bids), new_sweep = Sweep.new(new_bids)
  var first: Id = 0
  loop {
    decreases last_id - first

    // The old sweep has the runs of vendor `first`.
    invariant old_sweep.bids == old_bids
      and old_sweep.is_valid()
      and old_sweep.vendor <= first <= old_sweep.last_vendor

    // The two sweeps move in step, so both have the runs of vendor `first`.
    invariant new_sweep.bids == new_bids
      and new_sweep.is_valid()
      and new_sweep.vendor <= first <= new_sweep.last_vendor

    invariant are_found_up_to(changes, old_bids, new_bids, first)

    // Only a neighbor can go on into vendor `first`, so no other change has to be looked at.
    invariant are_in_device_order(changes) and are_neighbors(neighbors, changes, first)

    // Neither stack tells these vendors apart.
    vendors = IdRange { first, last: min(old_sweep.last_vendor, new_sweep.last_vendor) }
    found = differences(old_sweep.runs, new_sweep.runs)
    prove every vendor in vendors.first..=vendors.last {
      are_differences(found, old_bids, new_bids, vendor)
    } by {
      differences_hold(found, old_sweep.runs, new_sweep.runs, old_bids, new_bids, vendor)
    }

    neighbors = add_differences(edit changes, neighbors, flag, vendors, found)

    if vendors.last == last_id { return changes }
    first = vendors.last + 1
    old_sweep.move_to(first)
    new_sweep.move_to(first)
  }
}

// Lays one vendor's runs under the two stacks side by side.
fn differences(old_runs: [Run], new_runs: [Run]) -> List<Difference> {
  proved require is_split_up_to(old_runs, last_id + 1) and is_split_up_to(new_runs, last_id + 1)

  claim are_differences_up_to(result, old_runs, new_runs, last_id + 1)

  proof runs_are_ordered(old_runs, last_id + 1)
  proof runs_are_ordered(new_runs, last_id + 1)
  var found = List<Difference>()
  found.reserve(old_runs.size + new_runs.size)
  var old_at = 0, new_at = 0
  while old_at < old_runs.size and new_at < new_runs.size {
    decreases old_runs.size + new_runs.size - old_at - new_at
    invariant if old_at < old_runs.size {
      old_runs[old_at].products.first <= new_runs[new_at].products.last
        and new_runs[new_at].products.first <= old_runs[old_at].products.last
    }

    invariant are_differences_up_to(
      found,
      old_runs,
      new_runs,
      if old_at < old_runs.size {
        max(old_runs[old_at].products.first, new_runs[new_at].products.first)
      } else {
        last_id + 1
      },
    )

    old_run = old_runs[old_at]
    new_run = new_runs[new_at]
    if sets(old_run.decision) != sets(new_run.decision)
        and old_run.products.overlap(new_run.products) is some(products) {
      found.push(Difference { products, before: old_run.decision, after: new_run.decision })
    }

    if old_run.products.last <= new_run.products.last { old_at += 1 }
    if new_run.products.last <= old_run.products.last { new_at += 1 }
  }

  found
}

fn sets(decision: Decision?) -> Bool {
  claim result == is_on(decision)

  decision?.is_set else false
}

// Records the differences that these vendors share, joining each to a neighbor if it can. The
// neighbors are the positions of the changes that reach the vendor before, in order of product.
// Returns the neighbors of the vendors that come next.
//
// A slow comparison spends much of its time here, so this and its two helpers are inline.
inline fn add_differences(
  edit changes: List<Change>,
  neighbors: [Size],
  flag: Flag,
  vendors: IdRange,
  found: [Difference],
) -> List<Size> {
  proved require are_in_device_order(changes) and are_neighbors(neighbors, changes, vendors.first)
  proved require every change in changes { change.devices.vendors.last < vendors.first }
  proved require every at in 1..found.size {
    found[at - 1].products.last < found[at].products.first
  }

  claim are_in_device_order(changes) and are_neighbors(result, changes, vendors.last + 1)
  claim every change in changes { change.devices.vendors.last <= vendors.last }
  claim are_added(old changes, changes, flag, vendors, found)

  var next_neighbors = List<Size>()
  next_neighbors.reserve(found.size)

  // Both lists are in order of product, so each search goes on from where the last one ended.
  var neighbor_at: Size = 0
  for at, difference in found {
    invariant are_added(old changes, changes, flag, vendors, found[..at])
    invariant neighbor_at <= neighbors.size
      and every position in neighbors[..neighbor_at] + next_neighbors {
        at > 0 and changes[position].devices.products.first <= found[at - 1].products.first
      }

    neighbor_at = find_neighbor(changes, neighbors, neighbor_at, difference.products.first)
    position = add_change(edit changes, neighbors.get(neighbor_at), flag, vendors, difference)
    next_neighbors.push(position)
  }

  next_neighbors
}

// Goes on from neighbors[start], and returns the index of the first neighbor that begins at this
// product or later. If there's none, it returns their number.
inline fn find_neighbor(changes: [Change], neighbors: [Size], start: Size, product: Id) -> Size {
  proved require start <= neighbors.size and every position in neighbors { position < changes.size }

  var at = start
  while at < neighbors.size and changes[neighbors[at]].devices.products.first < product { at += 1 }
  at
}

// Records a difference, as part of the change that the vendor before had, if that was just the
// same. Only the one at `neighbor` could be. Returns the position of the change that now holds it.
inline fn add_change(
  edit changes: List<Change>,
  neighbor: Size?,
  flag: Flag,
  vendors: IdRange,
  difference: Difference,
) -> Size {
  proved require are_in_device_order(changes) and if neighbor is some(at) { at < changes.size }
  proved require every change in changes { is_behind(change, vendors, difference.products.first) }
  proved require every at, change in changes {
    if change.devices.vendors.last + 1 == vendors.first
        and change.devices.products == difference.products {
      neighbor == some(at)
    }
  }

  claim are_in_device_order(changes)
  claim every change in changes { is_behind(change, vendors, difference.products.last + 1) }
  claim is_added(old changes, changes, flag, vendors, difference)
  claim result < changes.size and changes[result].devices.products == difference.products
  claim every at, change in changes {
    at == result or (at < old changes.size and change == (old changes)[at])
  }

  Difference { products, before, after } = difference
  if neighbor is some(at)
      and Int(changes[at].devices.vendors.last) + 1 == vendors.first
      and changes[at].devices.products == products
      and changes[at].before == before
      and changes[at].after == after {
    changes[at].devices.vendors.last = vendors.last
    at
  } else {
    devices = DeviceRange { vendors, products }
    changes.push(Change { flag, turns_on: sets(after), devices, before, after })
    changes.size - 1
  }
}

// Claims are written in terms of these definitions, which the code never calls.

pub spec fn is_on(decision: Decision?) -> Bool { decision is some(it) and it.is_set }

// Whether the flag changes as stated, by just these decisions, for each device in the range, and
// for none that's one product outside it.
pub spec fn is_accurate_change(old_layers: [Layer], new_layers: [Layer], change: Change) -> Bool {
  DeviceRange { vendors, products } = change.devices
  change.turns_on == is_on(change.after)
    and change.turns_on != is_on(change.before)
    and every device: Device {
      if vendors.first <= device.vendor <= vendors.last
          and products.first - 1 <= device.product <= products.last + 1 {
        covers(change.devices, device)
          == (is_decided(old_layers, device, change.flag, change.before)
            and is_decided(new_layers, device, change.flag, change.after))
      }
    }
}

// Whether some change covers each device for which this flag changes.
pub spec fn has_changes_to(
  old_layers: [Layer],
  new_layers: [Layer],
  changes: [Change],
  flag: Flag,
) -> Bool {
  every device: Device {
    if is_set_under(old_layers, device, flag) != is_set_under(new_layers, device, flag) {
      any change in changes { change.flag == flag and covers(change.devices, device) }
    }
  }
}

pub spec fn is_set_under(layers: [Layer], device: Device, flag: Flag) -> Bool {
  any decision: Decision {
    decision.is_set and is_decided(layers, device, flag, decision)
  }
}

// Whether the changes are in order, and no two to one flag overlap or could be joined.
pub spec fn are_in_order(changes: [Change]) -> Bool {
  every j in 0..changes.size {
    every i in 0..j {
      changes[i].flag < changes[j].flag
        or (changes[i].flag == changes[j].flag and is_apart_and_before(changes[i], changes[j]))
    }
  }
}

pub spec fn is_apart_and_before(a: Change, b: Change) -> Bool {
  (a.devices.vendors.first < b.devices.vendors.first
      or (a.devices.vendors.first == b.devices.vendors.first
        and a.devices.products.first < b.devices.products.first))
    and (a.devices.vendors.last < b.devices.vendors.first
      or a.devices.products.last < b.devices.products.first
      or b.devices.products.last < a.devices.products.first)
    and not (a.devices.vendors.last + 1 == b.devices.vendors.first
      and a.devices.products == b.devices.products
      and a.before == b.before
      and a.after == b.after)
}
