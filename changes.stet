// Finds the devices for which a flag is set under one stack of layers and not under another.

part of quirks

// A flag turns on, or off, for every device in a range.
pub data Change {
  flag: Flag,
  turns_on: Bool,
  devices: DeviceRange,

  // What `resolve` decides for each of those devices, under the old stack and under the new. It's
  // none if no matching rule names the flag.
  before: Decision?,
  after: Decision?,
}

// A longest run of one vendor's products for which a flag changes, by the same two decisions.
data Difference { products: IdRange, before: Decision?, after: Decision? }

// Lists the changes in byte order of flag, then by first vendor, and then by first product.
fn changes_between(old_layers: [Layer], new_layers: [Layer]) -> List<Change> {
  old_bids = bids_by_flag(old_layers)
  new_bids = bids_by_flag(new_layers)
  flags = old_bids.keys() + new_bids.keys().filter(flag => not old_bids.has(flag))

  var changes = List<Change>()
  for flag in flags.sorted() {
    changes.append(changes_to(flag, bids_for(old_bids, flag), bids_for(new_bids, flag)))
  }

  changes
}

fn bids_for(by_flag: Map<Flag, List<Bid>>, flag: Flag) -> [Bid] {
  if by_flag.get(flag) is some(bids) { bids } else { [] }
}

fn changes_to(flag: Flag, old_bids: [Bid], new_bids: [Bid]) -> List<Change> {
  var changes = List<Change>()

  // For each first product, the position of the latest change that has it.
  var latest = Map<Id, Size>()
  var old_sweep = Sweep.new(old_bids), new_sweep = Sweep.new(new_bids)
  var first: Id = 0
  loop {
    // Neither stack tells these vendors apart.
    vendors = IdRange { first, last: min(old_sweep.last_vendor, new_sweep.last_vendor) }
    for difference in differences(old_sweep.runs, new_sweep.runs) {
      add_change(edit changes, edit latest, flag, vendors, difference)
    }

    if vendors.last == last_id { return changes }
    first = vendors.last + 1
    old_sweep.move_to(first)
    new_sweep.move_to(first)
  }
}

// Lays one vendor's runs under the two stacks side by side.
fn differences(old_runs: [Run], new_runs: [Run]) -> List<Difference> {
  var found = List<Difference>()
  var old_at = 0, new_at = 0
  while old_at < old_runs.size and new_at < new_runs.size {
    old_run = old_runs[old_at]
    new_run = new_runs[new_at]
    if sets(old_run.decision) != sets(new_run.decision)
        and old_run.products.overlap(new_run.products) is some(products) {
      found.push(Difference { products, before: old_run.decision, after: new_run.decision })
    }

    if old_run.products.last <= new_run.products.last { old_at += 1 }
    if new_run.products.last <= old_run.products.last { new_at += 1 }
  }

  found
}

fn sets(decision: Decision?) -> Bool { decision?.is_set else false }

// Records a difference, as part of the change that the vendor before had, if that was just the
// same.
fn add_change(
  edit changes: List<Change>,
  edit latest: Map<Id, Size>,
  flag: Flag,
  vendors: IdRange,
  difference: Difference,
) {
  Difference { products, before, after } = difference
  if latest.get(products.first) is some(at)
      and Int(changes[at].devices.vendors.last) + 1 == vendors.first
      and changes[at].devices.products == products
      and changes[at].before == before
      and changes[at].after == after {
    changes[at].devices.vendors.last = vendors.last
  } else {
    latest[products.first] = changes.size
    devices = DeviceRange { vendors, products }
    changes.push(Change { flag, turns_on: sets(after), devices, before, after })
  }
}
