// Goes through all vendors for one flag, stopping only where some rule's vendors begin or end.

part of quirks

type Sweep {
  bids: [Bid],

  // The bids' positions in order of first vendor, and how many of them have been passed.
  by_vendor: List<Size>,
  reached: Size = 0,

  // The positions of the bids that match the current vendor.
  active: List<Size> = [],

  // The current vendor's runs. They're the same for each vendor from there to `last_vendor`.
  runs: List<Run>,
  vendor: Id = 0,
  last_vendor: Id = 0,

  // The same two lists at the stop before, which `stop_at` can often use again.
  earlier_active: List<Size> = [],
  earlier_runs: List<Run>,
}

// Starts at vendor 0.
fn Sweep.new(bids: [Bid]) -> Sweep {
  claim result.bids == bids and result.vendor == 0 and result.is_valid()

  var by_vendor = List.filled_by(bids.size, position => Size(position))
  by_vendor.sort_by_int(position => bids[position].devices.vendors.first)
  runs = runs_of(bids, [])
  var sweep = Sweep { bids, by_vendor, runs, earlier_runs: runs }
  sweep.stop_at(0)
  sweep
}

// Moves forward to a vendor.
fn Sweep.move_to(edit self, vendor: Id) {
  proved require @is_valid() and vendor >= @vendor

  claim @bids == old @bids and @is_valid() and @vendor <= vendor <= @last_vendor
  claim if vendor > old @last_vendor { @vendor == vendor }

  if vendor > @last_vendor { @stop_at(vendor) }
}

// Works out a vendor's active bids and runs, and how far the vendors after it have the same ones.
fn Sweep.stop_at(edit self, vendor: Id) {
  proved require is_in_vendor_order(@bids, @by_vendor)
  proved require are_passed(@bids, @by_vendor, @reached, @active, vendor)
  proved require @has_runs_of_both_stops()

  claim @bids == old @bids and @is_valid() and @vendor == vendor

  bids = @bids
  active_until_now = copy @active
  while @reached < @by_vendor.size and bids[@by_vendor[@reached]].devices.vendors.first <= vendor {
    @active.push(@by_vendor[@reached])
    @reached += 1
  }

  @active.retain(position => bids[position].devices.vendors.last >= vendor)
  @active.sort_by(position => bids[position].devices.products.first)

  // Runs depend only on which bids are active. When a rule for one vendor ends, those are often the
  // same as at the earlier stop, just before it began, so that stop's runs are right again.
  runs = if @active == @earlier_active {
    replace(edit @earlier_runs, [])
  } else {
    runs_of(bids, @active)
  }

  // The stop that's being left becomes the earlier one.
  @earlier_active = active_until_now
  @earlier_runs = replace(edit @runs, runs)

  prove are_passed(bids, @by_vendor, @reached, @active, vendor)

  @vendor = vendor
  @last_vendor = last_id
  if @reached < @by_vendor.size {
    @last_vendor = bids[@by_vendor[@reached]].devices.vendors.first - 1
  }

  spec limit = @last_vendor
  for at, position in @active {
    invariant vendor <= @last_vendor <= limit
    invariant every done in 0..at { @last_vendor <= bids[@active[done]].devices.vendors.last }

    @last_vendor = min(@last_vendor, bids[position].devices.vendors.last)
  }

  prove every later: Id {
    if vendor <= later <= @last_vendor { are_active(bids, @active, later) }
  }
}
