// Goes through all vendors for one flag, stopping only where some rule's vendors begin or end.

part of quirks

type Sweep {
  bids: [Bid],

  // The bids' positions in order of first vendor, and how many of them have been passed.
  by_vendor: List<Size>,
  reached: Size = 0,

  // The positions of the bids that match the current vendor.
  active: List<Size> = [],

  // The current vendor's runs. They're the same for each vendor from there to `last_vendor`.
  runs: List<Run> = [],
  last_vendor: Id = 0,
}

// Starts at vendor 0.
fn Sweep.new(bids: [Bid]) -> Sweep {
  var by_vendor = List.filled_by(bids.size, position => Size(position))
  by_vendor.sort_by_int(position => bids[position].devices.vendors.first)
  var sweep = Sweep { bids, by_vendor }
  sweep.stop_at(0)
  sweep
}

// Moves forward to a vendor.
fn Sweep.move_to(edit self, vendor: Id) {
  if vendor > @last_vendor { @stop_at(vendor) }
}

fn Sweep.stop_at(edit self, vendor: Id) {
  bids = @bids
  while @reached < @by_vendor.size and bids[@by_vendor[@reached]].devices.vendors.first <= vendor {
    @active.push(@by_vendor[@reached])
    @reached += 1
  }

  @active.retain(position => bids[position].devices.vendors.last >= vendor)
  @active.sort_by(position => bids[position].devices.products.first)
  @runs = runs_of(bids, @active)

  @last_vendor = last_id
  if @reached < @by_vendor.size {
    @last_vendor = bids[@by_vendor[@reached]].devices.vendors.first - 1
  }

  for position in @active {
    @last_vendor = min(@last_vendor, bids[position].devices.vendors.last)
  }
}
