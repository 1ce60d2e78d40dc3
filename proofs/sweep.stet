// Says what a sweep keeps true as it moves.

part of quirks

spec fn Sweep.is_valid(self) -> Bool {
  is_in_vendor_order(@bids, @by_vendor)
    and are_passed(@bids, @by_vendor, @reached, @active, @vendor)
    and @vendor <= @last_vendor
    and @has_runs_of_both_stops()
    and every vendor in @vendor..=@last_vendor { agree(@runs, @bids, vendor) }
}

spec fn Sweep.has_runs_of_both_stops(self) -> Bool {
  are_runs_of(@runs, @bids, @active) and are_runs_of(@earlier_runs, @bids, @earlier_active)
}

// Whether the runs are right for any vendor that's matched by just these bids.
spec fn are_runs_of(runs: [Run], bids: [Bid], active: [Size]) -> Bool {
  is_split_up_to(runs, last_id + 1) and every vendor: Id {
    if are_active(bids, active, vendor) { agree(runs, bids, vendor) }
  }
}

spec fn is_in_vendor_order(bids: [Bid], by_vendor: [Size]) -> Bool {
  (every position in by_vendor { position < bids.size })
    and (every position in 0..bids.size { by_vendor.has(position) })
    and every j in 0..by_vendor.size {
      every i in 0..j {
        bids[by_vendor[i]].devices.vendors.first <= bids[by_vendor[j]].devices.vendors.first
      }
    }
}

// Whether `active` has only bids that have begun by this vendor, and each of by_vendor[..reached]
// that hasn't ended.
spec fn are_passed(
  bids: [Bid],
  by_vendor: [Size],
  reached: Int,
  active: [Size],
  vendor: Int,
) -> Bool {
  0 <= reached <= by_vendor.size
    and (every position in active {
      position < bids.size and bids[position].devices.vendors.first <= vendor
    })
    and every at in 0..reached {
      by_vendor[at] < bids.size
        and (active.has(by_vendor[at]) or bids[by_vendor[at]].devices.vendors.last < vendor)
    }
}
