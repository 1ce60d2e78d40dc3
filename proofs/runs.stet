// Says what it means for a vendor's runs to be right.

part of quirks

// Whether the runs hold each product before `end` once, in order, and no two neighbors could be
// one.
spec fn is_split_up_to(runs: [Run], end: Int) -> Bool {
  if runs.size == 0 { return end == 0 }
  runs[0].products.first == 0
    and runs[runs.size - 1].products.last + 1 == end
    and every at in 1..runs.size {
      runs[at - 1].products.last + 1 == runs[at].products.first
        and runs[at - 1].decision != runs[at].decision
    }
}

spec fn agree(runs: [Run], bids: [Bid], vendor: Int) -> Bool {
  every run in runs {
    every product in run.products.first..=run.products.last {
      winner(bids, vendor, product) == run.decision
    }
  }
}

// Whether these are the positions of exactly the bids that match the vendor.
spec fn are_active(bids: [Bid], active: [Size], vendor: Int) -> Bool {
  every position in 0..bids.size {
    active.has(position) == holds(bids[position].devices.vendors, vendor)
  }
}

// Whether the heap has only bids that have begun by this product, and each of active[..reached]
// that hasn't ended.
spec fn are_contenders(
  heap: [Size],
  bids: [Bid],
  active: [Size],
  reached: Int,
  product: Int,
) -> Bool {
  0 <= reached <= active.size
    and is_heap(heap, is_stronger)
    and (every position in heap {
      position < bids.size
        and active.has(position)
        and bids[position].devices.products.first <= product
    })
    and every at in 0..reached {
      active[at] < bids.size
        and (heap.has(active[at]) or bids[active[at]].devices.products.last < product)
    }
}

proof fn runs_are_ordered(runs: [Run], end: Int) {
  require is_split_up_to(runs, end)
  decreases runs.size

  claim every j in 0..runs.size {
    every i in 0..j { runs[i].products.last < runs[j].products.first }
  }

  if runs.size > 0 {
    runs_are_ordered(runs[..runs.size - 1], runs[runs.size - 1].products.first)
  }
}

proof fn some_run_holds(runs: [Run], end: Int, product: Int) {
  require is_split_up_to(runs, end) and 0 <= product < end
  decreases runs.size

  claim any run in runs { holds(run.products, product) }

  start = runs[runs.size - 1].products.first
  if product < start { some_run_holds(runs[..runs.size - 1], start, product) }
}
