// Splits one vendor's products into runs that get the same decision on a flag.

part of quirks

const last_id: Id = 0xffff_ffff

// Consecutive products that all get one decision, or that no rule decides.
data Run { products: IdRange, decision: Decision? }

// Splits all of a vendor's products into the longest runs that it can, in order. `active` has the
// positions of the bids that match that vendor, in order of their first products.
fn runs_of(bids: [Bid], active: [Size]) -> List<Run> {
  proved require every position in active { position < bids.size }
  proved require every j in 0..active.size {
    every i in 0..j {
      bids[active[i]].devices.products.first <= bids[active[j]].devices.products.first
    }
  }

  claim is_split_up_to(result, last_id + 1)
  claim every vendor: Id {
    if are_active(bids, active, vendor) { agree(result, bids, vendor) }
  }

  var runs = List<Run>()
  runs.reserve(2 * active.size + 1)

  // The bids in active[..reached] that may still match a product, with the strongest on top.
  var contenders = Heap<Size>(), reached: Size = 0
  var first: Id = 0
  loop {
    decreases last_id - first

    // The products before `first` are done.
    invariant is_split_up_to(runs, first)
    invariant every vendor: Id {
      if are_active(bids, active, vendor) { agree(runs, bids, vendor) }
    }

    while reached < active.size and bids[active[reached]].devices.products.first <= first {
      contenders.push(active[reached], is_stronger)
      reached += 1
    }

    while contenders.peek() is some(top) and bids[top].devices.products.last < first {
      decreases contenders.size
      invariant are_contenders(contenders.items(), bids, active, reached, first)

      contenders.pop(is_stronger)
    }

    // The strongest bid decides at least until it ends, or another begins.
    var last = last_id, decision: Decision? = none
    if contenders.peek() is some(top) {
      last = bids[top].devices.products.last
      decision = bids[top].decision
    }

    if reached < active.size {
      last = min(last, bids[active[reached]].devices.products.first - 1)
    }

    prove every vendor: Id {
      if are_active(bids, active, vendor) {
        every product in first..=last { winner(bids, vendor, product) == decision }
      }
    }

    add_run(edit runs, Run { products: IdRange { first, last }, decision })
    if last == last_id { return runs }
    first = last + 1
  }
}

fn is_stronger(position: Size, other: Size) -> Bool { position > other }

// Adds the products that come next, as part of the last run if they get the same decision.
fn add_run(edit runs: List<Run>, next: Run) {
  proved require is_split_up_to(runs, next.products.first)

  claim is_split_up_to(runs, next.products.last + 1)

  if edit runs.last() is some(run) and run.decision == next.decision {
    run.products.last = next.products.last
  } else {
    runs.push(next)
  }
}
