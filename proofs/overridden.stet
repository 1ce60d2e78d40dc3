// Shows that a sweep's runs hold exactly the decisions that some device gets.

part of quirks

// Whether a device with a vendor before `end` gets this decision.
spec fn wins_before(bids: [Bid], decision: Decision, end: Int) -> Bool {
  any device: Device {
    device.vendor < end and winner(bids, device.vendor, device.product) == decision
  }
}

proof fn runs_have_the_winners(runs: [Run], bids: [Bid], first: Id, last: Id) {
  require first <= last and is_split_up_to(runs, last_id + 1)
  require every vendor in first..=last { agree(runs, bids, vendor) }

  claim every decision: Decision {
    wins_before(bids, decision, last + 1)
      == (wins_before(bids, decision, first) or any run in runs { run.decision == decision })
  }

  prove every device: Device {
    if first <= device.vendor <= last {
      any run in runs { run.decision == winner(bids, device.vendor, device.product) }
    }
  } by {
    some_run_holds(runs, last_id + 1, device.product)
  }
}

proof fn winners_are_reachable(bids: [Bid], layers: [Layer], flag: Flag) {
  require are_bids(bids, layers, flag)

  claim every decision: Decision {
    wins_before(bids, decision, last_id + 1) == is_reachable(layers, flag, decision)
  }

  // A bid wins for a device just when precedence picks its rule.
  prove every device: Device { is_winner(bids, layers, flag, device) }
}
