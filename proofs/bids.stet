// Shows that a flag's last matching bid is the rule that precedence picks.

part of quirks

spec fn holds(range: IdRange, id: Int) -> Bool { range.first <= id <= range.last }

spec fn matches(bid: Bid, vendor: Int, product: Int) -> Bool {
  holds(bid.devices.vendors, vendor) and holds(bid.devices.products, product)
}

// The decision of the last bid that matches a device.
spec fn winner(bids: [Bid], vendor: Int, product: Int) -> Decision? {
  at = try bids.find_last_where(bid => matches(bid, vendor, product))
  bids[at].decision
}

// Whether there's a bid for each rule that names the flag, and for no other, weakest first.
spec fn are_bids(bids: [Bid], layers: [Layer], flag: Flag) -> Bool {
  (every bid in bids { is_bid(bid, layers, flag) })
    and (every layer in 0..layers.size {
      every rule in 0..layers[layer].rules.size {
        if layers[layer].rules[rule].flags.has(flag) { has_bid_of(bids, layer, rule) }
      }
    })
    and is_ranked(bids)
}

spec fn has_bid_of(bids: [Bid], layer: Int, rule: Int) -> Bool {
  any bid in bids { bid.decision.layer == layer and bid.decision.rule == rule }
}

spec fn is_ranked(bids: [Bid]) -> Bool {
  every j in 0..bids.size {
    every i in 0..j { is_no_stronger(bids[i], bids[j]) }
  }
}

spec fn is_no_stronger(a: Bid, b: Bid) -> Bool {
  if a.decision.layer != b.decision.layer { return a.decision.layer < b.decision.layer }
  if breadth(a.devices) != breadth(b.devices) { return breadth(a.devices) > breadth(b.devices) }
  a.decision.rule <= b.decision.rule
}

spec fn is_bid(bid: Bid, layers: [Layer], flag: Flag) -> Bool {
  Decision { is_set, layer, rule } = bid.decision
  is_in_stack(layers, layer, rule)
    and layers[layer].rules[rule].devices == bid.devices
    and layers[layer].rules[rule].flags.get(flag) == some(is_set)
}

spec fn bids_in(by_flag: Map<Flag, List<Bid>>, flag: Flag) -> [Bid] {
  if by_flag.has(flag) { by_flag[flag] } else { [] }
}

// Whether the bids are all real, and include those of each rule that comes before this one.
spec fn is_gathered_up_to(
  by_flag: Map<Flag, List<Bid>>,
  layers: [Layer],
  layer: Int,
  rule: Int,
) -> Bool {
  every flag: Flag {
    bids = bids_in(by_flag, flag)
    (every bid in bids { is_bid(bid, layers, flag) }) and every lower in 0..layers.size {
      every other in 0..layers[lower].rules.size {
        if is_before(lower, other, layer, rule) and layers[lower].rules[other].flags.has(flag) {
          has_bid_of(bids, lower, other)
        }
      }
    }
  }
}

// Whether the last bid to match a device is the one decision that precedence allows.
spec fn is_winner(bids: [Bid], layers: [Layer], flag: Flag, device: Device) -> Bool {
  winning = winner(bids, device.vendor, device.product)
  is_decided(layers, device, flag, winning) and every decision: Decision? {
    if is_decided(layers, device, flag, decision) { decision == winning }
  }
}

proof fn winner_decides(bids: [Bid], layers: [Layer], flag: Flag, device: Device) {
  require are_bids(bids, layers, flag)

  claim is_winner(bids, layers, flag, device)
}
