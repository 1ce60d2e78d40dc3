import ./samples { SmallRule, layer_of, rule_of, small_layer, small_world }

test "bids are ranked by layer, then from wide to narrow, and then by position" {
  lower = layer_of([
    rule_of((1, 1), (1, 1), [("a", true)]),
    rule_of((1, 1), (1, 4), [("a", false), ("b", true)]),
    rule_of((1, 2), (1, 2), [("a", true)]),
  ])

  higher = layer_of([rule_of((0, 9), (0, 9), [("a", false)])])
  bids = bids_by_flag([lower, higher])
  expect bids["a"].map(bid => (bid.decision.layer, bid.decision.rule))
    == [(0, 1), (0, 2), (0, 0), (1, 0)]
  expect bids["b"].map(bid => bid.decision) == [Decision { is_set: true, layer: 0, rule: 1 }]
}

test "the last bid to match a device is its answer" (low: [SmallRule], top: [SmallRule]) {
  layers = [small_layer(low), small_layer(top)]
  for device in small_world() {
    var decisions = Map<Flag, Decision>()
    for flag, bids in bids_by_flag(layers) {
      if bids.last_where(bid => bid.devices.has(device)) is some(bid) {
        decisions[flag] = bid.decision
      }
    }

    expect decisions == resolve(layers, device).decisions
  }
}
