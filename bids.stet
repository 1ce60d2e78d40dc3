// Ranks a stack's rules for each flag, once for all devices.

part of quirks

// What one rule asks of one flag: the decision that its devices get, unless it's outranked there.
data Bid { devices: DeviceRange, decision: Decision }

// Returns each flag's bids, weakest first, so that the last one to match a device decides.
fn bids_by_flag(layers: [Layer]) -> Map<Flag, List<Bid>> {
  var by_flag = Map<Flag, List<Bid>>()
  for layer in 0..layers.size {
    for position, rule in layers[layer].rules {
      for flag, is_set in rule.flags {
        decision = Decision { is_set, layer, rule: position }
        by_flag.get_or_insert(flag, []).push(Bid { devices: rule.devices, decision })
      }
    }
  }

  for _, edit bids in by_flag {
    bids.sort_by(bid => (bid.decision.layer, -bid.devices.device_count(), bid.decision.rule))
  }

  by_flag
}
