// Ranks a stack's rules for each flag, once for all devices.

part of quirks

// What one rule asks of one flag: the decision that its devices get, unless it's outranked there.
data Bid { devices: DeviceRange, decision: Decision }

// Returns each flag's bids, weakest first, so that the last one to match a device decides.
fn bids_by_flag(layers: [Layer]) -> Map<Flag, List<Bid>> {
  claim every flag: Flag { are_bids(bids_in(result, flag), layers, flag) }

  var by_flag = Map<Flag, List<Bid>>()
  for layer in 0..layers.size {
    invariant is_gathered_up_to(by_flag, layers, layer, 0)

    for position, rule in layers[layer].rules {
      invariant is_gathered_up_to(by_flag, layers, layer, position)

      add_bids(edit by_flag, rule, layer, position)
    }
  }

  spec gathered = by_flag
  for flag, edit bids in by_flag { rank(edit bids) }

  prove every flag: Flag {
    is_permutation(bids_in(by_flag, flag), bids_in(gathered, flag))
      and is_ranked(bids_in(by_flag, flag))
  }

  by_flag
}

fn add_bids(edit by_flag: Map<Flag, List<Bid>>, rule: Rule, layer: Size, position: Size) {
  claim every flag: Flag {
    if rule.flags.get(flag) is some(is_set) {
      bid = Bid { devices: rule.devices, decision: Decision { is_set, layer, rule: position } }
      by_flag.has(flag) and by_flag[flag] == bids_in(old by_flag, flag) + [bid]
    } else {
      by_flag.get(flag) == (old by_flag).get(flag)
    }
  }

  for flag, is_set in rule.flags {
    decision = Decision { is_set, layer, rule: position }
    by_flag.get_or_insert(flag, []).push(Bid { devices: rule.devices, decision })
  }
}

fn rank(edit bids: List<Bid>) {
  claim is_permutation(bids, old bids) and is_ranked(bids)

  bids.sort_by(bid => (bid.decision.layer, -bid.devices.device_count(), bid.decision.rule))
}
