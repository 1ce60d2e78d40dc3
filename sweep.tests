import ./samples { SmallRule, small_layer }

test "a sweep stops only where a rule's vendors begin or end" {
  layer = Layer.parse("site", "10-fffffffe:1 +uas\n20:2 +uas\n30:3 +other")
  by_flag = bids_by_flag([layer])
  var sweep = Sweep.new(by_flag["uas"])
  var ends = [sweep.last_vendor].list()
  while sweep.last_vendor < last_id {
    sweep.move_to(sweep.last_vendor + 1)
    ends.push(sweep.last_vendor)
  }

  expect ends == [0xf, 0x1f, 0x20, 0xffff_fffe, last_id]
}

test "a sweep's runs agree with asking about each device" (low: [SmallRule], top: [SmallRule]) {
  layers = [small_layer(low), small_layer(top)]
  for flag, bids in bids_by_flag(layers) {
    var sweep = Sweep.new(bids)
    for vendor in u32(0)..=4 {
      sweep.move_to(vendor)
      for product in u32(0)..=4 {
        found = sweep.runs.filter(run => run.products.has(product)).map(run => run.decision)
        expect found == [resolve(layers, Device { vendor, product }).decisions.get(flag)]
      }

      expect every at in 1..sweep.runs.size {
        sweep.runs[at - 1].decision != sweep.runs[at].decision
      }
    }
  }
}
