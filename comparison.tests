import ./samples { SmallRule, range_of, small_layer, small_world }

test "a comparison has the changes, their totals and the overridden rules" {
  defaults = Layer.parse("defaults", "1:0-f +uas")
  site = Layer.parse("site", "1:8-1f -uas\n1:8-1f -uas")
  expect compare([defaults], [defaults, site]) == Comparison {
    changes: [
      Change {
        flag: "uas",
        turns_on: false,
        devices: range_of((1, 1), (8, 0xf)),
        before: Decision { is_set: true, layer: 0, rule: 0 },
        after: Decision { is_set: false, layer: 1, rule: 1 },
      },
    ],
    totals: [Total { flag: "uas", on: 0, off: 8 }],
    overridden: [Overridden { layer: 1, rule: 0, flags: ["uas"] }],
  }
}

test "a total is exact, even past 64 bits" {
  everything = Layer.parse("site", "0-ffffffff:0-ffffffff +slow +uas\n5:5 -uas")
  one = Layer.parse("site", "5:5 +uas")
  all: i128 = 1 << 64
  expect compare([one], [everything]).totals
    == [Total { flag: "slow", on: all, off: 0 }, Total { flag: "uas", on: all - 1, off: 1 }]
}

test "the totals agree with counting devices" (
  before: [List<SmallRule>],
  after: [List<SmallRule>],
) {
  old_layers = before.map(rules => small_layer(rules))
  new_layers = after.map(rules => small_layer(rules))
  var expected = List<Total>()
  for flag in ["a", "b"] {
    turns = small_world().map(device => {
      (resolve(old_layers, device).is_set(flag), resolve(new_layers, device).is_set(flag))
    })

    on = turns.count(turn => turn == (false, true))
    off = turns.count(turn => turn == (true, false))
    if on + off > 0 { expected.push(Total { flag, on, off }) }
  }

  expect compare(old_layers, new_layers).totals == expected
}
