import ./samples { SmallRule, highest_id, layer_of, load_layer, range_of, rule_of, small_layer }

fn ranges_changed(old_lines: [Text], new_lines: [Text]) -> List<Text> {
  changes = changes_between([load_layer("site", old_lines)], [load_layer("site", new_lines)])
  changes.map(change => "{change.devices}")
}

// Forms changes from runs as NOTES.md describes, by asking about each device of a square that has
// four identifiers each way.
fn model_changes(old_layers: [Layer], new_layers: [Layer], corner: Id) -> List<Change> {
  var changes = List<Change>()
  for flag in ["a", "b"] {
    for vendor in corner..=corner + 3 {
      for run in model_runs(old_layers, new_layers, flag, vendor, corner) {
        if changes.find_where(change => is_continued_by(change, run)) is some(at) {
          changes[at].devices.vendors.last = vendor
        } else {
          changes.push(run)
        }
      }
    }
  }

  changes.sorted_by(it => (it.flag[..], it.devices.vendors.first, it.devices.products.first))
}

fn is_continued_by(change: Change, run: Change) -> Bool {
  Int(change.devices.vendors.last) + 1 == run.devices.vendors.first
    and (change.flag, change.devices.products, change.before, change.after)
      == (run.flag, run.devices.products, run.before, run.after)
}

fn model_runs(
  old_layers: [Layer],
  new_layers: [Layer],
  flag: Str,
  vendor: Id,
  corner: Id,
) -> List<Change> {
  var runs = List<Change>()
  for product in corner..=corner + 3 {
    old_answer = resolve(old_layers, Device { vendor, product })
    new_answer = resolve(new_layers, Device { vendor, product })
    if old_answer.is_set(flag) == new_answer.is_set(flag) { continue }
    before = old_answer.decisions.get(flag)
    after = new_answer.decisions.get(flag)
    if edit runs.last() is some(run)
        and run.devices.products.last + 1 == product
        and run.before == before
        and run.after == after {
      run.devices.products.last = product
    } else {
      devices = range_of((vendor, vendor), (product, product))
      runs.push(Change { flag, turns_on: new_answer.is_set(flag), devices, before, after })
    }
  }

  runs
}

// Moves the small world, so that its first vendor and product are `corner`.
fn moved(stack: [List<SmallRule>], corner: Id) -> List<Layer> {
  stack.map(rules => layer_of(small_layer(rules).rules.map(rule => {
    DeviceRange { vendors, products } = rule.devices
    devices = range_of(
      (corner + vendors.first, corner + vendors.last),
      (corner + products.first, corner + products.last),
    )

    Rule { ..rule, devices }
  })))
}

test "a change gives its flag, its direction, its devices and both decisions" {
  lower = layer_of([rule_of((1, 2), (1, 4), [("a", true)])])
  higher = layer_of([rule_of((7, 7), (7, 7), []), rule_of((2, 3), (3, 9), [("a", false)])])
  expect changes_between([lower], [lower, higher]) == [
    Change {
      flag: "a",
      turns_on: false,
      devices: range_of((2, 2), (3, 4)),
      before: Decision { is_set: true, layer: 0, rule: 0 },
      after: Decision { is_set: false, layer: 1, rule: 1 },
    },
  ]
}

test "vendors are joined past another rule's edge, but not across a gap" {
  expect ranges_changed([], ["1-5:0-3 +uas", "3:9 +uas"]) == ["0001-0005:0000-0003", "0003:0009"]
  expect ranges_changed(["3:0-f +uas"], ["1-5:0-3 +uas", "3:4-f +uas"])
    == ["0001-0002:0000-0003", "0004-0005:0000-0003"]
}

test "of two rules that read alike, a change cites the one that decides" {
  layer = Layer.parse("site", "1:1 +uas")
  expect changes_between([], [layer, layer]).map(change => change.after?.layer) == [1]
}

test "neighbors aren't joined if only their old rules differ" {
  expect ranges_changed(["1:1 -uas", "1:2 -uas", "2:1 -uas"], ["1-2:1-2 +uas"])
    == ["0001:0001", "0001:0002", "0002:0001", "0002:0002"]
}

test "flags come in byte order, whichever stack names them" {
  old_layer = Layer.parse("site", "1:1 +uas +Wake +f9")
  new_layer = Layer.parse("site", "1:1 +slow +f10 +UAS")
  expect changes_between([old_layer], [new_layer]).map(change => change.flag)
    == ["UAS", "Wake", "f10", "f9", "slow", "uas"]
}

test "the changes agree with the model" (before: [List<SmallRule>], after: [List<SmallRule>]) {
  for corner in [u32(0), 100, highest_id - 3] {
    old_layers = moved(before, corner)
    for new_layers in [moved(after, corner), old_layers + moved(after.first_items(1), corner)] {
      expect changes_between(old_layers, new_layers)
        == model_changes(old_layers, new_layers, corner)
    }
  }
}
