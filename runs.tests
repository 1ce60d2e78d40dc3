import ./samples { load_layer }

// Gives each run's first product, its last, and the position of its deciding rule.
fn runs_in(lines: [Text]) -> List<(Id, Id, Size?)> {
  bids = bids_by_flag([load_layer("site", lines)])["uas"]
  active =
    List.filled_by(bids.size, at => Size(at)).sorted_by(at => bids[at].devices.products.first)
  runs_of(bids, active).map(run => (run.products.first, run.products.last, run.decision?.rule))
}

test "with no bids, all products are in one undecided run" {
  expect runs_of([], []) == [Run { products: IdRange { first: 0, last: last_id }, decision: none }]
}

test "an exception cuts a run in two" {
  expect runs_in(["1:2-8 +uas", "1:5 -uas"])
    == [(0, 1, none), (2, 4, 0), (5, 5, 1), (6, 8, 0), (9, last_id, none)]
}

test "an outranked rule doesn't cut a run, and takes over only if it outlasts it" {
  expect runs_in(["1:3-9 +uas", "1:0-6 -uas"]) == [(0, 6, 1), (7, 9, 0), (10, last_id, none)]
  expect runs_in(["1-9:3-4 +uas", "1:0-6 -uas"]) == [(0, 6, 1), (7, last_id, none)]
}

test "a run can begin or end at the last product" {
  expect runs_in(["1:0-ffffffff +uas", "1:ffffffff -uas"])
    == [(0, last_id - 1, 0), (last_id, last_id, 1)]
}
