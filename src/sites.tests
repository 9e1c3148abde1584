const blank = SiteState {}

fn condition_after(a: SiteState, b: SiteState) -> Text? {
  expect a.merged(b).note == b.merged(a).note
  a.merged(b).note?.condition.value
}

test "of two notes that crossed, the later day's stands" {
  busy = blank.noted(2, 3, "full").noted(2, 3, "low")
  expect condition_after(busy, blank.noted(1, 4, "dry")) == "dry"
}

test "on the same day, the more revised note stands, and then the higher-numbered device's" {
  revised = blank.noted(1, 3, "full").noted(1, 3, "low")
  expect condition_after(revised, blank.noted(2, 3, "dry")) == "low"
  expect condition_after(blank.noted(1, 3, "full"), blank.noted(2, 3, "dry")) == "dry"
}

test "a note from a clock that's far ahead can still be replaced" {
  ahead = blank.noted(2, Int.max_value(), "full")
  expect condition_after(ahead, ahead.noted(1, 5, "dry")) == "dry"
}

test "a deletion cancels a later note whose writer hadn't heard of it" {
  shared = blank.noted(1, 1, "full")
  expect condition_after(shared.deleted(1), shared.noted(2, 9, "low")) is none
}

test "deleting a site yourself doesn't count as hearing of another deletion" {
  shared = blank.noted(1, 1, "full")
  reopened = shared.deleted(2).deleted(2).noted(2, 9, "low")
  expect condition_after(shared.deleted(1), reopened) is none
}

test "a ranger who has heard of the deletion can note the site again" {
  deleted = blank.noted(1, 1, "full").deleted(1)
  expect condition_after(deleted, deleted.noted(2, 1, "low")) == "low"
}
