// Device 1 writes an entry, which reaches the station through device 2.
fn station_after_relay(devices: Size) -> Knowledge {
  var writer = Knowledge.new(1, devices), relay = Knowledge.new(2, devices)
  var base = Knowledge.new(station, devices)
  writer.count_own_entry()
  relay.learn(writer)
  base.learn(relay)
  base
}

test "what a device holds is learned secondhand" {
  base = station_after_relay(3)
  expect base.holds == [[0, 1, 0], [0, 1, 0], [0, 1, 0]]
  expect base.held_by_all(1) == 1
}

test "a device counts only while it's active" {
  var base = station_after_relay(4)
  expect base.held_by_all(1) == 0
  base.give_order(3)
  expect base.held_by_all(1) == 1
  base.give_order(3)
  expect base.held_by_all(1) == 0
}

test "old news of a retirement doesn't undo a readmission" {
  var base = Knowledge.new(station, 3), ranger = Knowledge.new(1, 3)
  base.give_order(2)
  old_news = base
  base.give_order(2)
  ranger.learn(base)
  ranger.learn(old_news)
  expect ranger.is_active(2)
}
