// Whom a retired device can sync with, and what it hands over.
import ./script

test "a device that knows it's retired gets nothing from a ranger who hasn't heard" {
  steps = """
    rangers anna ben
    retire ben
    meet station ben break 1
    note anna fence north cut
    meet {each("anna ben", "ben anna")}
    report ben
    """
  expect script.run(steps).ends_with(": no sync with a retired device\nben reports nothing\n\n")
}

test "a handover's deletion takes effect with no dispute, and counts as an entry" {
  steps = """
    rangers anna ben
    note ben fence north cut
    meet ben anna
    meet ben station
    retire anna
    day 30
    delete anna fence north
    note anna waterhole goas dry
    meet anna station
    report station
    disputes station
    tally station
    """
  expect script.run(steps) == """
    ben meets anna: in step after 2 messages
    ben meets station: in step after 2 messages
    anna meets station: in step after 4 messages; anna hands over 2 entries and rejoins from a snapshot
    station reports:
    waterhole  goas  dry  anna, day 30

    station has no disputed notes

    station has counted 2 notes:
    fence      north  cut  1 note
    waterhole  goas   dry  1 note


    """
}

test "a retired device's notes pass through a ranger who hasn't heard, and it can be retired again" {
  steps = """
    rangers anna ben
    retire anna
    note anna fence north cut
    meet anna ben
    meet ben station
    meet anna ben
    meet anna station
    retire anna
    note anna fence north mended
    meet station anna
    meet anna ben
    meet ben station
    status
    report ben
    """
  expect script.run(steps) == """
    anna meets ben: in step after 2 messages
    ben meets station: in step after 2 messages
    anna meets ben: no sync with a retired device
    anna meets station: in step after 4 messages; anna hands over 0 entries and rejoins from a snapshot
    station meets anna: in step after 3 messages; anna hands over 1 entry and rejoins from a snapshot
    anna meets ben: in step after 2 messages
    ben meets station: in step after 1 message
    device   standing  log  summary  waiting for
    station  active      0        1  -
    anna     active      0        1  -
    ben      active      0        1  -

    ben reports:
    fence  north  mended  anna, day 1


    """
}
