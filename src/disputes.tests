import ./script

test "a note that gave way is disputed once the reported one is cancelled" {
  steps = """
    rangers anna ben cy
    # The same words, or an earlier day, make no dispute.
    note anna waterhole goas low
    note ben waterhole goas low
    note anna fence north cut
    day 5
    note ben fence north mended
    meet ben cy
    delete cy fence north
    meet anna ben
    disputes anna
    report anna
    # Cy never saw Anna's note, so it's disputed once Ben's is gone.
    meet cy anna
    disputes anna
    report anna
    """
  expect script.run(steps) == """
    ben meets cy: in step after 2 messages
    anna meets ben: in step after 3 messages
    anna has no disputed notes

    anna reports:
    fence      north  mended  ben, day 5
    waterhole  goas   low     ben, day 1

    cy meets anna: in step after 3 messages
    anna has 1 disputed note:
    fence  north  cut  anna, day 1  against a deletion

    anna reports:
    waterhole  goas  low  ben, day 1
    disputed: fence north


    """
}

test "days are compared as shown, and writers are listed in the order named" {
  steps = """
    rangers ben anna
    day 900
    note anna fence north cut
    meet anna ben
    day 10
    note ben fence north down
    note ben fence north down again
    note station waterhole goas dry
    note ben waterhole goas pump broken
    note anna waterhole goas full
    day 20
    note anna fence north mended
    meet anna ben
    meet anna station crash 1
    disputes station
    meet anna station
    disputes station
    report station
    """
  expect script.run(steps) == """
    anna meets ben: in step after 2 messages
    anna meets ben: in step after 3 messages
    anna meets station: station crashed after 1 message
    station has no disputed notes

    anna meets station: in step after 3 messages
    station has 3 disputed notes:
    fence      north  mended       anna, day 900    against down again (ben, day 900)
    waterhole  goas   dry          station, day 10  against full (anna, day 10)
    waterhole  goas   pump broken  ben, day 10      against full (anna, day 10)

    station reports:
    fence      north  down again  ben, day 900
    waterhole  goas   full        anna, day 10
    disputed: fence north, waterhole goas


    """
}

test "on the same day the longer chain of replaced notes stands, whatever else its rival held" {
  steps = """
    rangers anna ben cy
    note anna fence north sagging
    note ben fence north leaning
    meet anna ben
    note ben fence north down
    note station fence north cut
    note station fence north still cut
    note station fence north mended
    meet ben station
    report station
    disputes station
    """
  expect script.run(steps) == """
    anna meets ben: in step after 3 messages
    ben meets station: in step after 3 messages
    station reports:
    fence  north  mended  station, day 1
    disputed: fence north

    station has 1 disputed note:
    fence  north  down  ben, day 1  against mended (station, day 1)


    """
}

test "of two deletions that crossed, each cancels a note that knew only of the other" {
  steps = """
    rangers anna ben
    note anna fence boma sagging
    meet anna ben
    delete anna fence boma
    delete ben fence boma
    day 2
    note anna fence boma down
    meet anna ben
    report ben
    disputes ben
    note ben fence boma mended
    meet ben anna
    report anna
    tally anna
    """
  expect script.run(steps) == """
    anna meets ben: in step after 2 messages
    anna meets ben: in step after 3 messages
    ben reports nothing
    disputed: fence boma

    ben has 1 disputed note:
    fence  boma  down  anna, day 2  against a deletion

    ben meets anna: in step after 2 messages
    anna reports:
    fence  boma  mended  ben, day 2

    anna has counted 3 notes:
    fence  boma  down     1 note
    fence  boma  mended   1 note
    fence  boma  sagging  1 note


    """
}

test "disputes outlast trimming, until they're settled or the site is noted again" {
  steps = """
    rangers anna ben
    note anna fence boma sagging
    meet anna ben
    day 2
    note ben fence boma down
    delete anna fence boma
    day 3
    note anna fence north cut
    note ben fence north intact
    disputes anna
    meet anna ben
    meet ben station
    meet station anna
    meet station ben
    status
    disputes station
    report station
    settle station fence boma
    disputes station
    note station fence north cut
    report station
    status
    """
  expect script.run(steps) == """
    anna meets ben: in step after 2 messages
    anna has no disputed notes

    anna meets ben: in step after 3 messages
    ben meets station: in step after 2 messages
    station meets anna: in step after 1 message
    station meets ben: in step after 1 message
    device   standing  log  summary  waiting for
    station  active      0        2  -
    anna     active      0        2  -
    ben      active      0        2  -

    station has 2 disputed notes:
    fence  boma   down  ben, day 2   against a deletion
    fence  north  cut   anna, day 3  against intact (ben, day 3)

    station reports:
    fence  north  intact  ben, day 3
    disputed: fence boma, fence north

    station has 1 disputed note:
    fence  north  cut  anna, day 3  against intact (ben, day 3)

    station reports:
    fence  north  cut  station, day 3

    device   standing  log  summary  waiting for
    station  active      2        2  anna 2, ben 2
    anna     active      0        2  -
    ben      active      0        2  -


    """
}

test "a settlement closes just what its device listed, and settlements that cross all count" {
  steps = """
    rangers anna ben cy
    day 3
    note anna fence north cut
    note ben fence north intact
    note cy fence north down
    meet anna ben
    meet ben station
    settle station fence north
    disputes station
    # The settlement closed Anna's note, and neither Ben's nor one that the station hadn't seen.
    meet cy station
    disputes station
    meet station anna
    settle anna fence north
    settle cy fence north
    meet anna cy
    disputes cy
    report cy
    """
  expect script.run(steps) == """
    anna meets ben: in step after 3 messages
    ben meets station: in step after 2 messages
    station has no disputed notes

    cy meets station: in step after 3 messages
    station has 1 disputed note:
    fence  north  intact  ben, day 3  against down (cy, day 3)

    station meets anna: in step after 2 messages
    anna meets cy: in step after 3 messages
    cy has no disputed notes

    cy reports:
    fence  north  down  cy, day 3


    """
}

test "a retired device can settle, and hands the settlement over" {
  steps = """
    rangers anna ben
    note anna fence boma sagging
    meet anna ben
    meet ben station
    day 2
    note ben fence boma down
    day 9
    delete anna fence boma
    meet anna station
    retire ben
    meet station anna
    status
    day 30
    meet ben station break 2
    report ben
    settle ben fence boma
    crash ben
    disputes ben
    disputes station
    meet ben station
    report station
    meet station anna
    meet station ben
    meet station anna
    status
    """
  expect script.run(steps) == """
    anna meets ben: in step after 2 messages
    ben meets station: in step after 2 messages
    anna meets station: in step after 2 messages
    station meets anna: in step after 1 message
    device   standing  log  summary  waiting for
    station  active      0        1  -
    anna     active      0        1  -
    ben      retired     1        1  station 1, anna 1

    ben meets station: broken after 2 messages; ben hands over 1 entry and is still retired
    ben reports nothing
    disputed: fence boma

    ben has no disputed notes

    station has 1 disputed note:
    fence  boma  down  ben, day 2  against a deletion

    ben meets station: in step after 2 messages; ben hands over 1 entry and rejoins from a snapshot
    station reports nothing

    station meets anna: in step after 2 messages
    station meets ben: in step after 1 message
    station meets anna: in step after 1 message
    device   standing  log  summary  waiting for
    station  active      0        1  -
    anna     active      0        1  -
    ben      active      0        1  -


    """
}

test "a dispute can't be settled twice" {
  steps = """
    rangers anna ben
    note anna fence north cut
    note ben fence north intact
    meet anna ben
    settle anna fence north
    settle anna fence north
    """
  expect script.run(steps) fails script.BadLine {
    number: 6,
    problem: "that device has no dispute on that site",
  }
}
