import ./script

test "a note that gave way is disputed once the reported one is cancelled" {
  steps = """
    rangers anna ben cy
    # The same words, or an earlier day, make no dispute.
    note anna waterhole goas low
    note ben waterhole goas low
    note anna fence north cut
    day 5
    note ben fence north mended
    meet ben cy
    delete cy fence north
    meet anna ben
    disputes anna
    report anna
    # Cy never saw Anna's note, so it's disputed once Ben's is gone.
    meet cy anna
    disputes anna
    report anna
    """
  expect script.run(steps) == """
    ben meets cy: in step after 2 messages
    anna meets ben: in step after 3 messages
    anna has no disputed notes

    anna reports:
    fence      north  mended  ben, day 5
    waterhole  goas   low     ben, day 1

    cy meets anna: in step after 3 messages
    anna has 1 disputed note:
    fence  north  cut  anna, day 1  against a deletion

    anna reports:
    waterhole  goas  low  ben, day 1
    disputed: fence north


    """
}

test "days are compared as shown, and writers are listed in the order named" {
  steps = """
    rangers ben anna
    day 900
    note anna fence north cut
    meet anna ben
    day 10
    note ben fence north down
    note ben fence north down again
    note station waterhole goas dry
    note ben waterhole goas pump broken
    note anna waterhole goas full
    day 20
    note anna fence north mended
    meet anna ben
    meet anna station crash 1
    disputes station
    meet anna station
    disputes station
    report station
    """
  expect script.run(steps) == """
    anna meets ben: in step after 2 messages
    anna meets ben: in step after 3 messages
    anna meets station: station crashed after 1 message
    station has no disputed notes

    anna meets station: in step after 3 messages
    station has 3 disputed notes:
    fence      north  mended       anna, day 900    against down again (ben, day 900)
    waterhole  goas   dry          station, day 10  against full (anna, day 10)
    waterhole  goas   pump broken  ben, day 10      against full (anna, day 10)

    station reports:
    fence      north  down again  ben, day 900
    waterhole  goas   full        anna, day 10
    disputed: fence north, waterhole goas


    """
}
