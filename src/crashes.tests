// What a crash loses, and what it can't undo.
import ./script

test "a crash loses a message until it has been answered, even if the answer never arrives" {
  steps = """
    rangers anna
    note station fence north cut
    note anna waterhole okau very  low
    meet station anna crash 1
    report anna
    meet station anna break 1
    crash anna
    report anna
    """
  expect script.run(steps) == """
    station meets anna: anna crashed after 1 message
    anna reports:
    waterhole  okau  very low  anna, day 1

    station meets anna: broken after 1 message
    anna reports:
    fence      north  cut       station, day 1
    waterhole  okau   very low  anna, day 1


    """
}

test "a crash doesn't undo a finished rejoining" {
  steps = """
    rangers anna ben
    retire anna
    meet anna station
    crash anna
    note anna fence north cut
    meet anna ben
    report ben
    """
  expect script.run(steps) == """
    anna meets station: in step after 4 messages; anna hands over 0 entries and rejoins from a snapshot
    anna meets ben: in step after 2 messages
    ben reports:
    fence  north  cut  anna, day 1


    """
}

test "a crash doesn't undo the news of another device's retirement or readmission" {
  steps = """
    rangers anna ben
    note anna fence north cut
    retire anna
    meet station ben
    crash ben
    meet anna ben
    report ben
    meet anna station
    meet ben station
    crash ben
    meet ben anna
    report ben
    """
  expect script.run(steps) == """
    station meets ben: in step after 1 message
    anna meets ben: no sync with a retired device
    ben reports nothing

    anna meets station: in step after 4 messages; anna hands over 1 entry and rejoins from a snapshot
    ben meets station: in step after 3 messages
    ben meets anna: in step after 1 message
    ben reports:
    fence  north  cut  anna, day 1


    """
}

test "a device that crashes on reading news of an order loses it, and needs another contact" {
  steps = """
    rangers anna ben
    retire anna
    meet station ben crash 1
    meet anna ben
    meet anna station crash 4
    meet anna ben
    meet anna station
    crash anna
    meet anna ben
    """
  expect script.run(steps) == """
    station meets ben: ben crashed after 1 message
    anna meets ben: in step after 1 message
    anna meets station: anna crashed after 4 messages; anna hands over 0 entries and rejoins from a snapshot
    anna meets ben: no sync with a retired device
    anna meets station: in step after 2 messages
    anna meets ben: in step after 1 message

    """
}
