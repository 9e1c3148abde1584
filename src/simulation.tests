// Each device trims as soon as it can.
import ./script

test "a device that restarts has trimmed again what it trimmed before" {
  steps = """
    rangers anna ben
    note anna fence north cut
    meet anna station
    retire ben
    crash station
    status
    """
  expect script.run(steps).contains("station  active      0        1  -")
}

test "a device that waits for nobody trims its own notes and deletions at once" {
  noted = "rangers anna\nretire anna\nnote station fence north cut\n"
  steps = noted + each("", "delete station fence north\n")
  expect script.run(steps + "status").contains("station  active      0        1  -")
}

test "a device that waits for nobody trims its own settlements at once" {
  steps = """
    rangers anna
    note anna fence north cut
    note station fence north intact
    meet anna station
    retire anna
    settle station fence north
    status
    """
  expect script.run(steps).contains("station  active      0        1  -")
}
