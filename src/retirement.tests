// Whom a retired device can sync with, and what it hands over.
import ./script

test "a device that knows it's retired gets nothing from a ranger who hasn't heard" {
  steps = """
    rangers anna ben
    retire ben
    meet station ben break 1
    note anna fence north cut
    meet {each("anna ben", "ben anna")}
    report ben
    """
  expect script.run(steps).ends_with(": no sync with a retired device\nben reports nothing\n\n")
}
