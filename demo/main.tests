import system { FakeLog, FakeStdout }

test "the demo prints a detour, a new route and a refused loop" {
  var stdout = FakeStdout.new()
  code = with Console = edit stdout, Log = FakeLog.new() { main() }
  expect code == 0
  expect stdout.out.utf8_lossy().lines() == [
    "On an ordinary day:",
    "  depot > market > bridge > harbor (9)",
    "  island can't be reached from depot",
    "  summit is most central, with 5 places within 8",
    "The bridge closes:",
    "  depot > market > summit > harbor (11)",
    "A ferry starts:",
    "  depot > market > summit > harbor > island (12)",
    "Someone mistypes the climb from the harbor:",
    "  refused, since the van would gain charge on harbor > summit > harbor (-1)",
  ]
}
