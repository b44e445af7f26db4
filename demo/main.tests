import system { FakeStdout }

test "the demo shows each of the three outcomes" {
  var stdout = FakeStdout.new()
  with Console = edit stdout { main() }
  expect stdout.out.utf8_lossy().lines() == [
    "license, utility_bill, passport",
    "  identity: passport",
    "  address: license, utility_bill",
    "license, utility_bill",
    "  too few items for identity, address: 3 needed, 2 found",
    "passport, lease, utility_bill, lease",
    "  too few places for 3 items: 2 in address (lease, utility_bill, lease)",
  ]
}
