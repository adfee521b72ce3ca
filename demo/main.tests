import system { FakeLog, FakeStdout }

test "the demo prints its answers and its skyline" {
  var stdout = FakeStdout.new()
  code = with Console = edit stdout, Log = FakeLog.new() { main() }
  expect code == 0
  expect stdout.out.utf8_lossy().lines() == [
    "New highs after day 0: 2",
    "The second came on day 4",
    "Shares traded on day 0 and at each new high: 4600",
    "Day 0's price was the best for 2 days",
    "With day 1 corrected, the records are on days [0, 1, 4]",
    "Days 2 to 4 have highs on days [2, 4]",
    "The all-time highs among those are on days [4]",
    "Shares traded at those: 2500",
    "",
    "The bars that can be seen from one side or the other are solid:",
    "               ##",
    "               ##    ##",
    "      ## ..    ##    ##    ##",
    "##    ## .. .. ##    ## .. ##",
    "## .. ## .. .. ## .. ## .. ## ##",
  ]
}
