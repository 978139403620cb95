import system { FakeLog, FakeStdout }

test "smoking goes with coughing, and neither goes with region" {
  var stdout = FakeStdout.new()
  code = with Console = edit stdout, Log = FakeLog.new() { main() }
  expect code == 0
  expect stdout.out.utf8_lossy() == """
    Refused: the tree needs 894 bytes, but its budget is 100
    100000 records are counted in 894 bytes
    5763 smokers cough daily
    4962 people didn't say whether they smoke
    11470 smokers cough sometimes or daily

    Smoking by cough, in the north:
               never    some   daily missing
    no         17139     956     954       0
    yes         1853    1469    1396       0
    missing      959     130     126       0

    Chi-squared:
    smokes and cough: 24037.0
    smokes and region: 5.8
    cough and region: 5.6

    Smoking by any cough, among the 95038 who answered both:
               never    ever missing
    no         68437    7595       0
    yes         7536   11470       0
    missing        0       0       0
    Chi-squared: 24047.1

    """
}
