import system { FakeLog, FakeStdout }

const printed = """
  2026: above 5% of 3,153,600 calls
    Change of address  356,982
    Refund status      181,544
  Two weeks in April: above 25% of 120,960 calls
    Refund status       60,539
  An hour of the outage: above 25% of 360 calls
    Can't sign in          296
  2026 in detail: a share of 0.1% is too small: the index was built for shares of 1% or more

  """

test "the demo prints what dominated its periods, and one refusal" {
  var stdout = FakeStdout.new()
  code = with Console = edit stdout, Log = FakeLog.new() { main() }
  expect code == 0
  expect stdout.out.utf8_lossy() == printed
}
