import ./samples { Mix }

fn expect_translation(known: [Reason], calls: [Reason]) {
  var alphabet = Alphabet.new()
  alphabet.add(known)
  wanted = Set.of(known)
  expect alphabet.reasons == wanted.keys()

  var ids = List<Id>.filled(calls.size, 0)
  expect alphabet.translate(calls, edit ids) == calls.filter(reason => not wanted.has(reason))
  for position, reason in calls {
    if wanted.has(reason) { expect alphabet.reasons[ids[position]] == reason }
  }
}

test "known reasons get their ids, and the others are reported" (
  known: List<Reason>,
  others: List<Reason>,
) {
  expect_translation(known, others + known)
}

test "reasons that share a hash are told apart" {
  log = samples.log_of(each(Mix.all), 6000, 1)
  expect_translation(log[..3000], log)
}
