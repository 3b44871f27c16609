fn ledger_of(allowances: [Allowance], max_wait: Delay? = none, pipe: Text? = none) -> Ledger {
  Ledger.new(
    allowances.map(allowance => Class { name: "", treatment: :retry(allowance) }),
    max_wait,
    pipe,
  )
}

test "a delay grows up to its maximum, until the allowance is spent" {
  var ledger = ledger_of([Allowance { retries: 4, first_delay: 2s, growth: 1.5, max_delay: 5s }])
  for wait in [2s, 3s, 4.5s, 5s] { expect ledger.decide(0, 0s, none) == :retry(wait, :policy) }
  expect ledger.decide(0, 0s, none) == :allowance_spent
}

test "each class keeps its own count and delay when failures alternate" {
  var ledger = ledger_of([Allowance { retries: 2 }, Allowance { retries: 3, first_delay: 1m }])
  expect ledger.decide(0, 0s, none) == :retry(1s, :policy)
  expect ledger.decide(1, 0s, none) == :retry(1m, :policy)
  expect ledger.decide(0, 0s, none) == :retry(2s, :policy)
  expect ledger.decide(1, 0s, none) == :retry(2m, :policy)
  expect ledger.decide(0, 0s, none) == :allowance_spent
}

test "a requested wait can lengthen one delay, even past the maximum, but not shorten it" {
  var ledger = ledger_of([Allowance { retries: 3, max_delay: 10s }])
  expect ledger.decide(0, 1h, none) == :retry(1h, :request)
  expect ledger.decide(0, 1ms, none) == :retry(2s, :policy)
}

test "a wait that ends at the deadline or after it is too late" {
  var ledger = ledger_of([Allowance { retries: 3 }])
  expect ledger.decide(0, 0s, each(1s, 0s, -1h)) == :too_late(1s, :policy)
  expect ledger.decide(0, 1m, 30s) == :too_late(1m, :request)
  expect ledger.decide(0, 0s, 1001ms) == :retry(1s, :policy)
}

test "only a delay that's longer than the longest wait is held to it" {
  (first_delay, expected) = each(
    (5s - 1us, Decision.retry(5s - 1us, :policy)),
    (5s, Decision.retry(5s, :policy)),
    (5s + 1us, Decision.retry(5s, :max_wait)),
    (forever, Decision.retry(5s, :max_wait)),
  )

  var ledger = ledger_of([Allowance { retries: 1, first_delay }], max_wait: 5s)
  expect ledger.decide(0, 0s, 5s + 1us) == expected
}

test "a permanent or unmatched failure isn't retried, even if it asks to be" {
  var ledger = Ledger.new([Class { name: "", treatment: :permanent }], none, none)
  expect ledger.decide(0, 5s, none) == :permanent
  expect ledger.decide(none, 5s, none) == :unmatched
}

test "a pipe is only the reason to stop where there would have been a retry" {
  allowances = [Allowance { retries: 1 }, Allowance { retries: 0 }]
  var ledger = ledger_of(allowances, max_wait: 5s, pipe: "/dev/fd/63")
  expect ledger.decide(none, 0s, none) == :unmatched
  expect ledger.decide(1, 0s, none) == :allowance_spent
  expect ledger.decide(0, 0s, 1s) == :too_late(1s, :policy)
  expect ledger.decide(0, 6s, none) == :request_too_long(6s)
  expect ledger.decide(0, 0s, none) == :pipe_spent("/dev/fd/63")
}

test "a delay that keeps growing doesn't overflow" {
  allowance = Allowance { retries: 101, growth: 90_000_000_000_000_000 }
  var ledger = ledger_of([allowance])
  for _ in 0..100 { _ = ledger.decide(0, 0s, none) }
  expect ledger.decide(0, 0s, none) == :retry(forever, :policy)
}
