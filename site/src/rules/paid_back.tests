import ./random_shows { bulk_show, with_ticks }

// Which coupons an order spends, and when each is claimed.
fn steps_of(order: Order?) -> (Int, Int, Money, List<(Int, Int)>)? {
  it = try order
  (
    it.bought_at,
    it.quantity,
    it.paid(),
    it.lines.map(line => (line.step.drop.id, Int(line.claimed_at))),
  )
}

test "ticks change no price, no verdict, and none of the steps that back them up" (seed: u64) {
  plain = bulk_show(seed)
  ticked = with_ticks(plain, seed)
  for product in plain.products {
    (was, now) = (audit(plain, product), audit(ticked, product))
    expect (now.prices, now.costs, now.verdicts) == (was.prices, was.costs, was.verdicts)
    expect steps_of(now.lowest) == steps_of(was.lowest)
    expect now.true_claims.map(it => (steps_of(it.best), steps_of(it.warning)))
      == was.true_claims.map(it => (steps_of(it.best), steps_of(it.warning)))
  }
}
