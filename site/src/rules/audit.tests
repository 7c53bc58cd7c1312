import ./sample { espresso, friday_night, headphones, serum, sneakers }
import ./show { Clip, Gift }
import ./span { Span }

fn listed_losses(plan: Show, product: Product) -> List<Text> {
  audit(plan, product).losses
    .map(loss => "{loss.span.start}-{loss.span.end}: {-loss.margin.amount}")
}

fn rulings(plan: Show, product: Product) -> List<(Int, Int, Verdict)> {
  audit(plan, product).verdicts.map(run => (Int(run.span.start), Int(run.span.end), run.value))
}

test "a gift deepens a loss, and a price that equals the cost isn't one" {
  // From minute 40 the headphones go for 84.00, which is their cost with the travel case.
  expect listed_losses(friday_night, headphones) == ["32-36: 6.60", "36-40: 12.60"]
}

test "a gift alone can put a price under cost" {
  expect listed_losses(friday_night, espresso) == ["68-75: 2.90"]
  expect listed_losses(friday_night, serum) == []
}

test "a claim turns true when the last coupon drops" {
  expect rulings(friday_night, serum) == [(9, 12, :beaten(34)), (12, 18, :holds)]
}

test "a claim is false if the price falls later in the night" {
  expect rulings(friday_night, espresso) == [(57, 65, :beaten(169))]
  expect audit(friday_night, espresso).lowest?.paid() == 143.10
}

test "a claim is false if the price was lower earlier, or if there's nothing to buy" {
  var plan = friday_night
  plan.clips[19].span = Span { start: 69, end: 88 }
  expect rulings(plan, sneakers) == [
    (69, 70, :not_on_sale), (70, 76, :beaten(80.10)), (76, 86, :holds), (86, 87, :beaten(80.10)),
    (87, 88, :beaten(89)),
  ]
}

test "claims that overlap or touch get one verdict, and a gap between them makes two" {
  var plan = friday_night
  for (id, start, end) in [(21, 60, 66), (22, 46, 50), (23, 50, 52)] {
    plan.clips.push(Clip { ..plan.clips[18], id, span: Span { start, end } })
  }

  expect rulings(plan, espresso)
    == [(46, 48, :beaten(199)), (48, 52, :beaten(159)), (57, 66, :beaten(169))]
}

test "each stretch in which a claim holds is warned about for its own minutes" {
  var plan = friday_night
  plan.clips[16].span = Span { start: 12, end: 16 }
  plan.clips.push(Clip { ..plan.clips[16], id: 21, span: Span { start: 17, end: 18 } })

  // A newcomer has missed the Welcome coupon in both, and the Early bird in the second.
  warnings = audit(plan, serum).true_claims.filter_map(found => found.warning)
  expect warnings.map(late => "{late.bought_at}: {late.paid()}") == ["12: 33.15", "17: 39.00"]
}

test "a loss is one stretch while its price and cost stay the same, though its gift changes" {
  var plan = friday_night
  plan.clips[15].span = Span { start: 60, end: 71 }
  beans = Gift { product: espresso.id, name: "Beans", cost: 18 }
  plan.clips.push(Clip { id: 21, span: Span { start: 71, end: 78 }, content: :gift(beans) })
  expect listed_losses(plan, espresso) == ["68-78: 2.90"]
}

test "a product that's never on sale has no lowest price" {
  checked = audit(Show { ..friday_night, clips: [] }, serum)
  expect checked.lowest is none and checked.losses == [] and checked.verdicts == []
}
