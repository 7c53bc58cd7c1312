import ../rules/sample { friday_night }

fn refusal(form: ClipForm) -> Text {
  _ = form.to_clip(friday_night) catch problem { return problem.reason }
  ""
}

test "a form that isn't touched gives back its clip, even in a show that crosses midnight" {
  plan = Show { ..friday_night, starts_at: each(20 * 60, 23 * 60 + 30) }
  for clip in plan.clips { expect filled(plan, clip).to_clip(plan) == clip }
}

test "any coupon survives its form" (coupon: Coupon) {
  clip = Clip { ..friday_night.clips[8], content: :coupon(Coupon { ..coupon, name: "Any" }) }
  expect filled(friday_night, clip).to_clip(friday_night) == clip
}

test "each mistake gets a sentence of its own" {
  flash = filled(friday_night, friday_night.clips[4])
  expect refusal(ClipForm { ..flash, from: "19:59" }) == "“From” needs a time from 20:00 to 21:30."
  expect refusal(ClipForm { ..flash, until: "21:31" })
    == "“Until” needs a time from 20:00 to 21:30."
  expect refusal(ClipForm { ..flash, until: "20:08" }) == "“Until” has to be later than “From”."
  expect refusal(ClipForm { ..flash, product: 99 }) == "Choose a product."
  expect refusal(ClipForm { ..flash, flash_price: "49" })
    == "“Flash price” has to be under the list price of $49.00."

  coupon = filled(friday_night, friday_night.clips[9])
  expect refusal(ClipForm { ..coupon, name: " " }) == "“Name” needs from 1 to 40 characters."
  expect refusal(ClipForm {
    ..coupon,
    discount: DiscountField { ..coupon.discount, number: "101" },
  }) == "“Percent off” needs a whole number from 1 to 100."

  expect refusal(ClipForm { ..coupon, valid_for: "0" })
    == "“Valid for” needs a whole number from 1 to 360."
}
