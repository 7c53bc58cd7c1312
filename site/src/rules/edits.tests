import ./random_shows { bulk_show, random_show }
import ./sample { friday_night, headphones }

fn refusal(plan: Show) -> Text {
  check(plan) catch problem { return problem.reason }
  ""
}

test "a show reads back as it was written" {
  expect read_show(json.encode(friday_night)) == friday_night
}

// The claim about reading would let it refuse every show.
test "any random show reads back as it was written" (seed: u64) {
  for plan in [random_show(seed), bulk_show(seed)] { expect read_show(json.encode(plan)) == plan }
}

test "a damaged show is refused" {
  text = json.encode(friday_night)
  expect read_show("[]") fails Refusal { .. }
  expect read_show(text.replace(`"end":7`, `"end":1`)) fails Refusal { .. }
  expect read_show(text.replace(`"id":20`, `"id":19`)) fails Refusal { .. }
  expect read_show(text.replace(`"product":4`, `"product":5`)) fails Refusal { .. }
  expect read_show(text.replace(`"order":["brand"`, `"order":["shop"`)) fails Refusal { .. }
  expect read_show(text.replace(`"cost":3.50`, `"cost":3.505`)) fails Refusal { .. }
}

test "a show can't end before its last clip" {
  expect refusal(Show { ..friday_night, length: 89 })
    == "Something on the timeline runs until 21:30, after the show ends."
}

test "the twenty-fifth coupon is one too many" {
  var plan = friday_night
  for id in 100..119 { put_clip(edit plan, Clip { ..friday_night.clips[8], id }) }
  expect refusal(plan) == ""
  put_clip(edit plan, Clip { ..friday_night.clips[8], id: 119 })
  expect refusal(plan) == "A show can have up to 24 coupon drops."
}

test "the twenty-first product is one too many" {
  var plan = friday_night
  for id in 100..116 { put_product(edit plan, Product { ..headphones, id }) }
  expect refusal(plan) == ""
  put_product(edit plan, Product { ..headphones, id: 116 })
  expect refusal(plan) == "A show can have up to 20 products."
}

test "the two hundred and first clip is one too many" {
  var plan = friday_night
  for id in 100..280 { put_clip(edit plan, Clip { ..friday_night.clips[0], id }) }
  expect refusal(plan) == ""
  put_clip(edit plan, Clip { ..friday_night.clips[0], id: 280 })
  expect refusal(plan) == "A timeline can have up to 200 items."
}

test "a product takes its own clips with it, and no others" {
  var plan = friday_night
  remove_product(edit plan, headphones.id)
  gone = friday_night.clips.filter(clip => not plan.clips.has(clip)).map(clip => clip.id)
  expect gone == [2, 6, 11, 15, 18] and refusal(plan) == ""
}

test "no dragging takes a clip out of the show" (moves: List<(u8, Grip, i32)>) {
  var plan = friday_night
  for (id, grip, minutes) in moves { move_clip(edit plan, Move { clip: id % 22, grip, minutes }) }
  expect refusal(plan) == ""
}
