import ./night { best_all_night }
import ./sample { friday_night, serum }

test "the night's best is the first minute of the lowest price" {
  best = lowest(best_all_night(friday_night, serum, 0))
  expect best?.paid() == 28.90 and best?.bought_at == 12
}
