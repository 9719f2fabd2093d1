// Which `combine` lines are accepted, and what they pay.

import /lottery { check_ticket, compile_plan, no_series, read_draw }
import /src/lines { Mistake }
import ./helpers { coupon_plan, coupon_results, draw_of }

// Returns the example plan with one of its lines replaced.
fn coupon_with(number: Int, line: Str) -> Text {
  var lines = coupon_plan.split('\n').map(written => copy written)
  lines[number - 1] = line
  lines.join("\n")
}

fn cents_won(plan_text: Str, number: Str, series: Int) -> Int {
  check_ticket(draw_of(plan_text, coupon_results), number, series).cents
}

test "a line that has lost its with doesn't combine every prize" {
  words = each("second all", "all second", "all all", "second all with top", "top with second all")
  expect compile_plan(coupon_with(20, "combine {words}")) fails Mistake { line: 20, .. }
}

test "all may be a whole side or the whole list" {
  expect cents_won(coupon_with(20, "combine all with second"), "14721", 3) == 25_000
  expect cents_won(coupon_with(20, each("combine all", "combine all with all")), "14721", 3)
    == 28_250
}

test "all is accepted even in a plan of one prize" {
  words = each("all", "all with all", "a with all", "all with a")
  plan = compile_plan("digits 1\ndrawn n\nprize a 1 full of n\ncombine {words}\nend")
  expect check_ticket(read_draw(plan, "n 7\nend"), "7", no_series).cents == 100
}

test "a prize that's put with itself doesn't cost the top winner a prize" {
  line = each("combine bonus with bonus", "combine bonus bonus")
  expect compile_plan(coupon_with(18, line)) fails Mistake { line: 18, .. }
}

test "a line may repeat a name if it has another prize too" {
  line = each("combine bonus top with top", "combine bonus bonus top")
  expect cents_won(coupon_with(18, line), "04721", 17) == 53_500_000
}
