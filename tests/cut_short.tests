// Cuts plans and draws short, as a broken download or a full disk would.

import /lottery { TicketRange, check_ticket, compile_plan, read_draw, total_range }
import /src/lines { Mistake }
import ./games { Game }
import ./helpers { coupon_plan, coupon_results, draw_of }

const cut_short = "there's no 'end' line, so the file may have been cut short"

fn closed_by(text: Str, closing: Str) -> Text { text.trim_suffix("end\n") + closing }

test "the examples give the same answers however their end line is written" {
  closing = each("end\n", "end", "  end  # checked\r\n\n# A comment.\n")
  draw = draw_of(closed_by(coupon_plan, closing), closed_by(coupon_results, closing))
  won = check_ticket(draw, "55521", 3)
  expect won.cents == 600 and won.speech == "Seis euros. Por las dos últimas cifras."

  range = TicketRange {
    first_number: "00000",
    last_number: "99999",
    first_series: 1,
    last_series: 55,
  }

  total = total_range(draw, range)
  expect (total.cents, total.tickets, total.winners) == (489_351_000, 5_500_000, 1_045_000)
}

test "a plan that has lost its last prizes is refused" {
  expect compile_plan(coupon_plan.cut_text("prize last2").0 + each("", "prize la")) fails Mistake {
    line: 0,
    message: cut_short,
  }
}

test "a plan has to close with end, and nothing more" {
  expect compile_plan(closed_by(coupon_plan, "# end")) fails Mistake { line: 0, message: cut_short }
  expect compile_plan("") fails Mistake { line: 0, message: cut_short }
  expect compile_plan(closed_by(coupon_plan, "end now")) fails Mistake { line: 21, .. }

  late = each("prize late 3 last 1 of extra", "end")
  expect compile_plan(coupon_plan + late) fails Mistake { line: 22, .. }
}

test "a drawn number can't be named end, though a prize can" {
  expect compile_plan(coupon_plan.replace("extra", "end")) fails Mistake {
    line: 4,
    message: "a drawn number can't be named 'end'",
  }

  expect compile_plan(coupon_plan.replace("second", "end")) succeeds
}

test "a draw that has lost a digit of its series is refused" {
  plan = compile_plan(coupon_plan)
  start = "extra 88311\nmain 04721 series 1"
  expect read_draw(plan, start + each("", "7", "7\nen")) fails Mistake {
    line: 0,
    message: cut_short,
  }

  whole = read_draw(plan, start + "7\nend")
  expect check_ticket(whole, "04721", 17).cents == 53_500_000
  expect check_ticket(whole, "04721", 1).cents == 3_500_000
}

test "a draw is refused even if the cut makes an end line out of a longer name" {
  plan = compile_plan(coupon_plan.replace("extra", "ending"))
  start = "main 04721 series 17\nend"
  expect read_draw(plan, start + "ing 88311\nend") succeeds
  expect read_draw(plan, start) fails Mistake { line: 0, message: "there's no 'ending' line" }
}

test "a cut that makes an end line can't cost a draw just its date" {
  plan = compile_plan(coupon_plan.replace("extra", "ending"))
  text = "main 04721 series 17\nending 88311\ndate 2027-01-04\nend"
  expect read_draw(plan, text) succeeds
  for size in 0..text.size { expect read_draw(plan, text[..size]) fails Mistake { .. } }
}

test "wherever a plan is cut, what's left is refused or is the same plan" (game: Game) {
  set_time_limit(120s)
  text = game.plan_text()
  whole = compile_plan(text)
  for size in 0..text.size {
    left = compile_plan(text.bytes[..size]) catch _ { continue }
    expect left == whole
  }
}

test "wherever a draw is cut, what's left is refused or is the same draw" (game: Game) {
  set_time_limit(120s)
  plan = compile_plan(game.plan_text())
  text = game.draw_text()
  whole = read_draw(plan, text)
  for size in 0..text.size {
    left = read_draw(plan, text.bytes[..size]) catch _ { continue }
    expect left == whole
  }
}
