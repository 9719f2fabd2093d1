// What several files of tests share. No helper adds to a plan or a draw, so a test writes out all
// of one, with its `end`.

import /lottery { compile_plan, read_draw }
import /src/draw { Draw }
import /src/lines { Mistake }
import /src/scans { Scan }

// This plan has no name, limit or expiry, and its draw has no date.
pub const coupon_plan: Str = embed "../examples/coupon.plan"
pub const coupon_results: Str = embed "../examples/coupon.draw"

// This one has the same prizes, with `plan daily`, `limit 250` and `expires 30`.
pub const week_plan: Str = embed "../examples/week/coupon.plan"
pub const monday: Str = embed "../examples/week/monday.draw"
pub const tuesday: Str = embed "../examples/week/tuesday.draw"

pub fn draw_of(plan_text: Str, results: Str) -> Draw { read_draw(compile_plan(plan_text), results) }

pub fn scan_of(date: Str, number: Str, series: Int) -> Scan { Scan { date, number, series } }

pub fn line_and_message(mistake: Mistake) -> Text { "{mistake.line}: {mistake.message}" }
