// Puts one bad line into generated plans and draws, among their comments and blank lines.

import /lottery { compile_plan, read_draw }
import /src/lines { Mistake }
import ./games { Game, Name, plan_names }

// Returns the new text, and the number of the line that was added.
fn with_line(text: Str, bad: Str, place: u8) -> (Text, Int) {
  var parts = text.split('\n').map(part => copy part)
  at = Int(place) % (parts.size + 1)
  parts.insert(at, bad)
  (parts.join("\n"), at + 1)
}

test "a plan's mistake names the line that's wrong" (game: Game, place: u8) {
  for bad in [
    "premio q 1 full of n1",
    "prize q 35.000 full of n1",
    "prize q 1 last {game.digits + 1} of n1",
    "prize q 1 full of n0",
    "prize with 1 full of n1",
    "combine a with q",
    "combine a with z with all",
    "combine a all",
    "combine z with all a",
    "combine a with a",
    "# A comment.\rcombine all",
  ] {
    (text, number) = with_line(game.plan_text(), bad, place)
    _ = compile_plan(text) catch mistake {
      expect mistake.line == number
      continue
    }

    panic("a bad plan was accepted")
  }
}

test "a draw's mistake names the line that's wrong" (game: Game, place: u8) {
  plan = compile_plan(game.plan_text().replace("drawn", "drawn extra"))
  zeros = "0".repeat(game.digits)
  for bad in [
    "n0 {zeros}",
    "extra",
    "extra {zeros}0",
    "extra {zeros} series {game.last_series + 1}",
    "# A comment.\rextra {zeros}",
  ] {
    (text, number) = with_line(game.draw_text(), bad, place)
    _ = read_draw(plan, text) catch mistake {
      expect mistake.line == number
      continue
    }

    panic("a bad draw was accepted")
  }
}

test "a draw is accepted just under a plan of its own name" (game: Game, other: Name?) {
  plan = compile_plan(game.plan_text())
  plan_line: Text = if other is some(name) { "plan {plan_names[name]}" } else { "" }
  text = plan_line + "\n" + Game { ..game, name: none }.draw_text()
  if other == game.name {
    expect read_draw(plan, text) succeeds
    return
  }

  // The mix-up is reported even if an earlier line is wrong too.
  names = [game.name, other].filter_map(name => name).map(name => "'{plan_names[name]}'")
  for first in ["", "n0 1", "date", "n1"] {
    expect read_draw(plan, "{first}\n{text}") fails mistake
      and mistake.line == (if other is none { 0 } else { 2 })
      and names.all(name => mistake.message.contains(name))
  }
}
