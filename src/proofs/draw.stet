// Why a draw can't lose a line.

part of draw

// Only the date and the plan's name are optional, and a cut can't make `end` out of those lines.
pub proof fn every_line_is_needed(left: Draw, whole: Draw, kept: [Line], written: [Line]) {
  require kept.is_prefix_of(written), identical(left.plan, whole.plan)
  require grammar.gives_results(kept, left.results, left.plan)
  require grammar.gives_results(written, whole.results, whole.plan)
  require if kept.size < written.size { written[kept.size].keyword is not "date" | "plan" }
  claim kept == written

  if kept.size < written.size {
    lost = written[kept.size].keyword

    // What's kept gives that number too, so the whole would give it twice.
    prove written.count(line => line.keyword == lost) >= 2
  }
}
