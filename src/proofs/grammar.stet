// Why a `combine` line that suits one reading of a plan's prizes suits any other, and why a
// file's name settles which `plan` lines it has.

part of grammar

pub proof fn same_combine_lines_are_valid(
  all_lines: [Line],
  extractions: [Text],
  one: [Prize],
  other: [Prize],
) {
  require gives_prizes(all_lines, one, extractions), gives_prizes(all_lines, other, extractions)
  require are_combine_lines_valid(all_lines, one)
  claim are_combine_lines_valid(all_lines, other)
}

pub proof fn plan_line_is_the_name(all_lines: [Line], name: Text?, words: [Text]) {
  require gives_name(all_lines, name)
  claim (any line in all_lines { line.keyword == "plan" and line.arguments == words })
    == (words is [word] and name == word)
}
