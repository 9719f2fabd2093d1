// Why a `combine` line that suits one reading of a plan's prizes suits any other.

part of grammar

pub proof fn same_combine_lines_are_valid(
  all_lines: [Line],
  extractions: [Text],
  one: [Prize],
  other: [Prize],
) {
  require gives_prizes(all_lines, one, extractions), gives_prizes(all_lines, other, extractions)
  require are_combine_lines_valid(all_lines, one)
  claim are_combine_lines_valid(all_lines, other)
}
