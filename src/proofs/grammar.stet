// Why a `combine` line that suits one reading of a plan's prizes suits any other.

part of grammar

pub proof fn same_combine_lines_are_valid(
  all_lines: [Line],
  extractions: [Text],
  one: [Prize],
  other: [Prize],
) {
  require gives_prizes(all_lines, one, extractions), gives_prizes(all_lines, other, extractions)
  require are_combine_lines_valid(all_lines, one)
  claim are_combine_lines_valid(all_lines, other)

  prove has_names_of(other, one)
  prove every line in all_lines {
    if spells_combination(line.arguments, one) { spells_combination(line.arguments, other) }
  } by {
    combination_only_needs_names(line.arguments, one, other)
  }
}

spec fn has_names_of(prizes: [Prize], others: [Prize]) -> Bool {
  every other in others {
    any prize in prizes { prize.name == other.name }
  }
}

proof fn combination_only_needs_names(words: [Text], one: [Prize], other: [Prize]) {
  require has_names_of(other, one)
  claim if spells_combination(words, one) { spells_combination(words, other) }
}
