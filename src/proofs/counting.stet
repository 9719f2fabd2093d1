// Why each step of counting keeps the total.

part of counting

proof fn candidates_are_enough(
  offers: [Offer],
  candidates: [Offer],
  combinations: [Combination],
  block: Block,
) {
  require candidates == offers.filter(offer => block.may_match(offer))
  claim cents_in(candidates, combinations, block) == cents_in(offers, combinations, block)

  prove every number: Number, series: Series {
    if block.has(number, series) {
      cents_won(candidates, combinations, number, series)
        == cents_won(offers, combinations, number, series)
    }
  } by {
    candidates_match_the_same(offers, block, number, series)
  }

  blocks.sum_is_limited(
    block,
    (n, s) => cents_won(candidates, combinations, n, s),
    (n, s) => cents_won(offers, combinations, n, s),
  )
  blocks.sum_is_limited(
    block,
    (n, s) => cents_won(offers, combinations, n, s),
    (n, s) => cents_won(candidates, combinations, n, s),
  )
}

proof fn candidates_match_the_same(offers: [Offer], block: Block, number: Number, series: Series) {
  require block.has(number, series)
  claim matched(offers.filter(offer => block.may_match(offer)), number, series)
    == matched(offers, number, series)
}

proof fn parts_add_up(offers: [Offer], combinations: [Combination], block: Block, parts: [Block]) {
  require block.split(offers) returns _, block.split(offers) == parts, not parts.is_empty()
  claim parts.sum(part => cents_in(offers, combinations, part))
    == cents_in(offers, combinations, block)
  claim every part in parts { cents_in(offers, combinations, part) >= 0 }

  blocks.split_keeps_sum(block, offers, (n, s) => cents_won(offers, combinations, n, s))
  prove every part in parts { cents_in(offers, combinations, part) >= 0 } by {
    blocks.sum_of_alike(part, (_, _) => 0, 0)
    blocks.sum_is_limited(part, (_, _) => 0, (n, s) => cents_won(offers, combinations, n, s))
  }
}

proof fn alike_tickets_multiply(offers: [Offer], combinations: [Combination], block: Block) {
  require every offer in offers { block.is_alike_for(offer) }
  claim cents_in(offers, combinations, block)
    == cents_won(offers, combinations, block.first, block.first_series) * block.tickets()

  sample = cents_won(offers, combinations, block.first, block.first_series)
  prove every number: Number, series: Series {
    if block.has(number, series) { cents_won(offers, combinations, number, series) == sample }
  } by {
    filter_same(
      offers,
      offer => offer.matches(number, series),
      offer => offer.matches(block.first, block.first_series),
    )
  }

  blocks.sum_of_alike(block, (n, s) => cents_won(offers, combinations, n, s), sample)
}
