// Why each step of counting keeps the total, and the count of winners, and why the steps run out.

part of counting

proof fn candidates_are_enough(
  measure: Measure,
  offers: [Offer],
  candidates: [Offer],
  combinations: [Combination],
  block: Block,
) {
  require candidates == offers.filter(offer => block.may_match(offer))
  claim measure.of_block(candidates, combinations, block)
    == measure.of_block(offers, combinations, block)

  prove every number: Number, series: Series {
    if block.has(number, series) {
      cents_won(candidates, combinations, number, series)
        == cents_won(offers, combinations, number, series)
    }
  } by {
    candidates_match_the_same(offers, block, number, series)
  }

  blocks.sums_are_equal(
    block,
    (n, s) => measure.of_ticket(candidates, combinations, n, s),
    (n, s) => measure.of_ticket(offers, combinations, n, s),
  )
}

proof fn candidates_match_the_same(offers: [Offer], block: Block, number: Number, series: Series) {
  require block.has(number, series)
  claim matched(offers.filter(offer => block.may_match(offer)), number, series)
    == matched(offers, number, series)
}

proof fn parts_add_up(
  measure: Measure,
  offers: [Offer],
  combinations: [Combination],
  block: Block,
  parts: [Block],
) {
  require block.split(offers) returns _, block.split(offers) == parts, not parts.is_empty()
  claim parts.sum(part => measure.of_block(offers, combinations, part))
    == measure.of_block(offers, combinations, block)

  blocks.split_keeps_sum(block, offers, (n, s) => measure.of_ticket(offers, combinations, n, s))
}

proof fn pieces_keep_measure(
  measure: Measure,
  offers: [Offer],
  combinations: [Combination],
  parts: [Block],
  pieces: [Piece],
) {
  require are_pieces_of(pieces, parts, offers)
  decreases pieces.size
  claim measure.of_pieces(combinations, pieces)
    == parts.sum(part => measure.of_block(offers, combinations, part))

  if pieces.size > 0 {
    last = pieces.size - 1
    pieces_keep_measure(measure, offers, combinations, parts[..last], pieces[..last])
    candidates_are_enough(measure, offers, pieces[last].offers, combinations, pieces[last].block)
  }
}

proof fn pieces_are_not_negative(measure: Measure, combinations: [Combination], pieces: [Piece]) {
  claim measure.of_pieces(combinations, pieces) >= 0

  prove every piece in pieces {
    measure.of_block(piece.offers, combinations, piece.block) >= 0
  } by {
    blocks.sum_of_alike(piece.block, (_, _) => 0, 0)
    blocks.sum_is_limited(
      piece.block,
      (_, _) => 0,
      (n, s) => measure.of_ticket(piece.offers, combinations, n, s),
    )
  }
}

// A block takes one step, and then each of up to ten parts has less room to split.
spec fn most_steps(room: Int) -> Int {
  claim result >= 1

  if room < 0 { 1 } else { 1 + 10 * most_steps(room - 1) }
}

spec fn most_steps_for(pieces: [Piece]) -> Int {
  pieces.sum(piece => most_steps(piece.block.room_to_split()))
}

proof fn less_room_takes_fewer_steps(less: Int, room: Int) {
  require less <= room
  decreases room - less
  claim most_steps(less) <= most_steps(room)

  if less < room { less_room_takes_fewer_steps(less, room - 1) }
}

proof fn splitting_saves_a_step(room: Int, smaller: [Piece]) {
  require room >= 0,
    smaller.size <= 10,
    every piece in smaller { piece.block.room_to_split() < room }
  claim most_steps_for(smaller) < most_steps(room)

  prove every piece in smaller {
    most_steps(piece.block.room_to_split()) <= most_steps(room - 1)
  } by {
    less_room_takes_fewer_steps(piece.block.room_to_split(), room - 1)
  }

  prove most_steps_for(smaller) <= smaller.size * most_steps(room - 1)
}

proof fn alike_tickets_multiply(
  measure: Measure,
  offers: [Offer],
  combinations: [Combination],
  block: Block,
) {
  require every offer in offers { block.is_alike_for(offer) }
  claim measure.of_block(offers, combinations, block)
    == measure.of_ticket(offers, combinations, block.first, block.first_series) * block.tickets()

  sample = cents_won(offers, combinations, block.first, block.first_series)
  prove every number: Number, series: Series {
    if block.has(number, series) { cents_won(offers, combinations, number, series) == sample }
  } by {
    filter_same(
      offers,
      offer => offer.matches(number, series),
      offer => offer.matches(block.first, block.first_series),
    )
  }

  each = measure.of_ticket(offers, combinations, block.first, block.first_series)
  blocks.sum_of_alike(block, (n, s) => measure.of_ticket(offers, combinations, n, s), each)
}

// Over a whole range, a measure is the sum of any function that agrees with it on each ticket.
pub proof fn measure_of_whole_range(
  measure: Measure,
  offers: [Offer],
  combinations: [Combination],
  block: Block,
  value: fn(Int, Int) -> Int,
) {
  require block.shared_digits == 0
  require every number: Number, series: Series {
    value(number, series) == measure.of_ticket(offers, combinations, number, series)
  }

  claim measure.of_block(offers, combinations, block)
    == blocks.sum_over(block.first, block.last, block.first_series, block.last_series, value)

  blocks.sums_are_equal(block, (n, s) => measure.of_ticket(offers, combinations, n, s), value)
  blocks.sum_of_whole_range(block, value)
}
