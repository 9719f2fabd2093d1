// Checks lottery tickets against a prize plan and a draw, and words the answer to be read aloud.

pub module

must only panic explicitly

import ./src/tickets

// Pass this as the series when the plan has none.
export const no_series = tickets.no_series
