// Checks lottery tickets against a prize plan and a draw, and words the answer to be read aloud.
//
// Text comes in as bytes, and numbers as plain integers, so that a garbled scan is an ordinary
// failure. A stricter type would stop the caller's process.

must only panic explicitly

import ./src/lines { Mistake }
import ./src/plan { Plan }
import ./src/tickets

// Pass this as the series when the plan has none.
export const no_series = tickets.no_series

// Compiles a prize plan from its text. The plan doesn't refer to the text afterward.
export fn compile_plan(text: [u8]) -> Plan fails Mistake { Plan.compile(text) }
