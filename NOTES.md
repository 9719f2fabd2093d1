# Notes

## Open questions
None.

## Rules that must always hold
1. A ticket is paid only for prizes that it matches, and for each of them only once. Leading zeros count as digits, and neighbors wrap around only if the plan says so.
2. Prizes are paid together only if the plan combines them. A ticket loses a prize only to one that's worth at least as much.
3. A range's total is the sum of its tickets, to the cent.
4. The first thing that I hear is the amount. In a settlement, it's the amount that I have to hand over. For one ticket or a range, it's what was won, whatever the limit or date.
5. A ticket that won, or couldn't be checked, is never reported as having no prize. A bad scan, plan or draw is refused with a reason, and never crashes my terminal.
6. A date that I key in is read day first, and is never taken for another day. One that's incomplete or isn't a real day is a bad scan, so it's refused aloud.
7. Input that's cut short, at any byte, never misleads me. What's left of an accepted plan or draw is refused, or gives exactly the answers of the whole. What's left of my scans is refused, or settles only tickets that I really scanned.
8. A draw is never used with a plan whose name differs from its own.
9. In a settlement, a ticket is judged only by its own day's draw, and wins just what checking it gives. A ticket for today never hears that there's no draw of its date.
10. In a settlement, I hand over exactly the winnings of the different tickets that are unexpired and within their limits, in whatever order I scan them and however their dates are written.

## Other rules
### Plans and draws
- No plan is refused for its size.
- A prize is worth at least a cent, and can't be named `all` or `with`.
- Every drawn number has all of the plan's digits, even if its prizes only look at the last.
- Lines end in LF or CR LF. Any other line break inside a line, such as a lone CR, is refused, even in a comment, where it could hide a prize.
- Of several mistakes in a file, a line that isn't UTF-8 or has a stray line break is reported first. Next comes a missing `end`, at line 0, or the first line with words after `end`. In a draw, a second `plan` line is next, then one without exactly one name, and then a name that isn't its plan's. Mistakes in what the other lines say come last.

### Tickets, ranges and settlements
- A number with too few digits is refused, and not padded with zeros.
- A range includes both ends, and covers each of its numbers in each of its series. One that runs backward is refused, even if the plan's neighbors wrap around. Totaling it can't be interrupted.
- A settlement may be given a draw that's dated after today. Only a scan with that date is refused.
- A ticket that wins more cents than 64 bits hold is a bad scan, even if it has expired or would go to the bank.

### Speech
- Amounts are spoken in euros. Plans, draws and their mistakes are in English.
- A losing ticket hears "Cero euros. Sin premio."
- A drawn number other than the first is spoken by its place in the `drawn` line, as in "de la segunda extracción". Names from the plan are never spoken.

### The C caller
- It exits with 0 for an answer and 1 for a refusal. It exits with 2 if its arguments, plan or draw are bad, or if it can't read its scans or write its answer. A bad date for today, and draws that lack a date or share one, are refusals.
- A series that isn't plain digits, such as `x`, `1-7` or `+17`, is refused aloud, just as one that doesn't exist is.
- Spaces and tabs separate a scan's words, and a blank line has no position. All that follows the number is taken for the series, so a fourth word is refused as a bad series.
