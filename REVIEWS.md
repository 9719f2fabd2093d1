# Reviews

## 2027-01-08, at 7a33876
**No bug found.**

### What I tried
All of it was on the release build, called from C.
- 4,000 rounds of a ticket, a range and a settlement on generated plans, against a separate model with its own Spanish. They had many ties, names that look like keywords, both forms of a date, repeats, and days and amounts at the edge of `expires` and `limit`. Every amount agreed, as did the whole speech of ranges and settlements.
- With sanitizers: the week's plan and Monday's draw cut at every byte, 3,000 garbled plans, draws and scans, one plan after another in a file, stray line breaks, empty and null arguments, and amounts at the edge of 64 bits.
- Size: two million scans of one ticket take about a second. Totaling all the tickets of a plan like the Christmas lottery's, with 1,807 drawn numbers and 1,937 prizes, takes 20 ms.

### For the owner to decide
These follow README.md and NOTES.md, but could hurt a vendor or a customer. Unless a case gives its own plan, it uses examples/week, and today is 2027-01-08.
1. **A slip in keying can lose a prize or pay one twice, and nothing is read back.** Monday's `04721 17` wins 535,000 euros. Keyed in as `5/1/2027 04721 17`, it's counted in "Un cupón sin premio." `4/1/2027 55521 3`, keyed in again with series 8, is paid twice. Should a keyed ticket be read back?
2. **A ticket that's brought back is paid again.** `4/1/2027 55521 3` gives 600 cents in every settlement until it expires. Does the vendor's program keep a record?
3. **Scans that are cut short inside a series are accepted.** `2027-01-04 04721 17` cut to `2027-01-04 04721 1`, with no line end, is announced as 35,000 euros and not 535,000. Should the caller refuse a last line that has no end?
4. **The most valuable prize can leave a customer with less.** A prize of 10 euros displaces two of 6 that combine, so the ticket gets 10 and not 12. With a tie, the plan's order decides: if `a` and `b` are 6 euros, `c` is 5 and only `b` and `c` combine, a ticket that matches all three gets 6 when `a` is written first, and 11 when `b` is. Should it get the best total?
5. **Checking one ticket gives no warning of the limit or the date.** Monday's `04720 17` hears "Quinientos euros. Por el número anterior o posterior.", though the limit is 250, and would hear it after it had expired. Should the speech say that it isn't an amount to hand over?
6. **A wrong date for today can expire every prize.** With `2072-01-08`, Monday's `04721 17` hears "premio caducado", with no amount. Should a date that's long after the latest draw be questioned?
7. **A range under a very large plan takes minutes, and can't be interrupted.** All the tickets of a 12-digit plan with 4,400 prizes on 100 drawn numbers took 158 s. With 5 digits, 19,877 prizes on 1,807 numbers took 21 s. I know of no real plan like either.

## 2027-01-08, at aa5af16
**No bug found.** The code hasn't changed since the review above, so I looked where that one didn't.

### What I tried
All of it was on the release build, called from C.
- The awards and the whole speech of 80,000 single tickets, against a separate model. The 4,000 plans had up to 105 drawn numbers, shuffled lines, accented names, CR LF, a byte order mark and comments that aren't UTF-8. All agreed, with the texts overwritten and the plan freed before the first check.
- 20,000 plans and draws with one word spoiled. Each was refused at that word's line.
- 28,400 settlements against Python's calendar, on the day before a draw, its own day, its last good day and the next. The draws were at the ends of months in 2000 to 2104, 2399, 2400, 9988 and 9999.
- All 5.5 million tickets of Monday's draw in one settlement, which takes 4 s. With no limit in the plan, it gives the range's total to the cent.
- Running out of memory inside `lottery_TRY`, under 7,500 heap limits. Each run stopped or was right, and a draw from outside the heap still worked.
- Four threads that share a plan and a draw, under Helgrind and Memcheck, with no race or leak. The calls used under 8 KB of the 72 KB of stack that the header asks for, even with 10,000 prizes.
- The caller piped into itself, with its plan and draw swapped, two draws in one file, a plan in UTF-16, scans that end in a lone CR, and a full disk. Each was refused or reported.

### For the owner to decide
The seven above are still open. These also follow README.md and NOTES.md, and use examples/week on 2027-01-08.

8. **A scan doesn't say which game it's from, so another game's winner can be called a loser.** Say that a second game also has five digits and series, and drew 77777 on Monday. With only the coupon's draw loaded, its `4/1/2027 77777 3` hears "Un cupón sin premio." With both draws loaded, every settlement is refused, since they share a date. Does a vendor ever sell two games for one day?
9. **A draw doesn't say which plan it's for, so the wrong plan is accepted.** examples/coupon.plan has the same file name as the week's plan, but no limit or expiry. With it and monday.draw, `4/1/2027 04721 17` hears "Quinientos treinta y cinco mil euros a pagar", and isn't sent to the bank. Should a draw name its plan?
10. **One ticket with no draw holds up the whole handful.** `4/1/2027 04721 17` and then `1/6/2026 55555 3` hear only "Cupón dos. No hay sorteo de esa fecha." Nothing is said of the first one's 535,000 euros until the vendor settles again without the second. A ticket for tonight's draw hears the same words, so one that has long expired sounds like one that may still win. Should today's tickets be told apart?
11. **A plan is slow if each drawn number pays only its best prize, and different drawn numbers add up.** There's no short way to write that, so it takes long `combine` lines or many of them. With 200 drawn numbers of 10 prizes each, and a line for each pair of numbers, compiling took 6 s, and totaling all the five-digit tickets took 54 s. With `combine all`, the two took 1 s. With 1,807 numbers of 2 prizes each, and a line for each number, the plan is 25 MB, and compiling it took 90 s. README.md doesn't name this slow case. I know of no real plan like it, and 50 drawn numbers take under a second.
