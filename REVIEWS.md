# Reviews

## 2027-01-08, at 7a33876
**No bug found.**

### What I tried
All of it was on the release build, called from C.
- 4,000 rounds of a ticket, a range and a settlement on generated plans, against a separate model with its own Spanish. They had many ties, names that look like keywords, both forms of a date, repeats, and days and amounts at the edge of `expires` and `limit`. Every amount agreed, as did the whole speech of ranges and settlements.
- With sanitizers: the week's plan and Monday's draw cut at every byte, 3,000 garbled plans, draws and scans, one plan after another in a file, stray line breaks, empty and null arguments, and amounts at the edge of 64 bits.
- Size: two million scans of one ticket take about a second. Totaling all the tickets of a plan like the Christmas lottery's, with 1,807 drawn numbers and 1,937 prizes, takes 20 ms.

### For the owner to decide
These follow README.md and NOTES.md, but could hurt a vendor or a customer. Unless a case gives its own plan, it uses examples/week, and today is 2027-01-08.
1. **A slip in keying can lose a prize or pay one twice, and nothing is read back.** Monday's `04721 17` wins 535,000 euros. Keyed in as `5/1/2027 04721 17`, it's counted in "Un cupón sin premio." `4/1/2027 55521 3`, keyed in again with series 8, is paid twice. Should a keyed ticket be read back?
2. **A ticket that's brought back is paid again.** `4/1/2027 55521 3` gives 600 cents in every settlement until it expires. Does the vendor's program keep a record?
3. **Scans that are cut short inside a series are accepted.** `2027-01-04 04721 17` cut to `2027-01-04 04721 1`, with no line end, is announced as 35,000 euros and not 535,000. Should the caller refuse a last line that has no end?
4. **The most valuable prize can leave a customer with less.** A prize of 10 euros displaces two of 6 that combine, so the ticket gets 10 and not 12. With a tie, the plan's order decides: if `a` and `b` are 6 euros, `c` is 5 and only `b` and `c` combine, a ticket that matches all three gets 6 when `a` is written first, and 11 when `b` is. Should it get the best total?
5. **Checking one ticket gives no warning of the limit or the date.** Monday's `04720 17` hears "Quinientos euros. Por el número anterior o posterior.", though the limit is 250, and would hear it after it had expired. Should the speech say that it isn't an amount to hand over?
6. **A wrong date for today can expire every prize.** With `2072-01-08`, Monday's `04721 17` hears "premio caducado", with no amount. Should a date that's long after the latest draw be questioned?
7. **A range under a very large plan takes minutes, and can't be interrupted.** All the tickets of a 12-digit plan with 4,400 prizes on 100 drawn numbers took 158 s. With 5 digits, 19,877 prizes on 1,807 numbers took 21 s. I know of no real plan like either.
