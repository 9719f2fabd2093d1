# Lottery prize plan checker
This library tells a blind lottery vendor what a customer's tickets won, in short Spanish sentences that begin with the amount. Given a prize plan and a draw, it checks one ticket, totals a range of tickets, or settles a handful to say what to hand over. It's written in Stet, for a C program that does the scanning, speech and payment.

## Try it
Build the library and its example caller, from the top of the project.
```sh
stet release lottery.stet --lib c -o out
cc -O2 -iquote out hosts/c/vendor.c out/lottery_rt.c out/liblottery.a -pthread -o out/vendor
```
Check ticket 55521 in series 3, and then total a range.
```console
$ out/vendor examples/coupon.plan examples/coupon.draw 55521 3
say: Seis euros. Por las dos últimas cifras.
won: 600 cents
$ out/vendor --range examples/coupon.plan examples/coupon.draw 55500-55599 1-2
say: Treinta y nueve euros en total. Doscientos cupones, veinte con premio.
total: 3900 cents
```
To settle, give today's date and each day's plan and draw. Each line of input is a scan, `DATE NUMBER [SERIES]`. Blank lines are skipped, and a garbled one is a bad scan.
```console
$ cd examples/week
$ printf '2027-01-04 55521 3\n05/01/2027 55555 1\n4/1/2027 55521 3\n' | ../../out/vendor --settle 2027-01-08 coupon.plan monday.draw coupon.plan tuesday.draw
say: Seis euros a pagar. Cupón dos: se cobra en el banco, treinta y cinco mil euros. Cupón uno: pagar seis euros. Cupón tres: repetido.
pay: 600 cents
```

## Plans
[examples/coupon.plan](examples/coupon.plan) is a whole plan. Its lines before `end` may come in any order, but the order of two equal prizes decides which is paid. A `#` begins a comment.

| Line | Meaning |
|-|-|
| `plan daily` | The plan may have a name, of one word. |
| `digits 5` | Every number has this many digits, up to 12. |
| `series 55` | Series, if there are any, run from 1 to this, up to 999999. |
| `drawn main extra` | These numbers are drawn. None can be named `end`, `date` or `plan`. |
| `prize NAME EUROS RULE of DRAWN` | This is a prize. Write euros as `35000`, `1.50` or `1,50`, with no thousands separator. |
| `prize … with series` | The series has to match too. |
| `combine a b c` | These prizes all combine with each other. |
| `combine all` | Every prize combines with every other. |
| `combine a b with c d` | Each prize on the left combines with each on the right. Either side may be `all`. |
| `limit 250` | The vendor pays at most this many euros for one ticket. Without it, there's no limit. |
| `expires 30` | A ticket can be cashed through this many days after its draw, from 1 to 3650. Without it, tickets never expire. |
| `end` | Every plan and draw closes with this, so that one that's cut short is refused. Only blank lines and comments may follow. |

A rule is `full`, `first N`, `last N`, `neighbors` or `wrapping neighbors`. Neighbors are the numbers just before and after, and only with `wrapping` is 99999 beside 00000. A `combine` line is refused if `all` doesn't stand alone, as in `combine a all`, or if it only puts a prize with itself.

No prizes combine unless the plan says so, not even a series bonus. A ticket gets the most valuable prize that it matches, and then, going down in value, each that combines with all those it already has. So a prize of 10 euros displaces two of 6 that would have combined. Of equal prizes, the one that's written first is tried first. If `a` and `b` are 6 euros, `c` is 5, and only `b` and `c` combine, a ticket that matches all three gets 6 euros with `a` first, and 11 with `b` first.

## Draws
A draw, such as [examples/week/monday.draw](examples/week/monday.draw), has a line for each drawn number, with its series if a prize needs it, as in `main 04721 series 17`. A line such as `date 2027-01-04` gives its day, and one such as `plan daily` names its plan.

A draw is accepted only if it and its plan give exactly the same name, capitals included, or neither gives one. A wrong name is refused at its line, and a missing one at line 0.

## Settling
A settlement takes today's date, the draws, which may have different plans, and the scans in order. Each scan's verdict has the cents that it won, or 0 if it's repeated, and the first of these outcomes that fits under its own day's draw.

| Outcome | When | Spoken as |
|-|-|-|
| `repeated` | An earlier scan has the same day, number and series. | Cupón dos: repetido. |
| `no_prize` | It won nothing. | Dos cupones sin premio. |
| `expired` | More days have passed than `expires` allows. | Cupón dos: premio caducado. |
| `bank` | Its prizes together exceed `limit`, so none of it is handed over. | Cupón dos: se cobra en el banco, quinientos euros. |
| `pay` | It's to be handed over. | Cupón dos: pagar seis euros. |

The speech gives the amount to hand over, then the tickets for the bank, then the repeated, expired and paid ones in scan order, and last a count of those with no prize.

Every date is a real day in the years 2000 to 9999. Today's date and a draw's are written as `2027-01-04`. Any scan's may instead be keyed in day first, as `04/01/2027` or `4/1/2027`, with one or two digits for the day and the month, four for the year, and nothing else but the slashes.

The whole settlement is refused for the first of these that fits.
1. Today's date is bad.
2. A draw has no date, or two share one.
3. There are no scans.
4. A scan is bad. The refusal has the earliest one's position, from 1, and its first fault: its date is bad, is after today or has no draw, or checking the ticket refuses it.
5. The amount to hand over is more cents than a signed 64-bit integer holds.

If today has no draw yet, today's ticket gets the fault `no_result_yet` in place of `no_draw`, and hears "Aún no hay resultado de hoy. Guarde el cupón."

## Calling it from C
Include out/lottery.h. [hosts/c/vendor.c](hosts/c/vendor.c) shows every call, and threads may share a draw.

| Call | Gives | Or fails with |
|-|-|-|
| `lottery_compile_plan(text)` | a `Plan` | a `Mistake`, with a line and a message |
| `lottery_read_draw(&plan, text)` | a `Draw` | a `Mistake` |
| `lottery_check_ticket(&draw, number, series)` | `Winnings`: cents, awards and speech | a `Refusal` |
| `lottery_total_range(&draw, &range)` | a `Total`: cents, tickets, winners and speech | a `Refusal` |
| `lottery_settle(today, draws, scans)` | a `Settlement`: cents, verdicts and speech | a `SettlementRefusal` |
| `lottery_refusal_speech(&refusal)` | `Text` to read aloud | |
| `lottery_settlement_refusal_speech(&refusal)` | `Text` to read aloud | |

### What the C program has to do for itself
- Hand over only what a settlement says. Checking a ticket or a range gives what was won, whatever the limit or date.
- Choose the right plan and draw. Only a settlement looks at a draw's date, and plans that share a name, or have none, can be mixed up.
- Settle each game's tickets separately, with only that game's draws. A scan doesn't name its game, so another game's winner can hear "sin premio".
- Read back what's keyed in, before settling, since a slip can make another real ticket. Monday's `04721 17` wins 535,000 euros, but with Tuesday's date it hears "sin premio".
- Pass only whole scans, since the library can't tell that `04721 1` is what's left of `04721 17`. In vendor.c, `is_cut_short` checks that any input ends in LF or CR LF. If it doesn't, the caller says only "Lectura incompleta. Vuelva a leer los cupones." and exits with 1. That comes after bad arguments, plans and draws, and before every other refusal. A cut just after a line end can't be noticed, and the scans before it are settled.
- Remember which tickets were paid. The library remembers nothing between settlements, so it pays a ticket that's brought back.
- Settle the other tickets again when one gets `no_result_yet`.
- Let the vendor choose between a ticket and a range, and never infer it from a scan, since their answers can begin alike.
- Pass a number with its leading zeros. Pass `lottery_no_series` if the plan has no series, and -1 for a series that isn't a number, which is always refused aloud.
- Read text by its size, since it's UTF-8 with no zero byte after it. Free each result and each `Mistake` with its `lottery_drop_…` function.
- Leave each call `lottery_stet_stack` bytes of stack. Running out of memory, or passing a malformed `Refusal` or `SettlementRefusal`, aborts the process unless the call is inside `lottery_TRY`.

## Speed
The time to total a range depends on the plan, and not on the range's size. All 5.5 million tickets of the example take under 2 ms, and 20 million with 1,900 prizes take 35 ms. Settling ten thousand scans over sixty draws takes under 10 ms with the example plan, and half a second with 1,900 prizes.

Two kinds of plan are slow.
- One has many leading and final digit prizes on many drawn numbers. With 12 digits, totaling takes a second for 480 prizes on 10 numbers, and over a minute for 4,400 on 100.
- The other has many `combine` lines, or long ones, as when each drawn number pays only its best prize and different numbers add up. With 200 numbers of 10 prizes each, and a line for each pair of numbers, compiling takes about 6 s, and totaling every five-digit ticket up to a minute. With 1,807 numbers of 2 prizes each, and a line for each number, compiling takes 90 s. Fifty numbers take under a second.

## What's proved
These hold for every input to the calls in [lottery.stet](lottery.stet). The claims are there and in [src/proofs/lottery.stet](src/proofs/lottery.stet), and `stet prove` proves them. They rely on Stet's own calendar.

Plans and draws follow [src/grammar.stet](src/grammar.stet).
- A plan or a draw holds just what its text gives, to the cent, and two prizes combine exactly when a `combine` line says so.
- It's accepted exactly when it's well formed and within the limits above, and each amount in cents fits in a signed 64-bit integer. A draw is never used with a plan whose name differs from its own.
- Wherever an accepted one is cut short, what's left is refused, or is read as the very same plan or draw.

Tickets and ranges follow [src/winning.stet](src/winning.stet).
- A ticket is paid only for prizes that it matches, once for each, and together only if they combine. Leading zeros count as digits, and neighbors wrap around only with `wrapping`.
- A prize is lost only to one that doesn't combine with it and is worth more, or the same and is written earlier. So a ticket never gets less than any one prize that it matches.
- The awards are exactly the prizes won, the best first, with their names and amounts, and they add up to the winnings.
- A range's total is the sum of its tickets, to the cent, and its counts of tickets and winners are exact.
- A ticket or a range is refused exactly when it doesn't exist, runs backward, or wins more cents than a signed 64-bit integer holds. The reason given is true.

Settlements follow [src/settling.stet](src/settling.stet) and [src/dates.stet](src/dates.stet).
- A date is accepted exactly when it's a real day, in an allowed year and form, and it's never taken for another day.
- The amount to hand over is exactly the winnings of the different tickets that are unexpired and within their limits. No order of the scans, repeat or form of a date changes it.
- Each scan gets the first outcome that fits. Unless it's repeated, it wins just what checking it in its day's draw gives, and it gets `no_prize` only if that check succeeds and finds none.
- A settlement is refused exactly in the five cases above, for the first that fits, and names the earliest bad scan and its first fault. Today's ticket never gets `no_draw`.

An answer's speech begins with the amount, and is made from the same amount, prizes, counts and verdicts that the call returns. No plan, draw, ticket, range or settlement causes a panic or needs more stack than the header asks for, and reading, checking, totaling and settling always end.

## What's only tested
`stet test --scripts` runs the tests, which cover the rest.
- The Spanish words for amounts, counts, reasons and refusals, and the order of the later sentences, are only tested. [tests/model.tests](tests/model.tests) turns whole answers back into numbers, and compares them with a slow model. Nobody has heard them through a speech engine.
- The proofs rely on two tested rules: that the years allowed are 2000 to 9999, and that a line break other than LF or CR LF is refused.
- A `Mistake`'s line and message are only tested.
- Speed and memory are tested for counting, for settling, and for a plan of a few thousand short `combine` lines. The slow cases above were only measured.
- The C caller is only tested, including how it reads scans and refuses those that are cut short. So are threads that share draws, and the numbers of outcomes and faults in C.
