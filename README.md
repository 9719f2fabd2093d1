# Lottery prize plan checker
A library for the C program that a blind lottery vendor uses. It compiles a prize plan, checks tickets against a draw, and returns a short answer in Spanish to read aloud, with the amount first. It also totals whole ranges of tickets by counting, and settles a customer's handful of tickets, to say what to hand over. Scanning, speech and payment stay in the C program.

## Try it
```sh
stet release lottery.stet --lib c -o out
cc -O2 -iquote out hosts/c/vendor.c out/lottery_rt.c out/liblottery.a -pthread -o out/vendor
```
```console
$ out/vendor examples/coupon.plan examples/coupon.draw 55521 3
say: Seis euros. Por las dos últimas cifras.
won: 600 cents
$ out/vendor examples/coupon.plan examples/coupon.draw 4721 17
say: Número no válido. Debe tener cinco cifras.
$ out/vendor --range examples/coupon.plan examples/coupon.draw 55500-55599 1-2
say: Treinta y nueve euros en total. Doscientos cupones, veinte con premio.
total: 3900 cents
$ cd examples/week
$ printf '2027-01-04 55521 3\n05/01/2027 55555 1\n4/1/2027 55521 3\n' |
>   ../../out/vendor --settle 2027-01-08 coupon.plan monday.draw coupon.plan tuesday.draw
say: Seis euros a pagar. Cupón dos: se cobra en el banco, treinta y cinco mil euros. Cupón uno: pagar seis euros. Cupón tres: repetido.
pay: 600 cents
```
With `--settle`, each line of standard input is `DATE NUMBER [SERIES]`, with the date as `2027-01-04` or, day first, as `04/01/2027`. Blank lines are skipped, and a garbled one is a bad scan.

**Every scan ends in LF or CR LF.** If anything follows the last LF, even a space, or there's input but no LF, the caller says only "Lectura incompleta. Vuelva a leer los cupones." and exits with 1. That comes before every other refusal of a settlement, but after bad arguments, plans and draws. **A cut that falls just after a line end can't be noticed:** the scans before it are settled, and the rest are left out.

## Calling it from C
Include out/lottery.h. [hosts/c/vendor.c](hosts/c/vendor.c) shows every call.

| Call | Gives | Or fails with |
|-|-|-|
| `lottery_compile_plan(text)` | a `Plan` | a `Mistake`, with a line and a message |
| `lottery_read_draw(&plan, text)` | a `Draw` | a `Mistake` |
| `lottery_check_ticket(&draw, number, series)` | `Winnings`: cents, awards and speech | a `Refusal` |
| `lottery_total_range(&draw, &range)` | a `Total`: cents, tickets, winners and speech | a `Refusal` |
| `lottery_settle(today, draws, scans)` | a `Settlement`: cents to hand over, a verdict for each scan, and speech | a `SettlementRefusal` |
| `lottery_refusal_speech(&refusal)` | `Text` to read aloud | |
| `lottery_settlement_refusal_speech(&refusal)` | `Text` to read aloud | |

**Only a settlement says what to hand over.** Checking a ticket or a range gives what was won, whatever the limit or date.

Let the vendor choose between a ticket and a range, and never infer it from a scan, since a range's total begins just as some tickets' answers do.

Pass only whole scans, as vendor.c does. The library can't tell that `04721 1` is what's left of `04721 17`.

Pass a number as it's printed, with its leading zeros. If the plan has no series, pass `lottery_no_series`. If a scan's series isn't a number, pass -1, which is always refused with a reason to read aloud. Text comes back as UTF-8 with a size, and no zero byte after it. Free each result and each `Mistake` with its `lottery_drop_…` function. Threads may share a draw.

## Plans and draws
[examples/coupon.plan](examples/coupon.plan) is a whole plan. The lines before `end` may come in any order, and `#` begins a comment.

**Every plan and every draw closes with the line `end`,** so that a file that's cut short is refused. An older file that lacks the line is refused too, until you add it.

| Line | Meaning |
|-|-|
| `plan daily` | Names the plan, in one word that's never spoken. It may be left out. |
| `digits 5` | Every number has this many digits, up to 12. |
| `series 55` | Series run from 1 to this, up to 999999. Leave it out if there are none. |
| `drawn main extra` | Names each number that's drawn. None can be named `end`, `date` or `plan`. |
| `prize NAME EUROS RULE of DRAWN` | A prize. Write euros as `35000`, `1.50` or `1,50`, with no thousands separator. |
| `prize … with series` | A series bonus, for which the series has to match too. |
| `combine a b c` | These prizes all combine with each other. |
| `combine all` | Every prize combines with every other. |
| `combine a b with c d` | Each prize on the left combines with each on the right. Either side may be `all`, for every prize. |
| `limit 250` | The most that a vendor pays for one ticket, written like a prize's euros. Leave it out if there's no limit. |
| `expires 30` | A ticket can be cashed through this many days after its draw, from 1 to 3650. Leave it out if tickets never expire. |
| `end` | The file is whole. Only blank lines and comments may follow. |

A rule is `full`, `first N`, `last N`, `neighbors` or `wrapping neighbors`. Neighbors are the number before and the one after, and only with `wrapping` is 99999 beside 00000.

**No prizes combine unless the plan says so,** not even a series bonus. A ticket gets the most valuable prize that it matches, and then, going down in value, each that combines with all those it already has.

A `combine` line is refused if `all` doesn't stand alone, as in `combine a all`, or if it only puts a prize with itself, as in `combine a with a`.

A draw has a line for each drawn number, as in [examples/coupon.draw](examples/coupon.draw). It gives the series too if a prize needs it, as in `main 04721 series 17`, and closes with `end`. A line such as `date 2027-01-04` gives its day. That date and today's have exactly that form. Every date is a real day in the years 2000 to 9999.

**A draw is accepted only if it and its plan give the same name, or neither gives one.** A draw gives it in a line such as `plan daily`, as in [examples/week/monday.draw](examples/week/monday.draw). Names are compared exactly, so `Daily` is another plan. A draw with the wrong name is refused at that line, and one that lacks its plan's name at line 0, before any mistake in what its other lines say. Plans that share a name, or have none, can still be mixed up.

The time to total a range depends on the plan, and not on the range's size. All 5.5 million tickets of the example take under 2 ms, and 20 million tickets with 1,900 prizes take 35 ms. Many leading and final digit prizes on many drawn numbers are the slow case: with 12 digits, 480 prizes on 10 numbers take a second, and 4,400 on 100 numbers take over a minute.

## Settling
A settlement takes today's date, an array of draws, which may have different plans, and the scans in order. A scan has a date, a number and a series. Its verdict has the cents that it won, or 0 if it's repeated, and the first of these outcomes that fits, under its own draw's plan.

| Outcome | When | Spoken as |
|-|-|-|
| `repeated` | An earlier scan has the same date, in either form, and the same number and series. | Cupón dos: repetido. |
| `no_prize` | It won nothing. | Dos cupones sin premio. |
| `expired` | More days have passed since its draw than `expires` allows. | Cupón dos: premio caducado. |
| `bank` | Its prizes together exceed `limit`, so none of it is handed over. | Cupón dos: se cobra en el banco, quinientos euros. |
| `pay` | Otherwise. | Cupón dos: pagar seis euros. |

The speech gives the amount to hand over, then the tickets for the bank, then the repeated, expired and paid ones in scan order, and last a count of those with no prize. **Nothing is remembered between settlements,** so a ticket that's brought back is paid again.

**A scan's date may be keyed in as it's printed, day first.** `2027-01-04`, `04/01/2027` and `4/1/2027` are all the fourth of January, and one settlement may mix them. The day and the month have one or two digits, the year has four, and there's nothing else but the two slashes. The month never comes first, so `12/31/2026` is refused, as `5/1/27` is.

**There are two ways in which a winner hears "sin premio".** The scans can't reveal either, so the C program has to prevent them.
- **It has to read back what's keyed in,** before it settles. A slip can make another real ticket. Monday's `04721 17` wins 535,000 euros, but keyed in as `5/1/2027` it's judged by Tuesday's draw, and has no prize.
- **It has to settle each game's tickets separately,** with only that game's draws. A scan doesn't name its game, so another game's winner that has the same date and form is judged by the draw that's loaded. Plan names don't help, since a scan has none.

The whole settlement is refused for the first of these:
1. Today's date is bad.
2. A draw has no date, or two share one.
3. There are no scans.
4. A scan is bad. The refusal has the earliest one's position, from 1, and the first fault that fits: its date is bad, is after today or has no draw, or checking that ticket refuses it.
5. The amount to hand over is more cents than a signed 64-bit integer holds.

**A ticket for tonight's draw has a fault of its own.** If it's dated today and no draw is, it gets `no_result_yet` in place of `no_draw`, and hears "Aún no hay resultado de hoy. Guarde el cupón." after its position. Settle the other tickets again without it.

Ten thousand scans over sixty draws take under 10 ms with the example plan, and half a second with a plan of 1,900 prizes.

## What's proved
These hold for every input to the calls in [lottery.stet](lottery.stet). Two things that they rely on are only tested: that the years allowed are 2000 to 9999, and that a line break other than LF or CR LF is refused, so that it can't hide a line. Which days are real, and how many lie between two, comes from Stet's own calendar.

**Plans and draws.** [src/grammar.stet](src/grammar.stet) says what each line of a plan means.
- A plan has just the name, digits, series, drawn numbers, prizes, limit and expiry that its text gives, to the cent. Two prizes combine exactly when a `combine` line says so, in any of its forms.
- A draw has just the date, numbers and series that its text gives.
- A draw is never used with a plan whose name differs from its own. If either gives a name, both give the same one.
- A plan or a draw is accepted exactly when it's well formed and within the limits above, which includes the rules for names, for `end` and for `combine` lines. An amount in cents has to fit in a signed 64-bit integer.
- Wherever an accepted plan or draw is cut short, at any byte, what's left is refused, or is read as the very same plan or draw.

**Tickets.**
- A ticket is paid only for prizes that it matches, and once for each. Leading zeros count as digits, and neighbors wrap around only if the prize says `wrapping`.
- Prizes are paid together only if they combine. A prize is lost only to one that doesn't combine with it and is worth more, or is worth the same and is written earlier. So a ticket never gets less than any one prize that it matches.
- The awards are exactly those prizes, the best first, each with its name and amount from the plan. They add up to the amount that was won.

**Ranges.**
- A range's total is the sum of its tickets, to the cent. Its counts of tickets and winners are exact.

**Settlements.** [src/settling.stet](src/settling.stet) states the rules, and [src/dates.stet](src/dates.stet) the forms of a date.
- A scan's date is never taken for another day, and with slashes it's always read day first. It's a bad date exactly when it isn't a real day, in an allowed year, written in one of the two forms. Today's date has only the form `2027-01-04`.
- The amount to hand over is exactly the winnings of the different tickets that are unexpired and within their limits. It's the same in any order of the scans, however often each is repeated and however its date is written.
- Each scan gets the first outcome that fits, by its own day's draw. Unless it's repeated, it wins just what checking it gives.
- A scan's outcome is `no_prize` only if checking it succeeds and finds no prize.
- A settlement is refused exactly in the five cases above, for the first that fits. It names the earliest bad scan and its first fault.
- A ticket for today never gets the fault `no_draw`. Where it has no draw, its fault is `no_result_yet`. The words for each fault are only tested.

**Answers and refusals.**
- A ticket or a range is refused exactly when it doesn't exist, runs backward, or wins more cents than a signed 64-bit integer holds. The `Refusal` names something that's really wrong with it.
- An answer's speech is made from the same amount, prizes, counts and verdicts that the call returns, and begins with the amount. That the Spanish words say them correctly is only tested.
- No plan, draw, ticket, range or settlement causes a panic, such as an overflow or an index out of range, or needs more stack than the header asks for. Reading a plan or a draw, checking a ticket, totaling a range and settling always end.

## What's only tested
- The Spanish for amounts, counts, reasons and refusals, and that the sentences after the first give each prize, count or scan its own words, in the right order. [tests/model.tests](tests/model.tests) turns whole answers back into numbers, and compares them with a slow model on generated plans of every length. Nobody has listened to them through a speech engine.
- Which line a `Mistake` names, and its message.
- That counting and settling end quickly, and that a plan with thousands of `combine` lines takes little time and memory.
- The C caller, including how it reads scans, refuses those that are cut short and splits a range, and threads that share draws.

Running out of memory aborts the process, unless the call is inside `lottery_TRY`, and so does passing a malformed `Refusal` or `SettlementRefusal`. Leave each call `lottery_stet_stack` bytes of stack.
