# The Run That Failed

This is a web page for a test that fails only now and then. You give it the log of a run that passed
and the log of one that failed. It masks the times, pairs the identifiers that changed, and aligns
the logs thread by thread. It then ranks the places where two threads touched one resource, such as
a file or a row, in opposite orders. Those are the likely races.

There's no server, and the logs stay in your browser. The page is written in Stet, whose pages are
experimental, and it has been tried only in Chromium.

After [an example](#try-it) and [what's proved](#whats-proved-and-whats-only-tested), the rest is
for looking things up:

- [Using the page](#using-the-page)
- [How a line is read](#how-a-line-is-read)
- [How the logs are compared](#how-the-logs-are-compared)
- [Known faults](#known-faults)
- [The code](#the-code)

## Try it

Run this at the top of the project, with Node 22.15 or later, and open http://127.0.0.1:8080.

    stet run --watch

The page opens on one of four made-up examples. Press **Open your logs**, and paste this under
**Passing run**:

```
09:15:01 [main] starting
09:15:02 [saver-1] wrote /tmp/run-41/cart.json
09:15:03 [mailer-1] read /tmp/run-41/cart.json items=2
```

Paste this under **Failing run**, and press **Compare**:

```
16:40:11 [main] starting
16:40:12 [mailer-7] read /tmp/run-98/cart.json items=0
16:40:13 [saver-7] wrote /tmp/run-98/cart.json
```

Every line differs, but there's just one finding: **A read overtook a write on
`/tmp/run-41/cart.json`**. The page has paired `run-41` with `run-98`, and each thread with its
counterpart. What's left is that the mailer read the cart before the saver had written it.

The finding is marked **Likely · 60**. It gets 40 points because one thread writes the file while
the other reads it, and 20 because the read reports another number in the failing run. A score runs
from 0 to 100, and is a sum of [such clues](#scores), not a probability. From 60 a finding is
"Likely", from 30 it's "Possible", and below that it's "Probably noise".

Press **Suspect** to mark the finding, then **Export short list**, and then **Download**. You get
this as suspected-races.md:

```
# Suspected races

1 of 1 finding, from comparing the passing log `passing.log` with the failing log `failing.log`.

## 1. A read overtook a write on `/tmp/run-41/cart.json`

**Likely (60).** One thread writes it while the other reads it. One of these lines reports a different number in the failing run.

Passing: `saver-1` writes it, then `mailer-1` reads it.

    passing.log:2: 09:15:02 [saver-1] wrote /tmp/run-41/cart.json
    passing.log:3: 09:15:03 [mailer-1] read /tmp/run-41/cart.json items=2

Failing: `mailer-7` reads it, then `saver-7` writes it.

    failing.log:2: 16:40:12 [mailer-7] read /tmp/run-98/cart.json items=0
    failing.log:3: 16:40:13 [saver-7] wrote /tmp/run-98/cart.json
```

## What's proved, and what's only tested

**The proofs start from how the lines were read.** Which words are threads, identifiers, resources
and verbs is a guess, and is only tested, in part on generated lines. A wrong guess can hide a race
or make one up, with no warning. So a finding is a lead, and no findings is no proof of no race.

**An identifier in one log stands for only one in the other, throughout.** It's proved that the
pairing is one to one, whatever is guessed or chosen by hand, and that two lines are aligned only if
their threads and all their identifiers are paired with each other. Whether the right ones are
paired is only tested.

**A line has at most one counterpart.** That's proved. So is that a match of two
[reworded lines](#reworded-lines) never changes the pairing, displaces an aligned line, crosses an
aligned line or another match of its thread, or joins two lines that you've split. It's also proved
that the two lines are on paired threads and name the same resource, leaving aside the identifiers
in its name. That those are paired with each other, so that one order isn't taken for another, is
only tested. So are the other rules on which lines match, in part against a plain model that tries
every two lines.

**Reordered events that share no resource are never reported as a race.** It's proved that the two
events of every finding are on different threads, are in opposite orders in the two logs, and were
read as touching the finding's resource in each.

**Two parts of one whole, such as two rows of a table, never race on it.** It's proved that no
finding on a [whole](#wholes-and-their-parts) has two lines that were both read as naming parts of
it. Which lines name parts is only tested.

**Threads that touch one resource in opposite orders are reported.** This is proved only for lines
that were aligned or matched, and finding those is only tested. A *swap* is two such lines on
different threads that name one resource in both logs, and are in opposite orders. One of the two
may name just a part of it. It's proved that:

- For every swap, a finding on that resource shows the same thread overtaking the same other one,
  unless the search on that resource was cut short. If those threads have no other such swap, it's
  shown at its very lines. That each separate run of swaps is shown is only tested.
- A search is cut short only on a resource that has at least 50,000 different swaps, and the
  comparison then has a warning.

**Every finding points to the exact lines in both original logs.** It's proved that:

- Each line that a finding cites is, letter for letter, the line of that number in the whole log,
  even if only an excerpt was compared. The lines cited from one log are the counterparts of those
  from the other.
- Cutting a line into colored pieces loses and changes nothing.
- For each finding on the short list, the report has the four lines of its best place, each with its
  file's name and its number, and the right numbers for up to five other places. A quote differs
  from its line only by an indent after any carriage return, which Markdown needs.

Decoding a file is only tested. So is that the report puts each quote under its own heading, and has
no others.

**Nothing outside the excerpts affects a race, a score or a pairing.** It's proved that an excerpt
starts and stops where [its rules](#one-test-of-a-suite) say, that it's the whole log if both fields
are empty, and that its lines are read just as they would be in a log that had no others. That the
findings, scores, pairings, counts and warnings then come out the same is only tested, on generated
logs against ones that were cut by hand.

**The short list is just the suspects or, if there are none, the top ten that aren't dismissed.**
That's proved, given each finding's verdict, and so is that it's in order of rank. That a verdict or
a note stays with its own finding is only tested, in part on generated runs of changing the
settings.

It's also proved that:

- Findings are in order of score. The scores themselves are only tested.
- A finding's line counts as a write just when it was read as writing that resource, whatever else
  the line does. A reworded step does so just when either of its lines was.
- A comparison always has a warning if fewer than two threads were found in either log, or in its
  excerpt.

**The page itself is only tested,** in Chromium. That takes in the dialog, all that the page draws
and saves, and the warnings' wording and display, there and in the report. It also takes in a worker
that's missing or breaks (test/failed_worker.mjs). The page then says so, shows no findings, and
tries again when you open the same logs or reload.

The proofs don't rule out a crash, or a comparison that never ends. The compiler refuses any code
that sends a request, loads an address or follows a link (package.stet).

## Using the page

### The tabs

- **Races** has the ranked findings. Each is drawn on facing timelines, quotes its lines from both
  logs, and says why it ranks where it does. A line's number, or its dot, opens the original log.
- **Threads** sets each pair of threads side by side, and lists your [splits](#reworded-lines).
- **Identifiers** shows what was paired with what, and lets you correct it. A correction is ignored
  while either of its identifiers isn't found in its log, or in the excerpt that's compared.
- **Resources** shows what counted as a resource, and lets you add names.

Press `?` for the keys.

### Opening logs

**Open your logs** takes two files or pasted texts. A log may have 100,000 lines and 20 MB, and only
the first 2,000 bytes of a line are compared. The dialog names up to four threads of each log or
excerpt, from its first 30 KB.

The last logs that you opened are kept over a reload, and so are your verdicts, notes and
corrections for each pair of logs. **Forget your logs**, under Examples, removes them.

### Verdicts, notes and the short list

**Dismiss** the noise, mark the **Suspects** and add notes. **Export short list** writes the
suspects as Markdown. Until you mark one, it takes the top ten findings that you haven't dismissed.

Comparing again keeps your verdicts and notes. A finding has what you decided of the same lines
swapping on the same resource, even if a name that you add shortens the resource's. Otherwise it has
what you decided of the same statements. If findings that you judged apart become one, it has all
their notes, and is a suspect if any was, or dismissed if all were.

A verdict is saved with the lines of up to 100 of its finding's places, spread evenly. The rest are
known only by their statements, which a change of the Thread field can alter.

A finding is known by its resource and its passing lines' statements. So a reworded swap joins any
others of those statements, and shares their verdict and note. The same statements on one resource
are also one finding in every excerpt, so dismissing them in one test does so in another.

### One test of a suite

If your logs hold a whole suite, fill in **Start at** and **Stop at** when you open them. Both are
optional. Each takes plain text, to be found anywhere in a line. Capitals count, and spaces around
the text are dropped.

A log's *excerpt* starts at its first line that has the Start text, or at the top if that field is
empty. Beware that `START test1` is also found in `START test10`. If a log lacks the Start text, the
dialog says which, and won't compare.

The excerpt stops at the first later line that has the Stop text, so never at its own first line.
Both lines are included. If that field is empty, or no later line has the text, it runs to the end.
The dialog gives each excerpt's number of lines, and says if the Stop text wasn't found. An excerpt
is one unbroken stretch of lines, so it has any that other tests logged meanwhile.

The races, scores, pairings, counts and warnings are those that you'd get by cutting the logs by
hand, and the timelines and the tabs show only the excerpts. But lines keep their numbers from the
whole files, and a number opens the whole log. The top of the page and the exported short list say
that excerpts were compared, and give their lines and your texts. The limits on size apply to the
whole files.

The texts are kept over a reload. When you change them, the pair of logs keeps its verdicts, notes
and corrections. A split stays with its two lines, and is listed only while both are in the
excerpts.

## How a line is read

### Threads

A thread may be written as `[worker-1]`, `(main)`, `Thread-3`, `T2`, `thread=…`, `tid=…`,
`goroutine=…`, a JSON member, or the number in a logcat or glog line. A name such as `asyncio_0` is
found only in brackets or in a field. A message's mention of `thread 5` counts if the line has no
other thread.

An indented line with no thread continues the one above. A line with no thread touches no resource.
If a log has exactly one thread, the page names it in a warning, which can be exported though there
are no findings.

**After a logger.** A name that's found straight after the time is also found after one logger's
name, with or without dashes, and on either side of the level, as in `- shop - Thread-1 - INFO` and
`INFO shop Thread-1`. It wins over a thread that the message mentions. But the two words could be
the start of the message. So a line of just `started Thread-1` has no thread, and a field such as
`thread=main` wins over `shop worker-1` or `shop - Thread-1`, unless a dash or a level follows.

**The Thread field.** If the thread is in another field whose name is one word, give that name in
the Thread field when you open the logs.

A line can't settle which brackets hold its thread, so the page takes the first that look like a
name. That's wrong for `[shop] [exec-1]` and for `[com.acme.Cache] [main]`, and it then misses races
or makes them up. Write `[2]`, `[3]` and so on in the Thread field to take that pair of square
brackets. Every pair counts, in the order that they open, even one inside another. A line with fewer
pairs, or with nothing in that one, has no thread.

### Where a thread's name ends

A name is taken whole, with its spaces and any brackets inside it, as in `[writer thread 1]`,
`[elasticsearch[node-1][write][T#1]]`, `[thread=Test worker]` and `thread=pool[io]-1`.

A time, a level or another field beside it is left out, as in `[INFO writer thread 1 req=5]`, though
`[INFO main]` is one name. Any other word there is part of the name, so `[Cache thread 1]` and
`[Db thread 1]` are two threads until you write `thread` in the Thread field.

With no brackets or quotes around it, a name ends at a space, so the thread of `writer thread 1: …`
is `thread 1`. Only `- writer thread 1 -` and Python's `Thread-1 (run) -` are whole there.

### Levels

The page knows `TRACE`, `DEBUG`, `INFO`, `NOTICE`, `WARN`, `WARNING`, `ERROR`, `ERR`, `FATAL`,
`SEVERE`, `CRITICAL`, `PANIC`, `FAIL`, `FAILED` and `FAILURE`, in capitals or not. In capitals only,
it knows `VRB`, `TRC`, `DBG`, `INF`, `WRN`, `FTL`, `VERBOSE`, `FINE`, `FINER` and `FINEST`, and the
letters `V`, `D`, `I`, `W`, `E` and `F`. `FTL` counts as `FATAL` does. Any other level is taken for
part of a name, as in `[dbg]` or `[CONFIG Thread 1]`.

A line has the same thread at any of these levels, which is only tested, on generated lines.
`[INFO main]` and `[WARN main]` are one thread too, under the name that comes first in the log.

A line can't always settle what its level is. `[error handler]` and `[debug handler]` are one
thread, unless the name is in quotes, or a level in capitals comes before it or straight after. A
letter that ends a plain name is part of it, so `[main I]` and `[main W]` are two threads.

### Identifiers and values

Identifiers are words with a digit in them, numbers of eight digits or more, numbers in a resource's
name, and the values of fields such as `order_id`. Other numbers are values, which may differ
between aligned lines and are then highlighted. A word with no digit isn't an identifier, unless
it's a long hexadecimal one, an id's value or a temporary name. `req=4821` isn't aligned with
`req=4a21`, as only the second is an identifier.

A number of up to three digits is told apart by the word before it, so row 17 and thread 17 are two
identifiers. In a resource's name that's the name's own word, so `account id=17` and `order id=17`
are two as well, and so are row 17 of two tables.

A longer number is one identifier wherever it stands, so that `8841` is the same in `order 8841` and
`/orders/8841`. That also makes one of `account 1001` and `queue 1001`, and of one date in two
paths. If the two change differently, the lines about one of them aren't aligned, and a race there
is missed.

A piece of a path is a temporary name if it starts with `tmp` or `.tmp` and has six or more
characters after that, digit or not, as in `/tmp/tmpabcxyz`. That takes in fixed names such as
`/etc/tmpfiles.d`, which may then be paired with another. It leaves out `/tmp/buildqwerty`, and a
`tmpabcxyz` with no slash beside it. A file's ending counts, so `tmpabcxyz.json` and
`tmpabcxyz.lock` are paired separately.

### Times

A date or a time is masked, unless it's in a resource's name, where it's paired. A number that
stands alone before the thread, such as an uptime or the process's number, is masked too.

Times include fourteen digits that spell a date and time from 1900 to 2999, the form
`2027-01-08_09-15-02`, and any number that's the value of `ts`, `time`, `timestamp` or `uptime`. The
first two are paired when they're an id's value, or come straight after a name as in
`order 20270108091502`.

### What counts as a resource

Resources are paths, URLs, data files, addresses, keys such as `stock:sku-12`, names after a noun
such as `lock`, `table` or `queue`, and the objects of verbs such as `read` and `write`. The words
are English. A quoted name is taken whole, though a quoted message, as in `msg="…"`, is read word by
word. Capitals count, so `Account 17` isn't `account 17`.

A shared `request_id=r-12` or `trace:4bf9` isn't a resource, and nor is a source file such as
`till.go`. `its`, `this` and the like name nothing. A word that ends in -ed, -ing or -ly isn't a
name, so `write tally` names nothing until you add `tally` on the Resources tab.

A logger's name isn't a resource if the thread follows it, or if it's set off as in
`INFO app.db - …` or `INFO app.db : …`. But `INFO app.db: hello` names a file, so lines that share
nothing can race on `app.db`.

### Which one a name means

A resource's name includes whatever the line says about which one it is.

**A number or a name** that directly follows the verb's object, or what a lock is on, is part of it,
as in `account 17`, `order #1001`, `user alice` and `connection conn-1`. Such a number is paired
like any identifier. `account #17`, `account id=17` and `account[17]` are all `account 17`, while
`bank account 17` and `balance of account 17` are names of their own.

**An index** is part of a name, as in `totals[ann]` and `grid[1][2]`. So is an `id`, a `name` or a
`key` that comes first in brackets, as in `Order(id=17, paid=true)` and `User(name=ann)`. That
field's value is paired, digit or not, and a record's other fields are left out. Braces inside a key
are part of it, as in `user:{17}:name` and `key cart.{17}`.

**A date** is part of a name that it directly follows, if it has no time of day, as in
`report 2027-01-08`. It's paired like a date in a path. It doesn't join a path, an address, a key
such as `stock:sku-12` or a name that you've added.

**Values** stay values in `counter=5`, `counter = 5` and `checkouts to 2`. Durations, sizes and
words such as `successfully` or `again` aren't part of a name. Those words are known by a list and
by their endings, so a rare one may be taken for a name, or a rare name for one of them.

A line can't always settle which a number is. `wrote balance 100` and `read balance 90` name two
things, so a race between them is missed. Add `balance` on the Resources tab to make them one, with
the numbers as values. That goes for a date too, as in `set key expiry 2027-01-08`. The other way,
the number in `wrote account: 17` is a value, so different accounts can race on `account`.

**What a thing is for** joins its name, just as what follows `of` does, if the object is a *bare
name*, which is one word with no digit. So `balance for account 17` and `cart for user alice` are
names. A duration, a request, a trace or a thread doesn't join, and nothing joins a path or
`lock audit`.

That can join too much. `counter for job 1` and `counter for job 2` are two things, and so are
`balance for account 17` and `balance of account 17`, until you add the bare name on the Resources
tab. A request or a thread is known only by its words, as in `req-7`, `trace ab12`, `worker 3` or
`T2`, so `for r-7` and `for exec-1` do join. It can also join too little. Nothing joins in
`cart for alice`, `cart for user=alice`, `stock in shop 17`, `order, id=17` or
`account balance for user 17`, so different ones can race.

### Paths and URLs

A path or a URL keeps its query and most marks, as in `/data/day=1/a`, `copy(1).txt` and
`/item?id=7`. Unless it's in quotes, it ends at a space, a comma, a semicolon, an apostrophe,
brackets that nothing follows, or a last `=` that gives a value, as in `/config/size=5`.

But a path with no file ending yet goes on over a single space, if the next word starts with a
letter and has the same kind of slash, as in `C:\Program Files\shop`. It doesn't go on with a
protocol such as `HTTP/1.1`, a URL, or a field such as `to=/tmp/b`.

That joins too much in `copied /data/a out/b`, `copied C:\a D:\b` and `GET /stock text/html`, so
races on those are missed. It still cuts `/data/my notes.txt`, `C:\Program Files (x86)\shop`,
`/My Old Files/a`, `/disk 2/a` and `/J.Doe files/a`, so different files there can race. It also cuts
a URL, and a path such as `out/my files/a.txt` that doesn't say where it starts.

### An object that leads somewhere

A verb's object may lead by `to`, `into`, `from`, `of` or `in` to a path, a URL, a data file, or a
named table or queue. That's then the resource, and the object isn't one, unless it's
[a part of that table](#wholes-and-their-parts). After `for`, a bare name gives way to a path too.

Only the first table or queue counts, and at most one word may come between the object's name and
its `to`. So `rows for request 7 to table users` is on `rows`. So are `rows to users`,
`rows to topic mail` and `rows to table archived`.

### Wholes and their parts

A table is a *whole*, and so is a URL without its query. Nothing else is. A *part* races with itself
and with its whole, but not with another part. A line that names both is about the part, and the
Resources tab counts it among the whole's touches too. Lines on two parts still race on anything
else that both name, such as a lock or `db=shop`.

| A line that names | Is on |
|-|-|
| a URL with a query | a part of the URL without one. |
| a row or a key of a table, whichever comes first | a part, with the table in its name. `row 17 of the orders table`, `table=orders row_id=17` and `total in table orders row[17]` are all `table orders row 17`. |
| an object with an identifier in its name, which leads to a table | a part, with the name that it would have with no table. `order 17`, `order-81` and `balance for account 17` are such objects. A slot, a shard or a partition has its table in its name, as a row does. |
| a path, or a key such as `stock:sku-12`, which leads to a table | that resource, and the whole table beside it. |
| any other object that leads to a table | the whole table. `rows`, `5 rows`, `10k rows` and `rows 17-20` are such objects. |
| a table in any other way | the whole table, as in `deleted table orders` and `truncated the orders table`. |

So `updated order 17 in table orders` races with `read order 17` and with `truncated table orders`,
but not with order 18 or row 18. An object is a part even if it would name nothing with no table, as
in `deleted order 17`, `inserted new order 17` or `wrote message 17`.

A line can't always settle which it's on:

- `order 17` in two tables is one thing, and isn't row 17 of either.
- `user alice in table users` is on the whole table, so it races with `user bob` there. So are
  `table orders rows 17-20` and `table orders partition 3`, which race with every row.
- The order is no object that leads to the table in `order 17 was updated in table orders` or
  `updated order 17 table=orders`, so those are on the whole table too.
- `read top 10 from table orders` is on a part, `top 10`, and `table orders id=17` is another table.
- `dropped table orders` names nothing, as the page doesn't know that verb.
- A folder doesn't race with its files. A cache isn't a whole either, so `cache=users key=17` and
  `cache=users key=18` race on `cache users`. Nor is `orders` in `key k1 of orders`.

## How the logs are compared

### Pairing and aligning

Threads are paired by their statements and the identifiers in them, with some weight for keeping a
name. Ties go by the numbers that they report, and then by the order that they started. So if two
threads are renamed and log the very same lines, a swap of their first lines is missed. An id from a
counter may be paired wrongly.

The order of the lines is taken for the order of the events, and only lines that are aligned or
reworded can swap. A line with no counterpart is in no finding, and that can happen just because it
changed places with another line of its own thread. If a pool splits its jobs among its workers
differently in the two runs, the jobs that moved aren't aligned.

### Reworded lines

The thread that loses a race usually says so: `read /d/x.json` becomes `could not read /d/x.json`.
Such lines aren't aligned, but they're matched as one step, which is *reworded*.

**Which lines match.** Threads, identifiers and lines are paired first, and matching changes none of
that. A leftover passing line fits a leftover failing line if all of these hold:

- They're on paired threads, in the same gap between those threads' aligned lines. The start and the
  end are gaps too.
- They differ in more than their identifiers and values. An identifier, a value or a time that only
  one of them has isn't enough.
- They name the same resource, anywhere in the line, with its identifiers paired. A whole also fits
  one of its parts, and the step then races only with lines on the whole. Two different parts never
  fit by way of their whole. They may still fit by something else that both name, such as a lock,
  and the step then also races with lines on their whole.
- They aren't about different jobs. An identifier is *spare* if it has no counterpart in the other
  line. If both lines have spare ones, none of those may be paired with anything.

A gap's passing lines are taken in order. Each matches the first failing line that fits it and comes
after the last one matched.

A line that's read as naming no resource matches nothing. `could not read account 17` names one, but
`account 17 not found`, `KeyError: 'user-7'` and a bare exception don't. Nor does a line with no
thread, such as a stack trace's.

A renamed thread that has no statement in common with its counterpart isn't paired, so its lines
match nothing until you pair it. That goes for a resource's identifier too, if it changed and is in
no aligned line.

**Findings.** A reworded step swaps like any other, but only on resources that both of its lines
name, in whole or in part. It writes a resource if either line does, and otherwise reads or locks it
if either does, the passing line first. The counts at the top of the page still treat its lines as
ones that differ.

**Splitting.** A match is a guess, so you can split one, from the finding or from its row on the
Threads tab. Those two lines then don't fit each other, and the matching is done again. The Threads
tab lists your splits, and lets you undo each. Correcting an identifier or adding a resource can
also make or break a match.

### Scores

A finding has the score of its best place. That's the sum of these points, kept between 0 and 100.
Just one of the first four rows applies.

| Clue | Points |
|-|-|
| One thread writes the resource, and the other reads or writes it. | 40 |
| Both threads only read it. | 0 |
| They only took turns at a lock in another order. | 15 |
| The lines don't both say whether they read or write it. | 20 |
| Either step was reworded, or both were. | 30 |
| One of the lines reports a different number in the failing run. A reworded step's numbers don't count. | 20 |
| Within its next three lines, one of the threads does something different. A reworded step counts as that. | 20 |
| The first error that only the failing run logged names the resource. | 20 |
| The statements swap in three places or more. | -15 |
| The swap came after that first error. | -40 |

### How long it takes

Comparing can take minutes, in a worker, and nothing limits it. The search on one resource does stop
at 50,000 swaps, and the page and the report then say so.

Two plain logs of 100,000 lines take five to fifteen seconds, even if nearly every line is left over
(test/largest.mjs). But JSON lines took 14 s, 300 threads on 300 files 20 s, and 100,000 threads
40 s. 10,000 lines of 2 KB that list a table's rows or orders took from 63 s to over four minutes,
and the Resources tab can then freeze for seconds. Lines of a thousand brackets each are as slow.

## Known faults

Few of these come with a warning. To *swap* two lines, put them in the passing log in the order
given, and in the failing log in the other order. Start the first with `[a]` and the second with
`[b]`, unless they have threads of their own. Where a whole log is given, `|` separates its lines.

### Races that aren't there

Some names are cut short, so different things become one:

| Swap this | With this | They race on |
|-|-|-|
| `wrote /d/O'Brien.txt` | `read /d/O'Neil.txt` | `/d/O` |
| `wrote /d/report(1)` | `read /d/report(2)` | `/d/report` |
| `wrote /d/dt=2027-01-08` | `read /d/dt=2027-01-09` | `/d/dt` |
| `PUT /item?ids=1,2` | `GET /item?ids=1,3` | `/item?ids=1` |
| `wrote grid[1, 2]` | `read grid[1, 3]` | `grid 1` |
| `wrote user @ann` | `read user @bob` | `user` |
| `wrote topic orders partition 1` | `read topic orders partition 2` | `topic orders` |
| `UPDATE orders SET n=1 WHERE id=17` | `UPDATE orders SET n=1 WHERE id=18` | `orders` |

Some things are wrongly taken for resources. Swap `wrote /d/a.json` and `read /d/b.json`, with the
same one of these after each, and they race on it:

- An id or a host, as in `request_id:req-81`, `trace_id=0x4bf9` or `host:web-1`.
- A source file, as in `(C:\src\Till.cs:12)` or `at file:///app/till.js:12:3`.
- A logger, as in `[com.acme.db]` or `"logger_name":"app.db"`.

XML's closing tags are taken for paths. Swap `sent <order><id>1</id></order>` and the same with `2`,
and they race on `/id` and `/order`.

### Threads that are missed or wrong

- A plain name in brackets is ignored if it's over 60 bytes, until you write `[1]` in the Thread
  field. So `[org.springframework.kafka.KafkaListenerEndpointContainer#0-0-C-1] wrote /d/x.json` has
  no thread.
- The Thread field doesn't take a name such as `process.thread.name`, `@tid` or `Thread Name`. With
  the first of those there, `{"process.thread.name":"a","message":"wrote /d/x.json"}` has no thread.
- `[D]`, `[E]`, `[F]`, `[I]`, `[V]` and `[W]` are taken for levels. So swapping
  `[W] wrote /d/x.json` and `[R] read /d/x.json` finds nothing.
- A test runner's `[ RUN ]` and `[ OK ]` are taken for threads. So the log
  `[ RUN ] Shop.Pay | wrote /d/x.json | [ OK ] Shop.Pay` gets no warning that none were found.

### Races that are missed

With the passing log `[a] wrote /d/x.json | [b] read /d/x.json`, nothing is found in these cases:

- The line moved within its thread. Add `[b] heartbeat` at the end, and reverse all three lines for
  the failing log.
- The race was lost and then retried. The failing log is the same, after
  `[b] could not read /d/x.json`.
- The run died first. The failing log is just `[b] could not read /d/x.json`.
- A value that changed looks like an identifier. Swap the lines, and end each with `version=v2`,
  except that the failing read has `version=v1`. A value of eight digits, such as `25000000`, looks
  like one too.
- A duration changed its form. Swap the lines, and end the read with `in 59s` in one run and `in 1m`
  in the other.

Nothing is found in these swaps either:

| Swap this | With this |
|-|-|
| `{"thread":"a","msg":"wrote /d/x.json\n"}` | `{"thread":"b","msg":"read /d/x.json"}` |
| `wrote /d/x.json` | `read ‘/d/x.json’`, in curly quotes |
| `wrote /out/bundle.js`, which looks like source code | `read /out/bundle.js` |
| `updated status of order 17` | `read status of order 17` |
| `put user:17` | `get user:17` |
| `deleted C:/d/x.bin` | `opened C:/d/x.bin` |
| `deleted \\srv\d\x.bin` | `opened \\srv\d\x.bin` |
| `deleted out/a.bin` | `opened out/a.bin` |

An added name with a space in it does nothing. Swap `saved hit count` and `checked hit count`, add
`hit count` on the Resources tab, and there's still no finding.

### Ranks that mislead

- An error that's printed above the log, as pytest prints it, makes a true race score 0. Swap
  `wrote /d/x.json` and `read /d/x.json`, and put `E   AssertionError` at the top of the failing
  log.
- One extra poll can make a Likely finding. Take `[b] read total=0 | [a] wrote total=1 |
  [b] read total=1` as the passing log, and the same with its first line twice as the failing one.
  That scores 80.
- The nearest verb says what's done. So `opened /d/x.json mode=w` is a read, and swapping it with
  `read /d/x.json` scores 0. Swapping `wrote /d/a.json from /d/in.json` and
  `wrote /d/b.json from /d/in.json` scores 40, as two writes of `/d/in.json`.

### On the page

- If you're typing a note as "Comparing again…" ends, another finding may be selected, and the rest
  of your letters then act as shortcuts. Take `[a] write tally | [b] read tally |
  [a] wrote /d/x.json | [b] read /d/x.json` as the passing log, and its lines 2, 1, 4 and 3 as the
  failing one. End both with 99,000 lines such as `[m] tick job-1`, so that comparing is slow. Add
  `tally` on the Resources tab, go back to Races, and keep typing a note.
- A file that's refused leaves the old one in the dialog, with Compare still on. Choose two good
  files, and then one of over 100,000 lines in place of either.

## The code

    stet prove --thorough
    stet test --thorough --scripts    # needs Node 22.15 or later, and Chromium
    stet release                      # writes the site to site/dist

The code is in site/src. These four folders have the rules, and no var or view:

| Folder | What it does | Start with |
|-|-|-|
| reading/ | It turns text into events. threads/ finds who wrote a line and resources/ what it touches, and both stand on the tokens, levels and vocabulary in words/. | log.stet |
| comparing/ | It pairs and aligns the logs, and finds and scores the races. | comparison.stet |
| judging/ | It keeps verdicts and notes with their findings. A `Review` is what's saved for a pair of logs, and `Judgments` are what that means for one comparison. | review.stet |
| showing/ | It lays the results out, as timelines, rows and warnings. | scene.stet |

study.stet holds all that's worked out about two logs, and report.stet writes the short list, with
its lemmas in proofs/. session.stet, triage.stet, saved_reviews.stet and commands.stet have the
page's main state. app.stet and views/ draw it.

A file's tests are beside it, under the same name. A .tests file with no such code tests one subject
across several files, as comparing/wholes.tests does. Shared helpers are in helpers.tests, and
comparing/rewording_model.tests is a plain model to check the code against. The scripts in test/
drive the built page. At the top of the project, saved/ records the types that browsers have saved,
and `stet accept` brings it up to date.

Two of Stet's parts that might have fitted were left. extra/diff_view does its own comparison and
numbers its own lines, so it can't show a thread's lines under their original numbers with paired
identifiers as equal. extra/zoomable moves a whole picture, while the timelines draw only the
stretch of a long log that's in view.
