# The Run That Failed

A web page for a test that fails only now and then. Give it the log of a run that passed and of one
that failed. It masks the times, pairs the identifiers that changed, aligns the logs thread by
thread, and ranks the places where two threads touched one resource in opposite orders. There's no
server, and the logs stay in your browser.

It's written in Stet, whose pages are experimental. It has been tried only in Chromium.

    stet run --watch                  # serves it at http://127.0.0.1:8080
    stet prove --thorough
    stet test --thorough --scripts    # needs Node 22.15 or later, and Chromium
    stet release                      # writes the site to site/dist

## Using it

The page opens on one of four made-up examples. **Open your logs** takes two files or pasted texts.

- **Races** has the ranked findings. Each is drawn on facing timelines, quotes its lines from both
  logs, and says why it ranks where it does. A line's number, or its dot, opens the original log.
- **Dismiss** the noise, mark the **Suspects** and add notes. **Export short list** writes them as
  Markdown. Until you mark a suspect, it takes the top ten that you haven't dismissed.
- **Threads** sets each pair of threads side by side, and lists your splits (see below).
- **Identifiers** shows what was paired with what, and lets you correct it. A correction is ignored
  while either of its identifiers isn't found in its log, or in the excerpt that's compared.
- **Resources** shows what counted as a resource, and lets you add names.

The last logs that you opened are kept over a reload, and so are your verdicts, notes and
corrections for each pair of logs. **Forget your logs**, under Examples, removes them. Press `?` for
the keys.

**Comparing again keeps your verdicts and notes,** within one limit below. A finding has what you
decided of the same lines swapping on the same resource, even if a name that you add shortens the
resource's. Otherwise it has what you decided of the same statements. If findings that you judged
apart become one, it has all their notes, and is a suspect if any was, or dismissed if all were.

## One test of a suite

If your logs hold a whole suite, fill in **Start at** and **Stop at** when you open them. Both are
optional. Each takes plain text, to be found anywhere in a line. Capitals count, and spaces around
the text are dropped.

- A log's *excerpt* starts at its first line that has the Start text, or at the top if that field
  is empty.
- It stops at the first later line that has the Stop text, so never at its own first line. Both
  lines are included. If that field is empty, or no later line has the text, it runs to the end.
- The dialog gives each excerpt's number of lines and its threads, and says if the Stop text wasn't
  found. As for a whole log, it names up to four threads, from the first 30 KB. If a log lacks the
  Start text, it says which, and won't compare.

The races, scores, pairings, counts and warnings are those that you'd get by cutting the logs by
hand, and the timelines and the tabs show only the excerpts. But **lines keep their numbers from the
whole files,** and a number opens the whole log. The top of the page and the exported short list say
that excerpts were compared, and give their lines and your texts. The limits on size apply to the
whole files.

The texts are kept over a reload. When you change them, the pair of logs keeps its verdicts, notes
and corrections. A split stays with its two lines, and is listed only while both are in the
excerpts. The same statements swapping on the same resource are one finding in any excerpt, so they
have one verdict and one note.

## Reworded lines

The thread that loses a race usually says so: `read /d/x.json` becomes `could not read /d/x.json`.
Such lines aren't aligned, but they're matched as one step, which is *reworded*.

**Which lines match.** Threads, identifiers and lines are paired first, and matching changes none of
that. A leftover passing line fits a leftover failing line if all of these hold:

- They're on paired threads, in the same gap between those threads' aligned lines. The start and the
  end are gaps too.
- They differ in more than their identifiers and values. An identifier, a value or a time that only
  one of them has isn't enough.
- They name the same resource, anywhere in the line, with its identifiers paired. A whole also fits
  one of its parts, and the step then races only with lines on the whole. Two different parts never
  fit by way of their whole.
- They aren't about different jobs. An identifier is *spare* if it has no counterpart in the other
  line. If both lines have spare ones, none of those may be paired with anything.

A gap's passing lines are taken in order. Each matches the first failing line that fits it and comes
after the last one matched. **A line that names no resource, such as a bare exception, matches
nothing.**

**Findings.** A reworded step swaps like any other, but only on resources that both of its lines
name, in whole or in part. It writes a resource if either line does, and otherwise reads or locks it
if either does, the passing line first. A swap with a reworded step gets 30 points, once. The step's
own numbers earn nothing for changing. For the lines before it, it still counts as its thread doing
something different, and the counts at the top still treat its lines as ones that differ.

**Splitting.** A match is a guess, so you can split one, from the finding or from its row on the
Threads tab. Those two lines then don't fit each other, and the matching is done again. The Threads
tab lists your splits, and lets you undo each. Correcting an identifier or adding a resource can
also make or break a match.

## The rules, and what's proved

**The proofs start from how the lines were read.** Which words are threads, identifiers, resources
and verbs is a guess, and is only tested, in part on generated lines. A wrong guess can hide a race
or make one up, with no warning. The next two sections have the limits and the known faults.

**An identifier in one log stands for only one in the other, throughout.** It's proved that the
pairing is one to one, whatever is guessed or chosen by hand, and that two lines are aligned only if
their threads and all their identifiers are paired with each other. Whether the right ones are
paired is only tested.

**A line has at most one counterpart.** That's proved, and so is that a reworded match:

- never changes the pairing, displaces an aligned line, crosses an aligned line or another match of
  its thread, or joins two lines that you've split;
- joins lines on paired threads that name the same resource, leaving aside the identifiers in its
  name. That those are paired with each other, so that one order isn't taken for another, is only
  tested.

The other rules on which lines match are only tested, in part against a plain model that tries every
two lines.

**Reordered events that share no resource are never reported as a race.** It's proved that the two
events of every finding are on different threads, are in opposite orders in the two logs, and were
read as touching the finding's resource in each.

**Two parts of one whole never race on it.** A row, a key or an object such as `order 17` is a part
of its table, and a URL with a query is a part of the URL without one. Nothing else is a whole. It's
proved that no finding on a whole has two lines that were both read as naming parts of it. Which
lines name parts is only tested.

**Threads that touch one resource in opposite orders are reported.** This is proved only for lines
that were aligned or matched, and finding those is only tested. A line with no counterpart is in no
finding, and that can happen just because it changed places with another line of its own thread.

A *swap* is two such lines on different threads that name one resource in both logs, and are in
opposite orders. One of the two may name just a part of it. It's proved that:

- For every swap, a finding on that resource shows the same thread overtaking the same other one,
  unless the search on that resource was cut short. If those threads have no other such swap, it's
  shown at its very lines. That each separate run of swaps is shown is only tested.
- A search is cut short only on a resource that has at least 50,000 different swaps, and the
  comparison then has a warning.

**Every finding points to the exact lines in both original logs.** It's proved that:

- Each line that a finding cites is, letter for letter, the line of that number in the whole log,
  even if only an excerpt was compared. The lines cited from one log are the counterparts of those
  from the other.
- Cutting a line into colored pieces loses and changes nothing.
- For each finding on the short list, the report has the four lines of its best place, each with its
  file's name and its number, and the right numbers for up to five other places. A quote differs
  from its line only by an indent after any carriage return, which Markdown needs.

Decoding a file is only tested. So is that the report puts each quote under its own heading, and has
no others.

**Nothing outside the excerpts affects a race, a score or a pairing.** It's proved that an excerpt
starts and stops where the rules above say, that it's the whole log if both fields are empty, and
that its lines are read just as they would be in a log that had no others. That the findings,
scores, pairings, counts and warnings then come out the same is only tested, on generated logs
against ones that were cut by hand.

**The short list is just the suspects or, if there are none, the top ten that aren't dismissed.**
That's proved, given each finding's verdict, and so is that it's in order of rank. That a verdict or
a note stays with its own finding is only tested, in part on generated runs of changing the
settings.

It's also proved that:

- Findings are in order of score. The scores themselves are only tested.
- A finding's line counts as a write just when it was read as writing that resource, whatever else
  the line does. A reworded step does so just when either of its lines was.
- A comparison always has a warning if fewer than two threads were found in either log, or in its
  excerpt.

**The page itself is only tested,** in Chromium. That takes in the dialog, all that the page draws
and saves, and the warnings' wording and display, there and in the report. It also takes in a worker
that's missing or breaks (test/failed_worker.mjs). The page then says so, shows no findings, and
tries again when you open the same logs or reload.

The proofs don't rule out a crash, or a comparison that never ends. The compiler refuses any code
that sends a request, loads an address or follows a link (package.stet).

## What it understands, and its limits

- **Threads** may be written as `[worker-1]`, `(main)`, `Thread-3`, `T2`, `thread=…`, `tid=…`,
  `goroutine=…`, a JSON member, or the number in a logcat or glog line. For another field whose
  name is one word, give that in the **Thread field** when you open the logs. A message's mention of
  `thread 5` counts if the line has no other. An indented line with no thread continues the one
  above. A line with no thread touches no resource.
  - A name that's found straight after the time is also found after one logger's name, with or
    without dashes, and on either side of the level: `- shop - Thread-1 - INFO`,
    `INFO shop Thread-1`. It wins over a thread that the message mentions.
  - The two could be the message's first words. So a line of just `started Thread-1` has no thread,
    and a field such as `thread=main` wins over `shop worker-1` or `shop - Thread-1`, unless a dash
    or a level follows. A name such as `asyncio_0` is found only in brackets or in a field.
- **A thread's name is taken whole,** with its spaces and any brackets inside it:
  `[writer thread 1]`, `[elasticsearch[node-1][write][T#1]]`, `[thread=Test worker]`,
  `thread=pool[io]-1`. A time, a level or another field beside it is left out, as in
  `[INFO writer thread 1 req=5]`, though `[INFO main]` is one name.
  - Any other word there is part of the name, so `[Cache thread 1]` and `[Db thread 1]` are two
    threads until you write `thread` in the Thread field.
  - With no brackets or quotes around it, a name ends at a space, so `writer thread 1: …` is
    `thread 1`. Only `- writer thread 1 -` and Python's `Thread-1 (run) -` are whole there.
- **The levels that the page knows** are `TRACE`, `DEBUG`, `INFO`, `NOTICE`, `WARN`, `WARNING`,
  `ERROR`, `ERR`, `FATAL`, `SEVERE`, `CRITICAL`, `PANIC`, `FAIL`, `FAILED` and `FAILURE`, in
  capitals or not. In capitals only, it knows `VRB`, `TRC`, `DBG`, `INF`, `WRN`, `FTL`, `VERBOSE`,
  `FINE`, `FINER` and `FINEST`, and the letters `V`, `D`, `I`, `W`, `E` and `F`. `FTL` counts as
  `FATAL` does. **Any other is taken for part of a name,** as in `[dbg]` or `[CONFIG Thread 1]`.
  - A line has the same thread at any of these levels. That's only tested, on generated lines.
    `[INFO main]` and `[WARN main]` are one thread too, under the name that comes first in the log.
  - A line can't always settle what its level is. `[error handler]` and `[debug handler]` are one
    thread, unless the name is in quotes, or a level in capitals comes before it or straight after.
    A letter that ends a plain name is part of it, so `[main I]` and `[main W]` are two threads.
- A line can't settle **which brackets** hold its thread, so the page takes the first that look like
  a name. That's wrong for `[shop] [exec-1]` and for `[com.acme.Cache] [main]`, and it then misses
  races or makes them up. Write `[2]`, `[3]` and so on in the Thread field to take that pair of
  square brackets. Every pair counts, in the order that they open, even one inside another. A line
  with fewer pairs, or with nothing in that one, has no thread. If a log has exactly one thread, the
  page names it in a warning, which can be exported though there are no findings.
- **Identifiers** are words with a digit in them, numbers of eight digits or more, numbers in a
  resource's name, and the values of fields such as `order_id`. A number of up to three digits is
  told apart by the word before it, so row 17 and thread 17 are two identifiers. In a resource's
  name that's the name's own word, so `account id=17` and `order id=17` are two as well, and so are
  row 17 of two tables. Other numbers are values, which may differ between aligned lines and are
  then highlighted. But one that stands alone before the thread, such as an uptime or the process's
  number, is masked like a time. A date or a time is masked, unless it's in a resource's name, where
  it's paired.
  - Times include fourteen digits that spell a date and time from 1900 to 2999, the form
    `2027-01-08_09-15-02`, and any number that's the value of `ts`, `time`, `timestamp` or `uptime`.
    As an id's value, or straight after a name as in `order 20270108091502`, the first two are
    paired.
  - `account 1001` and `queue 1001` are one identifier, so that `8841` is the same in `order 8841`
    and `/orders/8841`. So is one date in two paths. If the two change differently, the lines about
    one of them aren't aligned, and a race there is missed.
  - A piece of a path is an identifier if it starts with `tmp` or `.tmp` and has six or more
    characters after that, digit or not, as `/tmp/tmpabcxyz` has. That takes in fixed names such as
    `/etc/tmpfiles.d`, which may then be paired with another. It leaves out `/tmp/buildqwerty`, and
    a `tmpabcxyz` with no slash beside it. A file's ending counts, so `tmpabcxyz.json` and
    `tmpabcxyz.lock` are paired separately.
  - Any other word with no digit isn't an identifier, unless it's a long hexadecimal one or an id's
    value. `req=4821` isn't aligned with `req=4a21`, as only the second is an identifier.
- **Resources** are paths, URLs, data files, addresses, keys such as `stock:sku-12`, names after a
  noun such as `lock`, `table` or `queue`, and the objects of verbs such as `read` and `write`. The
  words are English. A shared `request_id=r-12` or `trace:4bf9` isn't a resource, or a source file
  such as `till.go`. Nor is a logger's name that's set off as in `INFO app.db - …` or
  `INFO app.db : …`, or that the thread follows.
- **A resource's name includes whatever the line says about which one it is.**
  - A number or name that directly follows the verb's object, or what a lock is on, is part of it:
    `account 17`, `order #1001`, `user alice`, `connection conn-1`. Such a number is paired like any
    identifier. `account #17`, `account id=17` and `account[17]` are all `account 17`, while
    `bank account 17` and `balance of account 17` are names of their own.
  - So is an index, as in `totals[ann]` and `grid[1][2]`, and an `id`, a `name` or a `key` that
    comes first in brackets, as in `Order(id=17, paid=true)` and `User(name=ann)`. That field's
    value is paired, digit or not. A record's other fields aren't part of its name.
  - So is a date that directly follows a name and has no time of day, as in `report 2027-01-08`.
    It's paired like a date in a path. It doesn't join a path, an address, a key such as
    `stock:sku-12` or a name that you've added.
  - Braces inside a key are part of it, as in `user:{17}:name` and `key cart.{17}`.
  - If the object is a bare name, which is one word with no digit, `for` joins what follows just as
    `of` does: `balance for account 17`, `cart for user alice`. A duration, a request, a trace or a
    thread doesn't join, and nothing joins a path or `lock audit`.
    - A line can't always settle this. `counter for job 1` and `counter for job 2` are two things,
      and so are `balance for account 17` and `balance of account 17`, until you add the bare name
      on the Resources tab. A request or a thread is known only by its words, as in `req-7`,
      `trace ab12`, `worker 3` or `T2`, so `for r-7` and `for exec-1` do join.
    - The other way, nothing joins in `cart for alice`, `cart for user=alice`, `stock in shop 17`,
      `order, id=17` or `account balance for user 17`, so different ones can race.
  - Where the object leads by `to`, `into`, `from`, `of` or `in` to a path, a URL, a data file, or a
    named table or queue, that's the resource, and the object isn't one, unless it's a part of
    that table (see below). After `for`, a bare name gives way to a path too.
    - Only the first table or queue counts, and at most one word may come between the object's name
      and its `to`. So `rows for request 7 to table users` is on `rows`. So are `rows to users`,
      `rows to topic mail` and `rows to table archived`.
  - A path or a URL keeps its query and most marks: `/data/day=1/a`, `copy(1).txt`, `/item?id=7`. It
    ends at a space, a comma, a semicolon, an apostrophe, brackets that nothing follows, or a last
    `=` that gives a value, as in `/config/size=5`, unless it's in quotes.
  - But a path with no file ending yet goes on over a single space, if the next word starts with a
    letter and has the same kind of slash, as in `C:\Program Files\shop`. It doesn't go on with a
    protocol such as `HTTP/1.1`, a URL, or a field such as `to=/tmp/b`.
    - That joins too much in `copied /data/a out/b`, `copied C:\a D:\b` and `GET /stock text/html`,
      so races on those are missed.
    - It still cuts `/data/my notes.txt`, `C:\Program Files (x86)\shop`, `/My Old Files/a`,
      `/disk 2/a` and `/J.Doe files/a`, so different files there can race. It also cuts a URL, and
      a path such as `out/my files/a.txt` that doesn't say where it starts.
  - A row or key belongs to its table, whichever the line names first. `row 17 of the orders table`,
    `table=orders row_id=17` and `total in table orders row[17]` are all `table orders row 17`.
  - A quoted name is taken whole, though a quoted message, as in `msg="…"`, is read word by word.
    `its`, `this` and the like name nothing.
  - Values stay values in `counter=5`, `counter = 5` and `checkouts to 2`. Durations, sizes and
    words such as `successfully` or `again` aren't part of a name. Those words are known by a list
    and by their endings, so a rare one may be taken for a name, or a rare name for one of them.
- **Wholes and parts.** A line that names both a whole and a part of it is about the part. The
  Resources tab counts the lines on a whole's parts among its touches.
  - **An object whose name has an identifier in it is a part of the table that it leads to,** and a
    resource with the name that it would have with no table. So `updated order 17 in table orders`
    races with `read order 17` and with `truncated table orders`, but not with order 18 or row 18.
    That goes for `order-81` and `balance for account 17` too, and for objects that name nothing
    elsewhere, as in `deleted order 17`, `inserted new order 17` or `wrote message 17`. A slot, a
    shard or a partition has its table in its name, as a row does.
  - Any other object gives way to the whole table, as `rows`, `5 rows`, `10k rows` and `rows 17-20`
    do. A path or a key such as `stock:sku-12` is a resource beside the whole table.
  - A line can't always settle this. `order 17` in two tables is one thing, and isn't row 17 of
    either. `user alice in table users` is on the whole table, so it races with `user bob` there.
    `read top 10 from table orders` is on a part, `top 10`. The order is no object that leads to the
    table in `order 17 was updated in table orders` or `updated order 17 table=orders`, so those are
    on the whole table.
  - Lines on two parts still race on anything else that both name, such as a lock or `db=shop`.
  - A folder doesn't race with its files. A cache isn't a whole either, so `cache=users key=17` and
    `cache=users key=18` race on `cache users`. Nor is `orders` in `key k1 of orders`.
  - Any other line about a table is on all of it unless it says "row" or "key", so
    `table orders rows 17-20` and `table orders partition 3` race with every row.
    `table orders id=17` is another table.
  - `deleted table orders` and `truncated the orders table` are on the table, but
    `dropped table orders` names nothing, as the page doesn't know that verb.
- A line can't always settle what it names. By these rules, `wrote balance 100` and
  `read balance 90` name two things, and a race between them is missed. Add `balance` on the
  Resources tab to make them one, with the numbers as values. That goes for a date too, as in
  `set key expiry 2027-01-08`.
  - The other way, the number in `wrote account: 17` is a value, and `INFO app.db: hello` names a
    file. So lines that share nothing can race on `account` or `app.db`.
  - Capitals count, so `Account 17` isn't `account 17`. A word that ends in -ed, -ing or -ly isn't a
    name, so `write tally` names nothing until it's added on the Resources tab.
- **Threads are paired** by their statements and the identifiers in them, with some weight for
  keeping a name. Ties go by the numbers that they report, and then by the order that they started.
  So if two threads are renamed and log the very same lines, a swap of their first lines is missed.
- A finding is a lead. The order of the lines is taken for the order of the events, and only lines
  that are aligned or reworded can cross. If a pool splits its jobs among its workers differently in
  the two runs, the jobs that moved aren't aligned. An id from a counter may be paired wrongly.
- **A reworded line** is matched only by a resource that it's read as naming.
  - `could not read account 17` names one, but `account 17 not found` and `KeyError: 'user-7'`
    don't. Nor does a line with no thread, such as a stack trace's.
  - A renamed thread that has no statement in common with its counterpart isn't paired, so its lines
    match nothing until you pair it. That goes for a resource's identifier too, if it changed and is
    in no aligned line.
  - Two lines on different parts may still match by something else that both name, such as a lock.
    The step then also races with lines on their whole.
  - A finding is known by its passing lines' statements, so a reworded swap joins any others of
    those statements, and shares their verdict and note.
- **An excerpt** is one unbroken stretch of lines, so it has any that other tests logged meanwhile.
  `START test1` is also found in `START test10`, and the first line that has it counts.
- **A verdict** is saved with the lines of up to 100 of its finding's places, spread evenly. The
  rest are known by their statements, which a change of the Thread field can alter. The same
  statements on one resource share a verdict in every excerpt, so dismissing them in one test does
  so in another.
- A log may have 100,000 lines and 20 MB. Only the first 2,000 bytes of a line are compared. The
  search on one resource stops at 50,000 swaps, and the page and the report then say so.
- **Comparing can take minutes,** in a worker, and nothing limits it. Two plain logs of 100,000
  lines take five to fifteen seconds, even if nearly every line is left over (test/largest.mjs). But
  JSON lines took 14 s, 300 threads on 300 files 20 s, and 100,000 threads 40 s. 10,000 lines of
  2 KB that list a table's rows or orders took from 63 s to over four minutes, and the Resources tab
  can then freeze for seconds. Lines of a thousand brackets each are as slow.

## Known faults

Few of these come with a warning. REVIEWS.md has an input for each, among others that are now
mended.

- **Races that aren't there:**
  - Paths that differ only after they've been cut, such as `/d/O'Brien.txt` and `/d/O'Neil.txt`,
    `/d/report(1)` and `(2)`, `/d/dt=2027-01-08` and `-09`, or `?ids=1,2` and `?ids=1,3`.
  - Other names that are cut short: `grid[1, 2]`, `user @ann`, `topic orders partition 1`, and SQL's
    `WHERE id=17`.
  - Things that are taken for resources: XML's closing tags, `request_id:req-81`, `trace_id=0x4bf9`,
    `host:web-1`, a source file with a Windows path or a `file://` URL, and a logger written
    `[com.acme.db]` or `"logger_name":"app.db"`.
- **Threads that are missed or wrong:**
  - A plain name in brackets is ignored if it's over 60 bytes, until you write `[1]` in the Thread
    field. That field doesn't take a name such as `process.thread.name`, `@tid` or `Thread Name`.
  - `[D]`, `[E]`, `[F]`, `[I]`, `[V]` and `[W]` are taken for levels. A test runner's `[ RUN ]` and
    `[ OK ]` are taken for threads, which silences the warning that none were found.
- **Races that are missed:**
  - One whose line moved within its thread, that was lost and then retried, or whose run died first.
  - One whose changed value looks like an identifier, as `v2` and `25000000` do, or whose line ends
    `in 59s` in one run and `in 1m` in the other.
  - One on a path that has a JSON `\n` or curly quotes beside it, or that looks like source code, as
    `/out/bundle.js` does.
  - One on `status of order 17`, `user:17`, `C:/d/x.bin`, `\\srv\d\x.bin` or a deleted `out/a.bin`.
    An added name with a space in it does nothing.
- **Ranks that mislead.** An error that's printed above the log, as pytest prints it, makes a true
  race score 0. One extra poll can make a Likely finding. The nearest verb says what's done, so
  `opened /d/x.json mode=w` is a read, and `wrote … from /d/in.json` a write.
- **On the page.** If you're typing a note as "Comparing again…" ends, another finding may be
  selected, and the rest of your letters then act as shortcuts. A file that's refused leaves the old
  one in the dialog, with Compare still on.

## The code

In site/src, reading/ turns text into events, comparing/ aligns them and finds the races, showing/
lays the results out, and decisions.stet keeps verdicts with their findings. None of those has a var
or a view. session.stet, triage.stet, reviews.stet and commands.stet have the page's main state, and
views/ draws it. proofs/ has the report's lemmas.

Two of Stet's parts that might have fitted were left. extra/diff_view does its own comparison and
numbers its own lines, so it can't show a thread's lines under their original numbers with paired
identifiers as equal. extra/zoomable moves a whole picture, while the timelines draw only the
stretch of a long log that's in view.