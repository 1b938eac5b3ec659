# Reviews

## 2027-01-09, at 586e378

I drove the built page in Chromium with about 170 small pairs of logs, in many formats and wordings,
and 11 large pairs. I changed excerpts and resources after marking findings, reloaded, forgot the
logs, filled the browser's storage, and opened logs with odd line endings. I checked the findings
and exported quotes of 80 generated excerpts against known answers: all 480 quotes were exact, and
two races were missed, as in the first gap below. 15,000 pairs of garbled logs, run through the
rules in a test, caused no panic, and none had a finding against itself.

Below, `|` separates lines. "Swapped" means that the failing log has the two lines in the other
order.

### Bugs, worst first

1. **Adding a resource takes a suspect and its note off the short list, without a word.**
   - Passing: `[a] wrote /d/x.json account=17 | [b] read /d/x.json | [a] wrote /d/y.json |
     [b] read /d/y.json`. Failing: lines 2, 1, 4 and 3 of that. Mark both findings as suspects, and
     write a note on `/d/x.json`. Then add `account=` on the Resources tab, as its hint suggests.
   - Right: both are still suspects, with the note. It's the same finding, on the same resource and
     lines, and README.md says that verdicts and notes are kept for each pair of logs.
   - Seen: `/d/x.json` is still ranked, but is unmarked and has no note. The export has only
     `/d/y.json`. Removing `account=` brings the mark and the note back.

2. **Changing Start at and Stop at can lose a verdict and its note.**
   - Passing: `[main] START one | [a] wrote /d/x.json | [b] read /d/x.json | [b] deleted /d/x.json |
     [main] END one | [main] START two | [b] ready | [b] ready | [b] idle | [main] END two`.
     Failing: the same, with a's line after `deleted`, and `busy` for `idle`. Start at `START one`,
     stop at `END`, and dismiss the one finding. Open the same logs with both fields empty.
   - Right: it's still dismissed, as in the ticket's case 8. The same lines swap in both comparisons.
   - Seen: Ranked (1), Dismissed (0). It's back as Likely · 60, citing passing lines 2 and 4 in place
     of 2 and 3. In a like pair of logs, a suspect's mark and note were gone too. They come back
     with the first texts.

3. **A thread with a long name is ignored, and its race is missed with no warning.**
   - Both logs start `[main] INFO starting | [http-1] INFO ready`. Then, swapped:
     `[org.springframework.kafka.KafkaListenerEndpointContainer#0-0-C-1] INFO wrote /d/x.json |
     [main] INFO read /d/x.json`. That's Spring Kafka's default name for a thread.
   - Right: one finding on `/d/x.json`. README.md takes a name in brackets for a thread, and gives no
     limit on its length.
   - Seen: "Threads: main, http-1", no finding and no warning. With `[1]` in the Thread field, it's
     found.

4. **Lines about different accounts are reported as a race.**
   - Swapped: `[a] updated balance for account 17 | [b] read balance for account 18`.
   - Right: no finding, as with `of` in place of `for`. SPEC.md rules out a race with no shared
     resource, and README.md says that a name includes whatever the line says about which one it is.
   - Seen: `balance`, Possible · 40, the score of a true race. So too with `profile for user 1` and
     `2`, `cart for user alice` and `bob`, `stock in warehouse 17` and `18`, and `order, id=17` and
     `18`.

5. **Different files are cut to one name, and race.**
   - Swapped: `[a] wrote /d/O'Brien.txt | [b] read /d/O'Neil.txt`.
   - Right: no finding. README.md says that a path is taken whole, up to a space, a comma or a last
     `=`.
   - Seen: `/d/O`, Possible · 40. So too with `/d/report(1)` and `(2)`, `/d/shard[1]` and `[2]`,
     `/d/a;v=1` and `2`, and `GET /users('a')` and `POST /users('b')`.

6. **The Thread field doesn't take a name with a dot in it.**
   - Swapped: `{"service.name":"shop","process.thread.name":"a","message":"wrote /d/x.json"}`, and
     the same with `b` and `read`, each after a member `"log.logger":"Shop"`. That's Elastic's usual
     layout. Write `process.thread.name` in the Thread field.
   - Right: threads a and b, and one finding. README.md says to give any other field's name there.
   - Seen: no threads, no finding, and a warning to name the thread field. `name` gives the one
     thread `shop`. `thread.id`, `@tid` and `Thread Name` find no threads either.

7. **Closing tags are taken for paths, so any two lines with like XML race.**
   - Swapped: `[a] sent <order><id>1</id></order> | [b] sent <order><id>2</id></order>`.
   - Right: no finding, as they share no resource.
   - Seen: two, on `/id` and `/order`, each Probably noise · 20.

### Gaps for the owner to decide

README.md allows or names most of these, and I saw each. None has a warning.

- **A line that moves within its thread can hide a race.** Passing: `[a] wrote /d/x.json |
  [b] read /d/x.json | [b] heartbeat`. Failing: those three in reverse. There's no finding, though
  the two logs exchanged give Likely · 60.
- **A lost race that's retried is missed.** Passing: `[a] wrote /d/x.json | [b] read /d/x.json`.
  Failing: the same, after `[b] could not read /d/x.json`. (Both end `[b] done`.) So is one where
  the run dies before a's line, and one that's worded `account 17 not found`.
- **A value of eight digits hides a race.** Passing: `[a] wrote total=25000000 |
  [b] read total=25000000`. Failing: `[b] read total=0`, then a's line. There's no finding. With one
  zero fewer it's Likely · 60. Sizes from 10 MB, in bytes, do the same.
- **Dismissing in one test dismisses in another.** If two tests swap the same statements on one
  file, and you dismiss that in the first's excerpt, the second's opens with nothing ranked.
- **`START test1` finds `START test10`.** If the two ran in different orders, test10 of one log is
  compared with test1 of the other, and a race in test1 is missed.
- **Other missed races:** `wrote balance 100` and `read balance 90`; `updated status of order 17` and
  `read status of order 17`; `dropped table orders` and a row of it; `copied /data/a out/b` and
  `read /data/a`; `[Cache] [w-1]` and `[Cache] [w-2]`, if some line has `[Db]`; two renamed threads
  with the same lines; jobs that moved between workers; and a path after a line's first 2,000 bytes.
- **Other false races:** `/data/my notes.txt` and `/data/my plans.txt`; `/d/dt=2027-01-08` and `-09`;
  `?ids=1,2` and `?ids=1,3`; `account: 17` and `18`; `cache=users key=17` and `18`; and any two lines
  from a logger written `app.db:`, `[com.acme.db]` or `"logger_name":"app.db"`.

Some logs within the limits also take longer than README.md's five to ten seconds. 100,000 short
JSON lines took 14 s, and 100,000 threads of one line each 32 s. 10,000 JSON lines of 2 KB, each
listing rows of a table, took 76 s, and the Resources tab then froze the page for 7 s.

## 2027-01-09, a second review, at 7823992

The code hasn't changed, so I looked where the review above didn't, and don't repeat its findings.
In Chromium, I tried about 240 small pairs of logs, mostly on threads' names, timestamps and what
stands beside a path, and 12 large pairs with up to 100,000 threads or 50,000 findings. I used the
page with real keys and clicks, in two tabs at once, and while it was comparing again.

These held up: correcting and resetting identifiers, splitting twice and undoing it, keys behind
a dialog, notes written from two tabs, and opening a log near line 100,000. 2,500 random clicks
caused no panic. In 60 generated pairs with renamed threads and ids, each planted race was found at
its exact lines, and nothing else was.

`|` and "swapped" are as above.

### Bugs, worst first

1. **Different threads are taken for one, and their race is missed with no warning.**
   - Both logs start `[main] starting`. Then, swapped: `[writer thread 1] wrote /d/x.json |
     [reader thread 1] read /d/x.json`.
   - Right: one finding. The brackets hold two different names.
   - Seen: "Threads: main, thread 1", and no finding. So too with Elasticsearch's
     `[elasticsearch[node-1][write][T#1]]` and `[elasticsearch[node-1][search][T#1]]`, which both
     become `elasticsearch[node-1`. With `[1]` in the Thread field, both races are found.
     `thread=pool[io]-1` and `thread=pool[io]-2` become one thread too.

2. **A timestamp without punctuation isn't masked, and hides races with no warning.**
   - Passing: `ts=20270108091502 thread=a wrote /d/x.json | ts=20270108091502 thread=b read /d/x.json`.
     Failing: `ts=20270108101700 thread=b read /d/x.json | ts=20270108101701 thread=a wrote /d/x.json`.
   - Right: one finding. SPEC.md says that timestamps are masked. README.md does call a long number
     an identifier, but it also says that a date or a time is masked.
   - Seen: no finding. With the times of my 60 generated pairs written this way, 43 of their races
     were missed, none with a warning. `2027-01-08_09-15-02` does the same, and so does an uptime
     of eight digits, as in `ts=86400000`. One of seven digits works.

3. **Typing a note as a comparison ends loses the note's end, and can dismiss another finding.**
   - Passing: `[a] write tally | [b] read tally | [a] wrote /d/x.json | [b] read /d/x.json`.
     Failing: lines 2, 1, 4 and 3 of that. End both with 99,000 lines of `[m] tick job-N`, so that
     comparing takes three seconds. Add `tally` on the Resources tab and go back to Races. While it
     says "Comparing again…", type the note `a and b must wait until it is valid`.
   - Right: `/d/x.json` has the whole note, and no verdict changes.
   - Seen: the page jumped to the new finding, on `tally`, and took the rest of my letters for
     shortcuts. The note was saved as `a and b mu`, and `tally` was dismissed.

4. **A shared request or trace id is reported as a race.**
   - Swapped: `[a] wrote /d/a.json request_id:req-81 | [b] read /d/b.json request_id:req-81`.
   - Right: no finding. README.md says that a shared request or trace id isn't a resource.
   - Seen: `request_id:req-81`, Possible · 40, the score of a true race. So too with
     `[trace_id:4bf92f35]`, `traceId:ab12`, and `trace_id=0x4bf92f3577b34da6`, in text or in JSON.

5. **A source file is reported as a race, if its path is a Windows one or a URL.**
   - Swapped: `[a] wrote /d/a.json (C:\src\Till.cs:12) | [b] read /d/b.json (C:\src\Till.cs:12)`.
   - Right: no finding, as with `(/src/Till.cs:12)`. README.md says that a source file isn't a
     resource.
   - Seen: `C:\src\Till.cs:12`, Possible · 40. So too with Node's `at file:///app/till.js:12:3`.

6. **A path takes in a JSON newline or curly quotes, and its race is missed with no warning.**
   - Swapped: `{"thread":"a","msg":"wrote /d/x.json\n"} | {"thread":"b","msg":"read /d/x.json"}`.
   - Right: one finding, as both lines name `/d/x.json`.
   - Seen: none. If both have the `\n`, the finding is on `/d/x.json\n`. It's missed too for
     `[a] wrote /d/x.json | [b] read ‘/d/x.json’`, though straight quotes work.

7. **`Thread-1` isn't found after a logger's name, and the Thread field can't mend that.**
   - Swapped: `2027-01-08 09:15:02,114 - shop - Thread-1 - INFO - wrote /d/x.json`, and the same with
     `Thread-2` and `read`. That's a common layout in Python. `… INFO shop Thread-1 …` is the same.
   - Right: two threads and one finding. README.md says that a thread may be written as `Thread-3`,
     and that one that's only mentioned counts if the line has no other.
   - Seen: no threads, and a warning to name the thread field. The line has no field to name.

### Gaps for the owner to decide

I saw each of these. Only the last two have a warning.

- **A stale read is missed if its value looks like an identifier.** Passing:
  `[a] wrote /d/x.json version=v2 | [b] read /d/x.json version=v2`. Failing:
  `[b] read /d/x.json version=v1`, then a's line. There's no finding, while `2` and `1` give
  Likely · 60. It's also missed if a and b only took `conn-1` and `conn-2` the other way round, when
  main has logged opening both.
- **An error that's printed above the log makes every race noise.** pytest prints
  `E   AssertionError` above its captured log. A true race below that line, or below `--- FAIL`,
  is Probably noise · 0.
- **One more poll makes a Likely race.** Passing: `[b] read total=0 | [a] wrote total=1 |
  [b] read total=1`. Failing: the same, with the first line twice. That's Likely · 80, though b read
  0 before the write and 1 after it in both.
- **A test runner's lines silence the warning that no threads were found.** Put bug 7's lines among
  GoogleTest's `[ RUN      ]`, `[       OK ]` and `[  PASSED  ]`. Those are taken for threads, and
  the page just finds no races.
- **A file that looks like source code never races,** even in `wrote /out/bundle.js` and
  `read /out/bundle.js`. Adding its whole path, or `/out/*`, as a resource does find it.
- **An added name with a space in it does nothing,** such as `hit count` or `account 17`.
- **Threads named D, E, F, I, V or W are taken for levels.** So a race of `[W]` with `[R]` is missed,
  and the lone-thread warning doesn't show if the log also has `[main]`.
- **Wrong verbs change the rank.** Against a read, `opened /d/x.json mode=w` and
  `read /d/x.json and deleted it` score 0, as two reads. Two lines that each say
  `wrote … from /d/in.json` score 40 on that input file, as two writes.
- **Other missed races:** `deleted` and then `opened`, of `C:/d/x.bin`, `\\srv\d\x.bin` or
  `out/a.bin`; `put user:17` and `get user:17`; and a line that ends `in 59s` in one run and `in 1m`
  in the other.
- **Other false races:** `wrote grid[1, 2]` and `read grid[1, 3]`; `user @ann` and `user @bob`;
  `topic orders partition 1` and `2`; `UPDATE orders SET n=1 WHERE id=17` and `18`; and any two lines
  that share `host:web-1` or `encoding:utf-8`.
- **A JSON thread that's an object,** as in `"thread":{"id":1,"name":"w-1"}`, is read as the one
  thread `{`. If the line has an earlier `id` and `name`, nothing in the Thread field finds it.
- **A refused file leaves the old one in its place, and Compare stays on.** The dialog then shows
  `f.log`, "6 lines", above "That log has over 100,000 lines".

Two more kinds of log take longer than README.md's five to ten seconds. 300 threads that each read
the same 300 files took 20 s, and 100,000 threads that each read one shared file took 37 s.
