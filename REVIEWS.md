# Reviews

## 2027-01-09, at 586e378

I drove the built page in Chromium with about 170 small pairs of logs, in many formats and wordings,
and 11 large pairs. I changed excerpts and resources after marking findings, reloaded, forgot the
logs, filled the browser's storage, and opened logs with odd line endings. I checked the findings
and exported quotes of 80 generated excerpts against known answers: all 480 quotes were exact, and
two races were missed, as in the first gap below. 15,000 pairs of garbled logs, run through the
rules in a test, caused no panic, and none had a finding against itself.

Below, `|` separates lines. "Swapped" means that the failing log has the two lines in the other
order.

### Bugs, worst first

1. **Adding a resource takes a suspect and its note off the short list, without a word.**
   - Passing: `[a] wrote /d/x.json account=17 | [b] read /d/x.json | [a] wrote /d/y.json |
     [b] read /d/y.json`. Failing: lines 2, 1, 4 and 3 of that. Mark both findings as suspects, and
     write a note on `/d/x.json`. Then add `account=` on the Resources tab, as its hint suggests.
   - Right: both are still suspects, with the note. It's the same finding, on the same resource and
     lines, and README.md says that verdicts and notes are kept for each pair of logs.
   - Seen: `/d/x.json` is still ranked, but is unmarked and has no note. The export has only
     `/d/y.json`. Removing `account=` brings the mark and the note back.

2. **Changing Start at and Stop at can lose a verdict and its note.**
   - Passing: `[main] START one | [a] wrote /d/x.json | [b] read /d/x.json | [b] deleted /d/x.json |
     [main] END one | [main] START two | [b] ready | [b] ready | [b] idle | [main] END two`.
     Failing: the same, with a's line after `deleted`, and `busy` for `idle`. Start at `START one`,
     stop at `END`, and dismiss the one finding. Open the same logs with both fields empty.
   - Right: it's still dismissed, as in the ticket's case 8. The same lines swap in both comparisons.
   - Seen: Ranked (1), Dismissed (0). It's back as Likely · 60, citing passing lines 2 and 4 in place
     of 2 and 3. In a like pair of logs, a suspect's mark and note were gone too. They come back
     with the first texts.

3. **A thread with a long name is ignored, and its race is missed with no warning.**
   - Both logs start `[main] INFO starting | [http-1] INFO ready`. Then, swapped:
     `[org.springframework.kafka.KafkaListenerEndpointContainer#0-0-C-1] INFO wrote /d/x.json |
     [main] INFO read /d/x.json`. That's Spring Kafka's default name for a thread.
   - Right: one finding on `/d/x.json`. README.md takes a name in brackets for a thread, and gives no
     limit on its length.
   - Seen: "Threads: main, http-1", no finding and no warning. With `[1]` in the Thread field, it's
     found.

4. **Lines about different accounts are reported as a race.**
   - Swapped: `[a] updated balance for account 17 | [b] read balance for account 18`.
   - Right: no finding, as with `of` in place of `for`. SPEC.md rules out a race with no shared
     resource, and README.md says that a name includes whatever the line says about which one it is.
   - Seen: `balance`, Possible · 40, the score of a true race. So too with `profile for user 1` and
     `2`, `cart for user alice` and `bob`, `stock in warehouse 17` and `18`, and `order, id=17` and
     `18`.

5. **Different files are cut to one name, and race.**
   - Swapped: `[a] wrote /d/O'Brien.txt | [b] read /d/O'Neil.txt`.
   - Right: no finding. README.md says that a path is taken whole, up to a space, a comma or a last
     `=`.
   - Seen: `/d/O`, Possible · 40. So too with `/d/report(1)` and `(2)`, `/d/shard[1]` and `[2]`,
     `/d/a;v=1` and `2`, and `GET /users('a')` and `POST /users('b')`.

6. **The Thread field doesn't take a name with a dot in it.**
   - Swapped: `{"service.name":"shop","process.thread.name":"a","message":"wrote /d/x.json"}`, and
     the same with `b` and `read`, each after a member `"log.logger":"Shop"`. That's Elastic's usual
     layout. Write `process.thread.name` in the Thread field.
   - Right: threads a and b, and one finding. README.md says to give any other field's name there.
   - Seen: no threads, no finding, and a warning to name the thread field. `name` gives the one
     thread `shop`. `thread.id`, `@tid` and `Thread Name` find no threads either.

7. **Closing tags are taken for paths, so any two lines with like XML race.**
   - Swapped: `[a] sent <order><id>1</id></order> | [b] sent <order><id>2</id></order>`.
   - Right: no finding, as they share no resource.
   - Seen: two, on `/id` and `/order`, each Probably noise · 20.

### Gaps for the owner to decide

README.md allows or names most of these, and I saw each. None has a warning.

- **A line that moves within its thread can hide a race.** Passing: `[a] wrote /d/x.json |
  [b] read /d/x.json | [b] heartbeat`. Failing: those three in reverse. There's no finding, though
  the two logs exchanged give Likely · 60.
- **A lost race that's retried is missed.** Passing: `[a] wrote /d/x.json | [b] read /d/x.json`.
  Failing: the same, after `[b] could not read /d/x.json`. (Both end `[b] done`.) So is one where
  the run dies before a's line, and one that's worded `account 17 not found`.
- **A value of eight digits hides a race.** Passing: `[a] wrote total=25000000 |
  [b] read total=25000000`. Failing: `[b] read total=0`, then a's line. There's no finding. With one
  zero fewer it's Likely · 60. Sizes from 10 MB, in bytes, do the same.
- **Dismissing in one test dismisses in another.** If two tests swap the same statements on one
  file, and you dismiss that in the first's excerpt, the second's opens with nothing ranked.
- **`START test1` finds `START test10`.** If the two ran in different orders, test10 of one log is
  compared with test1 of the other, and a race in test1 is missed.
- **Other missed races:** `wrote balance 100` and `read balance 90`; `updated status of order 17` and
  `read status of order 17`; `dropped table orders` and a row of it; `copied /data/a out/b` and
  `read /data/a`; `[Cache] [w-1]` and `[Cache] [w-2]`, if some line has `[Db]`; two renamed threads
  with the same lines; jobs that moved between workers; and a path after a line's first 2,000 bytes.
- **Other false races:** `/data/my notes.txt` and `/data/my plans.txt`; `/d/dt=2027-01-08` and `-09`;
  `?ids=1,2` and `?ids=1,3`; `account: 17` and `18`; `cache=users key=17` and `18`; and any two lines
  from a logger written `app.db:`, `[com.acme.db]` or `"logger_name":"app.db"`.

Some logs within the limits also take longer than README.md's five to ten seconds. 100,000 short
JSON lines took 14 s, and 100,000 threads of one line each 32 s. 10,000 JSON lines of 2 KB, each
listing rows of a table, took 76 s, and the Resources tab then froze the page for 7 s.
