import random
import ./helpers { aligned }

fn counterparts(alignment: Alignment) -> List<Int> { alignment.in_failing.map(at => at else -1) }

test "threads are aligned one by one, however they were interleaved" {
  alignment = aligned(
    "09:00:01 [a] open|09:00:02 [a] shut|09:00:03 [b] open|09:00:04 [b] shut",
    "17:30:01 [b] open|17:30:02 [a] open|17:30:03 [b] shut|17:30:04 [a] oops|17:30:05 [a] shut",
  )
  expect counterparts(alignment) == [1, 4, 0, 2]
}

test "workers are paired by their work, and not by their names" {
  alignment = aligned(
    "[w-1] take job-1|[w-1] end job-1|[w-2] take job-2|[w-2] end job-2",
    "[w-1] take job-2|[w-1] end job-2|[w-2] take job-1|[w-2] end job-1",
  )
  expect alignment.pairing.pairs("w-1", "w-2") and alignment.pairing.pairs("job-1", "job-1")
  expect counterparts(alignment) == [2, 3, 0, 1]
}

test "workers that did the same work keep their names" {
  expect aligned("[a] tick|[b] tick", "[b] tick|[a] tick").pairing.pairs("a", "a")
}

test "an identifier keeps the counterpart that it faces most, and the odd line stays unaligned" {
  alignment =
    aligned("[m] open s-1|[m] use s-1|[m] shut s-1", "[m] open s-8|[m] use s-9|[m] shut s-9")
  expect alignment.pairing.pairs("s-1", "s-9")
  expect counterparts(alignment) == [-1, 1, 2]
}

test "two identifiers can't both stand for one" {
  alignment = aligned("[m] open s-1|[m] shut s-2", "[m] open s-9|[m] shut s-9")
  expect counterparts(alignment) == [0, -1]
}

test "an extra turn of a loop doesn't shift the identifiers after it" {
  alignment = aligned("[m] add x-2|[m] add x-3", "[m] add x-1|[m] add x-2|[m] add x-3")
  expect counterparts(alignment) == [1, 2]
}

test "ids that threads drew in another order are swapped" {
  alignment = aligned("[a] buy tx-1|[b] sell tx-2", "[b] sell tx-1|[a] buy tx-2")
  expect alignment.pairing.pairs("tx-1", "tx-2") and alignment.pairing.pairs("tx-2", "tx-1")
}

test "ids from a counter that overlap by chance aren't taken for the same" {
  passing = List.filled_by(20, at => "[m] paid order-{100 + at}").join("|")
  failing = List.filled_by(20, at => "[m] paid order-{110 + at}").join("|")
  expect counterparts(aligned(passing, failing)) == List.filled_by(20, at => at)
}

test "a pin overrides the guess, and the rest is paired around it" {
  alignment =
    aligned("[a] tick|[b] tick", "[b] tick|[a] tick", [Pin { passing: "a", failing: "b" }])
  expect alignment.pairing.pairs("b", "a") and counterparts(alignment) == [0, 1]
}

test "hundreds of threads with new names are all paired" {
  passing = List.filled_by(300, at => "[p-{at}] tick").join("|")
  failing = List.filled_by(300, at => "[f-{at}] tick").join("|")
  expect counterparts(aligned(passing, failing)) == List.filled_by(300, at => at)
}

test "a log aligns wholly with itself renamed and interleaved another way" (picks: List<(u8, u8)>) {
  jobs = ["fetch", "parse", "store"]
  var passing = List<Text>(), failing = List<(Int, Text)>()
  for (who, what) in picks {
    (thread, item) = (Int(who) % 3, Int(what) % 4)
    passing.push("09:00:00 [p-{thread}] {jobs[thread]} item-{item}")
    failing.push((thread, "10:30:00 [f-{2 - thread}] {jobs[thread]} thing-{9 - item}"))
  }

  reordered = failing.sorted_by(line => line.0).map(line => line.1)
  alignment = aligned(passing.join("|"), reordered.join("|"))
  expect alignment.in_failing.all(at => at is not none)
}

// What tells one worker's lines from another's, if anything does.
type Difference = identifier | value | nothing

// Workers that can be told apart start in another order, and the others in the same one.
test "each renamed worker is paired with the one that did its work, among any number of others" (
  difference: Difference,
  size: u8,
  extras: [u8; 2],
  seed: u8,
) {
  count = Int(size) % 150 + 1
  var order = List.filled_by(count, at => at), rng = random.new(seed)
  if difference != :nothing { rng.shuffle(edit order) }
  passing = List.filled_by(extras[0], at => "[timer-{at}] tick")
    + List.filled_by(count, job => "[p-{job}] {work(difference, job)}")
  failing = List.filled_by(extras[1], at => "[pump-{at}] flush")
    + order.map(job => "[f-{job}] {work(difference, job)}")
  pairing = aligned(passing.join("|"), failing.join("|")).pairing
  for job in 0..count { expect pairing.to_failing.get("p-{job}") == "f-{job}" }
}

fn work(difference: Difference, job: Int) -> Text {
  match difference {
    :identifier => "took job-{job}"
    :value => "write x={job}"
    :nothing => "write x"
  }
}

test "a pin on an identifier that's no longer read doesn't keep its counterpart from another" {
  stale = Pin { passing: "id 17", failing: "1001" }
  expect counterparts(aligned("[a] wrote order id=17", "[a] wrote order id=1001", [stale])) == [0]
}
