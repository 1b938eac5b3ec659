// Writes lines about things that are known to be the same or different, in many wordings, and
// checks that the findings tell them apart.
import ./comparison { compare }

// In a wording, % stands for one of the names. Both lists are separated by "|".
table Kind   | names: Str            | wordings: Str {
  account    | "17|42|1001"          | "account %|the account #%|account id=%|this account %"
  bank       | "17|42|1001"          | "bank account %|the bank account #%"
  balance    | "17|42|1001"          | "balance of account %|the balance of the account #%"
  queue      | "17|42|1001"          | "queue %|the queue #%"
  user       | "alice|emily|fred"    | "user %|the user '%'|user named %"
  customer   | "Al Li|Al Wu|Bo Wu"   | "customer '%'|the customer `%`"
  connection | "conn-1|conn-2|c3"    | "connection %|the connection '%'"
  lock       | "17|42|1001"          | "lock on account %|exclusive lock on account #%"
  file       | "a.txt|b.txt|/tmp/c"  | "%|output to %|output to the file '%'|copy of %|config %"
  spaced     | "a b|a c|b c"         | "'/data/%.txt'|input from '/data/%.txt'"
  row        | "orders|users|staff"  | "table % row 17|row 17 in table %|row 17 of the % table"
  entry      | "prices|pages|tokens" | "cache=% key=k1|key=k1 cache=%|key k1 from cache %"
}

table Ending | text: Str {
  plain      | ""
  stop       | "."
  adverb     | " successfully"
  repeat     | " again"
  outcome    | " failed"
  duration   | " in 5ms"
  minutes    | " 5 minutes ago"
  value      | " to 2"
  field      | " retries=3"
}

type Layout = plain | logfmt | json
type Which = Int where 0 <= it <= 2

data Mention { which: Which, wording: u8, is_write: Bool, ending: Ending }
type Mentions = List<(Bool, Mention)> where it.size <= 8

fn line(layout: Layout, thread: Int, kind: Kind, mention: Mention) -> Text {
  wordings = kind.wordings.split('|').list()
  name = kind.names.split('|').list()[mention.which]
  object = wordings[Int(mention.wording) % wordings.size].replace("%", name)
  message = "{if mention.is_write { "updated" } else { "read" }} {object}{mention.ending.text}"
  match layout {
    :plain => "09:00:00 [t-{thread}] INFO Shop - {message}"
    :logfmt => "thread=t-{thread} msg=\"{message}\" level=info"
    :json => "\{\"thread\":\"t-{thread}\",\"msg\":\"{message}\",\"level\":\"info\"}"
  }
}

// Each line has its own thread, and the failing log is reversed, so every two lines swap.
test "two lines race just when they're about the same thing, however they're worded" (
  layout: Layout,
  one: Kind,
  other: Kind,
  mentions: Mentions,
) {
  things = mentions.map(((is_other, it)) => (if is_other { other } else { one }, it.which))
  lines = List.filled_by(things.size, at => line(layout, at, things[at].0, mentions[at].1))
  var reported = Set<(Int, Int)>()
  for finding in compare(lines.join("\n"), lines.reversed().join("\n")).findings {
    for place in finding.places {
      reported.add((place.crossing.first.step.passing, place.crossing.second.step.passing))
    }
  }

  for j in 0..lines.size {
    for i in 0..j {
      expect (lines[i], lines[j], reported.has((i, j)))
        == (lines[i], lines[j], things[i] == things[j])
    }
  }
}
