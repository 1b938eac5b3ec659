// Tells whether a saved id is that of a finding whose lines are now read a little differently, by
// another version of the page or with another added resource.
import ../comparing/crossings { Resource }
import ../comparing/signature { Signature }

// A statement's words and symbols before its thread and after it, with every mask the same.
data Statement { before: Text, after: Text }

pub data Gist { resource: Resource, first: Statement, second: Statement }

pub fn Gist.of(id: Str) -> Gist? {
  Signature { resource, first, second } = try Signature.from_id(id)
  Gist { resource, first: Statement.of(first), second: Statement.of(second) }
}

fn Statement.of(shape: Str) -> Statement {
  masked = shape.replace("<time>", "<id>").replace("<number>", "<id>")
  (before, after) = masked.cut_text("<thread>")
  Statement { before, after: after else "" }
}

// A resource's name may have gained what it's for. This is the name without that.
pub fn bare(resource: Str) -> Str { resource.cut_text(" for ").0 }

pub fn Gist.has_become(self, now: Gist) -> Bool {
  without_purpose = Resource {
    passing: bare(now.resource.passing),
    failing: bare(now.resource.failing),
  }

  (@resource == now.resource or @resource == without_purpose)
    and ((@first.has_become(now.first) and @second.has_become(now.second))
      or (@first.has_become(now.second) and @second.has_become(now.first)))
}

// A thread's name may have gained what stood beside it, but not the first words of the message.
fn Statement.has_become(self, now: Statement) -> Bool {
  has_mark = [@after[..], now.after[..]].any(it => it.get(1) is some('[' | ']' | '(' | ')' | '-'))
  @before.starts_with(now.before)
    and (@after == now.after or (has_mark and @after.ends_with(now.after)))
}
