// Gives each of a gap's lines a few tags, so that a passing line and a failing one share a tag just
// when they aren't about different jobs. That's when all of one line's identifiers have their
// counterparts in the other, or else the two have the same paired ones.
import ./alignment { Run }

// A line's paired identifiers, under their failing names. It's complete if it has no others.
pub data Job { identifiers: Set<Text>, is_complete: Bool }

// A set of identifiers, by its node. `complete_in` is the run of a line that has just those.
pub data Tag { node: Int, complete_in: Run? }

// The sets are kept as a tree, each along the path of its sorted identifiers, so that those within
// another set are found without trying them all.
pub type Jobs { children: List<Map<Text, Int>>, tags: Set<Tag> }

pub fn Jobs.new() -> Jobs { Jobs { children: [Map()], tags: Set() } }

// Returns the line's own tag.
pub fn Jobs.add(edit self, job: Job, run: Run) -> Tag {
  var node = 0
  for identifier in job.identifiers.keys().sorted() {
    node = @children[node].get_or_insert(identifier, @children.size)
    if node == @children.size { @children.push(Map()) }
  }

  tag = Tag { node, complete_in: if job.is_complete { run } else { none } }
  @tags.add(tag)
  tag
}

// The tags of a run's complete lines that have no identifier but the job's.
pub fn Jobs.within(self, job: Job, run: Run) -> List<Tag> {
  var pending: List<Int> = [0], found = List<Tag>()
  while pending.pop() is some(node) {
    tag = Tag { node, complete_in: run }
    if @tags.has(tag) { found.push(tag) }

    // Either may be long, so the shorter is gone through.
    children = @children[node]
    if children.size < job.identifiers.size {
      for identifier, child in children {
        if job.identifiers.has(identifier) { pending.push(child) }
      }
    } else {
      for identifier in job.identifiers { pending.push(children.get(identifier) else continue) }
    }
  }

  found
}
