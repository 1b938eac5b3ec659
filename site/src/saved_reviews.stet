// Keeps the reviews in the browser. Each pair of logs has its own, under its fingerprint.
import storage
import ./judging/review { Review }

live saved = storage.slot("reviews", Map<Text, Review>())

pub live all = @saved.value

pub fn keep_only(fingerprints: [Text]) {
  @saved.change(it => it.retain((fingerprint, _) => fingerprints.has(fingerprint)))
}

pub fn change(fingerprint: Str, make_change: pure fn(edit Review)) {
  @saved.change(it => make_change(edit it.get_or_insert(fingerprint, Review {})))
}
