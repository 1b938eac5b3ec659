// What's written into a paragraph is still there once more is added and the paragraphs are joined.
part of report

spec fn is_in_one(paragraphs: [Text], piece: [u8]) -> Bool {
  any paragraph in paragraphs { "{paragraph}\n".bytes.contains(piece) }
}

proof fn adding_keeps(before: [u8], after: [u8], piece: [u8]) {
  claim if before.contains(piece) or after.contains(piece) { (before + after).contains(piece) }
}

proof fn joining_keeps(paragraphs: [Text], piece: [u8]) {
  claim if is_in_one(paragraphs, piece) { (paragraphs.join("\n\n") + "\n").bytes.contains(piece) }

  if paragraphs.size < 2 { return }
  (earlier, last) = (paragraphs[..paragraphs.size - 1], paragraphs[paragraphs.size - 1])
  joining_keeps(earlier, piece)
  adding_keeps("\n".bytes, "{last}\n".bytes, piece)
  adding_keeps((earlier.join("\n\n") + "\n").bytes, "\n".bytes + "{last}\n".bytes, piece)
}
