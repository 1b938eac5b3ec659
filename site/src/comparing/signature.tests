test "an id reads back as its signature, but for a number sign" {
  signature = Signature {
    resource: Resource { passing: "order #17", failing: "order 58" },
    first: "a",
    second: "b",
  }

  expect signature.id() == "order 17\norder 58\na\nb"
  expect Signature.from_id(signature.id())
    == Signature { ..signature, resource: Resource { passing: "order 17", failing: "order 58" } }
  expect Signature.from_id("") is none
}
