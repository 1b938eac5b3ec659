import ./comparison { compare }

test "blank lines, stack traces and Windows line endings don't shift a citation" {
  found = compare("\r\n[a] write x\r\n\tat y\r\n[b] read x\r\n", "[b] read x\n\n\n\n[a] write x")
  crossing = found.findings[0].best().crossing
  expect cite(found.alignment, crossing, :passing)
    == (
      Citation { party: :a, number: 2, text: "[a] write x", thread: "a", access: :write },
      Citation { party: :b, number: 4, text: "[b] read x", thread: "b", access: :read },
    )
  expect cite(found.alignment, crossing, :failing)
    == (
      Citation { party: :b, number: 1, text: "[b] read x", thread: "b", access: :read },
      Citation { party: :a, number: 5, text: "[a] write x", thread: "a", access: :write },
    )
}
