import ./staging { parsed, staged }

test "a statement reads as it would in a program" {
  (value, kind) = each(
    ("new jam at 0x00", Kind.allocate),
    ("user", Kind.link),
    ("weak user", Kind.link),
    ("strong user", Kind.link),
    ("null", Kind.unlink),
  )

  (memory, line) = (staged([]), "cart.ref = {value}")
  expect lines_for(:ran(parsed(memory, line), none), memory) == [(kind, line.cut_text(" at ").0)]
}
