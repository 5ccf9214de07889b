test "two clients or envelopes never share a row" (a: Int, b: Int) {
  expect (Subject.spent(a).key() == Subject.spent(b).key()) == (a == b)
  expect (Subject.expected(a).key() == Subject.expected(b).key()) == (a == b)
  expect Subject.received(a).key() != Subject.expected(b).key()
}
