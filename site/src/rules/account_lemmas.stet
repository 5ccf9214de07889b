// Books that agree up to a month have the same statements up to it. The proofs about seals, moves
// and a pay that's taken from next month use this.
import ./accounts { is_worked_out }
import ./books { Books }
import ./comparing { agree_before }
import ./ledger { Statement }
import ./months { Month }

// A change to a later month leaves a statement as good as it was.
pub proof fn works_out_alike(
  books: Books,
  other: Books,
  end: Month,
  now: Month,
  statements: [Statement],
  at: Int,
) {
  require agree_before(books, other, end) and 0 <= at < end - books.start and at < statements.size
  require is_worked_out(other, now, statements, at)
  claim is_worked_out(books, now, statements, at)
}

// So books that agree up to a month have the same statement for it.
pub proof fn settles_alike(
  books: Books,
  other: Books,
  end: Month,
  now: Month,
  ours: [Statement],
  theirs: [Statement],
  at: Int,
) {
  require agree_before(books, other, end)
    and 0 <= at < end - books.start
    and at < ours.size
    and at < theirs.size
  require every done in 0..=at {
    is_worked_out(books, now, ours, done) and is_worked_out(other, now, theirs, done)
  }

  claim identical(ours[at], theirs[at])

  if at > 0 { settles_alike(books, other, end, now, ours, theirs, at - 1) }
}

// And statements that were worked out for such books, by whatever code, are the ones in the
// accounts.
pub proof fn has_statements(books: Books, other: Books, now: Month, statements: [Statement]) {
  require agree_before(books, other, now) and 0 <= now - books.start <= statements.size
  require every at in 0..now - books.start { is_worked_out(other, now, statements, at) }
  claim if accounts.of(books, now) returns _ {
    every at in 0..now - books.start {
      identical(accounts.of(books, now).statements[at], statements[at])
    }
  }

  if accounts.of(books, now) returns _ {
    ours = accounts.of(books, now).statements
    prove every at in 0..now - books.start { identical(ours[at], statements[at]) } by {
      settles_alike(books, other, now, now, ours, statements, at)
    }
  }
}
