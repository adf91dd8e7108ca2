import ./samples { add_listing, march, sample_job }

test "a correction records which parts changed" {
  var board = Board()
  number = add_listing(edit board)
  expect board.correct(number, sample_job()) == number and board.version == 1

  _ = board.correct(number, Job { ..sample_job(), deadline: march(25) })
  expect board.listing(number) is Listing { deadline_corrected: 2, wording_corrected: 0, .. }

  job = Job { ..sample_job("Rider"), deadline: march(25) }
  _ = board.correct(number, job)
  expect board.listing(number)
    == Listing { job, deadline_corrected: 2, wording_corrected: 3, revision: 5 }
}

test "an ad that moves is listed again, and a scam flag reaches both listings" {
  var board = Board()
  first = add_listing(edit board)
  second = board.correct(first, Job { ..sample_job(), place: :kano })
  expect board.listing(first).status == :withdrawn(2, :relisted)
  expect second == 3 and board.listing(second).status is :live

  for _ in 0..2 {
    board.flag_as_scam(second)
    expect board.listing(second).status == :scam(4, 4)
    expect board.listing(first).status == :scam(2, 5) and board.version == 5
  }
}

test "a filled listing is withdrawn just once, and can still be flagged" {
  var board = Board()
  number = add_listing(edit board)
  if each(false, true) { board.withdraw(number, each(:closed, :expired)) }

  for _ in 0..2 {
    board.mark_filled(number)
    expect board.listing(number)
      == Listing { job: sample_job(), status: :withdrawn(2, :filled), revision: 2 }
    expect board.version == 2
  }

  board.flag_as_scam(number)
  expect board.listing(number).status == :scam(2, 3)
}

// Returns whether this edit is allowed, when listing 1 is live, 2 is withdrawn and 3 is a scam.
fn can_follow(make_edit: fn(edit Board)) -> Bool {
  var before = Board()
  for _ in 0..3 { _ = add_listing(edit before) }
  before.withdraw(2, :closed)
  before.flag_as_scam(3)
  var after = copy before
  make_edit(edit after)
  after.follows(before)
}

fn can_become(number: ListingNumber, make_edit: fn(edit Listing)) -> Bool {
  can_follow(board => {
    _ = board.next_version()
    _ = board.listings.update(number, make_edit)
  })
}

test "a change without a new version is refused" {
  expect can_become(1, listing => listing.correct(sample_job("Rider"), 6))
  expect not can_become(1, listing => listing.correct(sample_job("Rider"), 5))
  expect not can_become(1, listing => listing.correct(sample_job("Rider"), 7))
  expect not can_become(1, listing => { listing.job.deadline = march(2) })
  expect not can_become(1, listing => { listing.status = :withdrawn(5, :closed) })
  expect not can_become(each(1, 2), listing => listing.flag_as_scam(5))
  expect not can_follow(board => board.listings.insert(4, Listing { job: sample_job() }))
  expect not can_follow(board => { board.version = 4 })
}

test "a listing is never removed, moved, revived or cleared of being a scam" {
  expect can_become(each(1, 2), listing => listing.flag_as_scam(6))
  expect not can_follow(board => board.listings.remove(2))
  expect not can_become(each(2, 3), listing => { listing.status = :live })
  expect not can_become(3, listing => { listing.status = :withdrawn(6, :closed) })
  expect not can_become(1, listing => {
    listing.job.place = :kano
    listing.wording_corrected = 6
  })
}

test "a withdrawal's reason changes only to filled, and its version never does" {
  expect can_become(2, listing => { listing.status = :withdrawn(4, :filled) })
  expect not can_become(2, listing => { listing.status = :withdrawn(each(3, 6), :filled) })
  expect not can_become(2, listing => { listing.status = :withdrawn(4, :expired) })
  expect not can_become(3, listing => { listing.status = :withdrawn(each(5, 6), :filled) })
}
