// The terms that update.stet's claims use.
part of update

pub spec fn Update.count(self, lane: Lane) -> Int {
  match lane {
    :scam => @scams.size
    :withdrawn => @withdrawn.size
    :unwanted => @unwanted.size
    :deadline => @deadlines.size
    :wording => @corrected.size
    :opened => @opened.size
    :new => @new.size
  }
}

pub spec fn Update.has_changes(self) -> Bool {
  @scams.size
      + @withdrawn.size
      + @unwanted.size
      + @deadlines.size
      + @corrected.size
      + @opened.size
      + @new.size
    > 0
}

// Whether it has a change from a later lane, or says that the phone is caught up.
pub spec fn Update.goes_past(self, lane: Lane) -> Bool {
  not @more or any later: Lane { Int(later) > Int(lane) and @count(later) > 0 }
}

spec fn lists_all_owed(numbers: [ListingNumber], board: Board, start: Start, lane: Lane) -> Bool {
  every number: ListingNumber {
    if board.is_valid() and is_sent(board, start, lane, number, none) { numbers.has(number) }
  }
}

// Whether an update that ends at `stop` should have this listing's change in this lane.
pub spec fn is_sent(
  board: Board,
  start: Start,
  lane: Lane,
  number: ListingNumber,
  stop: Turn?,
) -> Bool {
  owed_at(board, start, lane, number) is some(position) and Turn { lane, position }.is_before(stop)
}

// Where a listing stands in a lane, if the phone is owed that change.
pub spec fn owed_at(board: Board, start: Start, lane: Lane, number: ListingNumber) -> Position? {
  listing = try board.listings.row(number)
  if lane is :opened { return start.position_to_open(number, listing) }
  if not start.marker_in(lane).is_owed(lane, number, listing) { return none }
  version_in(lane, number, listing)
}

pub spec fn Update.has(self, lane: Lane, number: ListingNumber) -> Bool {
  match lane {
    :scam => @scams.has(number)
    :withdrawn => @withdrawn.has(number)
    :unwanted => @unwanted.has(number)
    :deadline => any entry in @deadlines { entry.0 == number }
    :wording => any ad in @corrected { ad.id() == number }
    :opened => any entry in @opened { entry.0 == number }
    :new => any ad in @new { ad.id() == number }
  }
}

// Its ads and deadlines are as they stand on the board, and in the form that was asked for.
pub spec fn Update.quotes(self, board: Board, is_brief: Bool) -> Bool {
  (every (number, deadline) in @deadlines { board.listings.row(number)?.job.deadline == deadline })
    and (every ad in @corrected { is_quote(ad, board, is_brief) })
    and (every (number, apply, details) in @opened {
      board.listings.row(number)?.job is some(job) and job.apply == apply and job.details == details
    })
    and (every ad in @new { is_quote(ad, board, is_brief) })
}

spec fn is_quote(ad: Entry, board: Board, is_brief: Bool) -> Bool {
  board.listings.row(ad.id()) is some(listing) and ad == Entry.of(ad.id(), listing.job, is_brief)
}

pub spec fn Update.answers(
  self,
  start: Start,
  board: Board,
  allowance: Allowance,
  defers_ads: Bool,
) -> Bool {
  any stop: Turn? {
    @ends_at(stop, board, start) and @explains(stop, board, start, allowance, defers_ads)
  }
}

// It has the changes that are owed before `stop` and no others, and its marker says so.
pub spec fn Update.ends_at(self, stop: Turn?, board: Board, start: Start) -> Bool {
  @has_just_changes_before(stop, board, start)
    and @quotes(board, start.choices.is_brief)
    and @more == (stop is not none)
    and @reset == start.resets(stop)
    and start.marker_in(stop?.lane).scam <= board.version
    and (stop?.is_as_of(board.version) else true)
    and marker_text.spells(@marker, start.advanced(stop, board.version), board)
}

pub spec fn Update.has_just_changes_before(self, stop: Turn?, board: Board, start: Start) -> Bool {
  every lane: Lane {
    every number: ListingNumber {
      is_in_corrected_ad = lane is :deadline and is_sent(board, start, :wording, number, stop)
      @has(lane, number) == (is_sent(board, start, lane, number, stop) and not is_in_corrected_ad)
    }
  }
}

// It stops only where ads are deferred, or at a change that's owed. Then it says what that
// change needs, and is only empty if that's more than the allowance.
pub spec fn Update.explains(
  self,
  stop: Turn?,
  board: Board,
  start: Start,
  allowance: Allowance,
  defers_ads: Bool,
) -> Bool {
  turn = stop else return @needs is none
  (defers_ads and turn == Turn { lane: :opened, position: 0 } and @needs is none)
    or any waiting: Change {
      waiting.turn == turn
        and waiting.is_owed(board, start)
        and @needs == waiting.needs(allowance)
        and (@has_changes() or @needs is not none)
    }
}

// An update has nothing from a lane that it stops short of.
pub proof fn Update.keeps_order(self, stop: Turn?, board: Board, start: Start) {
  claim if @ends_at(stop, board, start) and stop is some(turn) {
    every lane: Lane {
      @count(lane) == 0 or Turn { lane, position: 0 }.is_before(turn)
    }
  }

  prove if @scams.first() is some(number) { @has(:scam, number) }
  prove if @withdrawn.first() is some(number) { @has(:withdrawn, number) }
  prove if @unwanted.first() is some(number) { @has(:unwanted, number) }
  prove if @deadlines.first() is some(entry) { @has(:deadline, entry.0) }
  prove if @corrected.first() is some(ad) { @has(:wording, ad.id()) }
  prove if @opened.first() is some(entry) { @has(:opened, entry.0) }
  prove if @new.first() is some(ad) { @has(:new, ad.id()) }
}

spec fn includes(changes: [Change], lane: Lane, number: ListingNumber) -> Bool {
  any change in changes { change.turn.lane == lane and change.number == number }
}

spec fn start_of_lane(index: Int) -> Turn? { Turn { lane: try Lane.all.get(index), position: 0 } }

pub spec fn Change.is_owed(self, board: Board, start: Start) -> Bool {
  owed_at(board, start, @turn.lane, @number) == @turn.position
    and board.listings.row(@number)?.job == @job
    and @is_brief == start.choices.is_brief
}

// Its changes are all owed, and are in turn.
spec fn Batch.is_sound(self, board: Board, start: Start) -> Bool {
  (every change in @changes { change.is_owed(board, start) }) and every j in 0..@changes.size {
    every i in 0..j { @changes[i].turn.is_before(@changes[j].turn) }
  }
}

spec fn Batch.ends_at(self, stop: Turn?, board: Board, start: Start) -> Bool {
  @is_sound(board, start)
    and (every change in @changes { change.turn.is_before(stop) })
    and every lane: Lane {
      every number: ListingNumber {
        if board.is_valid() and is_sent(board, start, lane, number, stop) {
          includes(@changes, lane, number)
        }
      }
    }
}

// Like `ends_at`, but `last` is included.
spec fn Batch.runs_through(self, last: Turn, board: Board, start: Start) -> Bool {
  (every change in @changes { not last.is_before(change.turn) }) and every lane: Lane {
    every number: ListingNumber {
      if board.is_valid()
          and is_sent(board, start, lane, number, none)
          and not last.is_before(Turn { lane, position: board.position(lane, number) }) {
        includes(@changes, lane, number)
      }
    }
  }
}

spec fn Batch.is_exact(self, board: Board, start: Start) -> Bool {
  @ends_at(@stop?.turn, board, start)
}

spec fn Batch.stops_before_ads(self) -> Bool {
  not Turn { lane: :opened, position: 0 }.is_before(@stop?.turn)
}

// What `Update.explains` will need.
spec fn Batch.has_reason_to_stop(
  self,
  board: Board,
  start: Start,
  allowance: Allowance,
  defers_ads: Bool,
) -> Bool {
  stop = @stop else return true
  waiting = stop.waiting else return defers_ads and stop.turn == Turn { lane: :opened, position: 0 }
  waiting.turn == stop.turn
    and waiting.is_owed(board, start)
    and (not @changes.is_empty() or waiting.needs(allowance) is not none)
}
