// The terms that update.stet's claims use.
part of update

spec fn Update.count(self, lane: Lane) -> Int {
  match lane {
    :scam => @scams.size
    :withdrawn => @withdrawn.size
    :unwanted => @unwanted.size
    :deadline => @deadlines.size
    :wording => @corrected.size
    :new => @new.size
  }
}

// Whether it has a change from a later lane, or says that the phone is caught up.
spec fn Update.goes_past(self, lane: Lane) -> Bool {
  not @more or any later: Lane { Int(later) > Int(lane) and @count(later) > 0 }
}

// This only looks for changes that take an ad off the phone.
spec fn Update.lists(self, change: Change) -> Bool {
  match change.turn.lane {
    :scam => @scams.has(change.number)
    :withdrawn => @withdrawn.has(change.number)
    :unwanted => @unwanted.has(change.number)
    :deadline | :wording | :new => true
  }
}

spec fn lists_all_owed(numbers: [Version], board: Board, marker: Marker, lane: Lane) -> Bool {
  every number: Version {
    if is_owed(board, marker, lane, number) { numbers.has(number) }
  }
}

spec fn is_owed(board: Board, marker: Marker, lane: Lane, number: Version) -> Bool {
  board.is_valid()
    and board.listings.row(number) is some(listing)
    and marker.is_owed(lane, number, listing)
}

spec fn Batch.has(self, lane: Lane, number: Version) -> Bool {
  any change in @changes { change.turn.lane == lane and change.number == number }
}

// How many lanes it finishes.
spec fn Batch.reach(self) -> Int {
  if @stop is some(stop) { Int(stop.turn.lane) } else { Lane.all.size }
}

spec fn Batch.is_sorted_up_to(self, reach: Int) -> Bool {
  (every change in @changes { Int(change.turn.lane) <= reach }) and every j in 0..@changes.size {
    every i in 0..j { Int(@changes[i].turn.lane) <= Int(@changes[j].turn.lane) }
  }
}

spec fn Batch.has_lanes_before(self, reach: Int, board: Board, marker: Marker) -> Bool {
  every lane: Lane {
    every number: Version {
      if Int(lane) < reach and is_owed(board, marker, lane, number) { @has(lane, number) }
    }
  }
}

spec fn Batch.skips_no_lane(self, board: Board, marker: Marker) -> Bool {
  @is_sorted_up_to(@reach()) and @has_lanes_before(@reach(), board, marker)
}

spec fn Batch.has_lane_through(
  self,
  heard: Version,
  board: Board,
  marker: Marker,
  lane: Lane,
) -> Bool {
  every number: Version {
    if is_owed(board, marker, lane, number) and board.position(lane, number) <= heard {
      @has(lane, number)
    }
  }
}
