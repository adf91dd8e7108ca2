// Fits what a phone has missed into the bytes that it can afford.
part update_terms

import json { Json }
import time
import ./board { Board }
import ./entry { Entry, Opened }
import ./interests { Interests }
import ./job { Job }
import ./listing { ListingNumber }
import ./marker { Lane, Marker, Position, Turn, version_in }
import ./marker_text
import ./start { Choices, Start }

// The most that an update takes apart from its changes, if it has only one kind of them.
const envelope_size = 170

// The least leaves room for a withdrawal or a deadline beside the envelope.
pub const least_allowance = 200
pub const most_allowance = 65_536
pub type Allowance = Int where least_allowance <= it <= most_allowance

pub data Update {
  reset: Bool = false,  // The phone has to drop all that it holds before it applies the rest.
  scams: List<ListingNumber> = [],
  withdrawn: List<ListingNumber> = [],
  unwanted: List<ListingNumber> = [],
  deadlines: List<(ListingNumber, time.Date)> = [],
  corrected: List<Entry> = [],
  opened: List<Opened> = [],
  new: List<Entry> = [],
  more: Bool = false,
  needs: Int? = none,  // an allowance that fits the next change, if this one may not
  marker: Text,
}

pub Update is Json { omits_defaults = true }

pub data Change { turn: Turn, number: ListingNumber, job: Job, is_brief: Bool }

// Where an update stops, and the change that's waiting there. There's none if opened and new ads
// are deferred.
data Stop { turn: Turn, waiting: Change? = none }

// The first changes that a phone is owed. There's no stop if they're all of them.
data Batch { changes: List<Change> = [], stop: Stop? = none }

// Returns the body of the update for a phone that last received the marker `last`.
pub fn body(
  board: Board,
  last: Str?,
  interests: Interests,
  choices: Choices,
  allowance: Allowance,
  now: Moment,
) -> Text {
  claim result.size <= allowance
  claim result == json.encode(for_phone(board, last, interests, choices, allowance, now))

  json.encode(for_phone(board, last, interests, choices, allowance, now))
}

// visits.stet proves what this does to a phone.
pub fn for_phone(
  board: Board,
  last: Str?,
  interests: Interests,
  choices: Choices,
  allowance: Allowance,
  now: Moment,
) -> Update {
  spec resumed = resume(board, last, interests, choices)

  claim json.encode(result).size <= allowance
  claim if board.is_valid() {
    result.answers(resumed, board, allowance, board.has_overdue(now))
  }

  // A reset that's needed waits only for warnings.
  claim if result.reset { resumed.needs_reset }
  claim if board.is_valid() and resumed.needs_reset and not result.reset {
    not result.goes_past(:scam) and not lists_all_owed(result.scams, board, resumed, :scam)
  }

  // A phone that keeps its marker and its interests never has to start again.
  claim every saved: Marker {
    if last is some(text)
        and marker_text.spells(text, saved, board)
        and saved.interests == interests {
      not result.reset
    }
  }

  // An update has every scam that's owed before it has anything else, and every withdrawal before
  // any correction, opened ad or new ad.
  claim if result.goes_past(:scam) { lists_all_owed(result.scams, board, resumed, :scam) }
  claim if result.goes_past(:withdrawn) {
    lists_all_owed(result.withdrawn, board, resumed, :withdrawn)
  }

  claim if result.goes_past(:unwanted) {
    lists_all_owed(result.unwanted, board, resumed, :unwanted)
  }

  // An ad's withdrawal is saved a moment after its deadline, or later if the server was down. It's
  // owed already, so opened and new ads wait for it, and no phone is told that it's caught up.
  claim if board.is_valid() and board.has_overdue(now) {
    result.more and result.opened.is_empty() and result.new.is_empty()
  }

  // Otherwise, a phone that isn't caught up gets a change, or is told to offer more bytes.
  claim if result.more and not result.has_changes() and not board.has_overdue(now) {
    result.needs is some(needs) and needs > allowance
  }

  start = resume(board, last, interests, choices)
  var batch = gather(board, start, allowance, defers_ads: board.has_overdue(now))

  // The marker's own size depends on where the batch ends, so measure the finished text.
  loop {
    // Leaving out the last change moves the stop back to it.
    invariant batch.is_exact(board, start)
    invariant batch.has_reason_to_stop(board, start, allowance, board.has_overdue(now))
    invariant if board.has_overdue(now) { batch.stops_before_ads() }

    update = batch.update(board, start, allowance)
    proof update.keeps_order(batch.stop?.turn, board, start)
    prove update.explains(batch.stop?.turn, board, start, allowance, board.has_overdue(now))
    if json.encode(update).size <= allowance { return update }
    left_out = batch.changes.pop() else panic("an empty update fits the least allowance")
    if batch.changes.is_empty() and left_out.needs(allowance) is none {
      panic("one change fits beside the envelope")
    }

    batch.stop = left_out.as_stop()
  }
}

pub fn resume(board: Board, last: Str?, interests: Interests, choices: Choices) -> Start {
  saved = if last is some(text) { marker_text.read(text, board) } else { none }
  Start(saved, interests, choices, board.version)
}

// Takes owed changes in turn, until they alone would overflow the allowance. A listing is in a
// lane only once, as it now stands, which is what collapses all the changes that were missed.
// With `defers_ads`, it stops before the opened and new ads.
fn gather(board: Board, start: Start, allowance: Allowance, defers_ads: Bool) -> Batch {
  claim result.is_exact(board, start)
  claim result.has_reason_to_stop(board, start, allowance, defers_ads)
  claim if defers_ads { result.stops_before_ads() }

  var batch = Batch {}, room = Int(allowance)
  for at, lane in Lane.all {
    invariant batch.stop is none and batch.ends_at(start_of_lane(at), board, start)
    invariant if batch.changes.is_empty() { room == allowance }

    match lane {
      :opened if defers_ads => batch.stop = Stop { turn: Turn { lane, position: 0 } }
      :opened => batch.add_opened(board, start, edit room)
      else => batch.add_lane(board, start, lane, edit room)
    }

    if batch.stop is not none { return batch }
  }

  batch
}

// Adds the changes that are owed in this lane, and stops at the first that there's no room for.
fn Batch.add_lane(edit self, board: Board, start: Start, lane: Lane, edit room: Int) {
  proved require lane is not :opened,
    @stop is none,
    @ends_at(start_of_lane(Int(lane)), board, start)
  claim @ends_at(@stop?.turn else start_of_lane(Int(lane) + 1), board, start)
  claim if @stop is some(stop) { stop.turn.lane == lane }
  claim if @changes.is_empty() {
    (old @changes).is_empty() and (@stop is not none or room == old room)
  }

  claim every allowance: Allowance {
    if not (old @changes).is_empty() or old room == allowance {
      @has_reason_to_stop(board, start, allowance, false)
    }
  }

  marker = start.marker_in(lane)
  var heard = marker.heard(lane)
  loop {
    invariant @stop is none
      and @is_sound(board, start)
      and @runs_through(Turn { lane, position: heard }, board, start)

    numbers = board.after(lane, heard)
    if numbers.is_empty() { return }

    spec from = heard
    for at, number in numbers {
      invariant heard == if at == 0 { from } else { board.position(lane, numbers[at - 1]) }
      invariant @stop is none
        and @is_sound(board, start)
        and @runs_through(Turn { lane, position: heard }, board, start)

      listing = board.listing(number)
      version = version_in(lane, number, listing) else panic("an index has only its own lane")
      if version <= heard { panic("no two changes in a lane share a version") }
      prove if board.is_valid() {
        every other: ListingNumber {
          other == number or not heard < board.position(lane, other) <= version
        }
      }

      heard = version
      if not marker.is_owed(lane, number, listing) { continue }

      change = Change {
        turn: Turn { lane, position: version },
        number,
        job: listing.job,
        is_brief: start.choices.is_brief,
      }

      room -= change.size()
      if lane is :wording and marker.is_owed(:deadline, number, listing) {
        room += change.deadline_size()  // The corrected ad takes its place.
      }

      if room < 0 {
        @stop = change.as_stop()
        return
      }

      @changes.push(change)
    }
  }
}

// Adds the ads to open, in the order asked, and stops at the first that there's no room for.
fn Batch.add_opened(edit self, board: Board, start: Start, edit room: Int) {
  proved require @stop is none, @ends_at(start_of_lane(Int(Lane.opened)), board, start)
  claim @ends_at(@stop?.turn else start_of_lane(Int(Lane.new)), board, start)
  claim if @changes.is_empty() {
    (old @changes).is_empty() and (@stop is not none or room == old room)
  }

  claim every allowance: Allowance {
    if not (old @changes).is_empty() or old room == allowance {
      @has_reason_to_stop(board, start, allowance, false)
    }
  }

  for at, number in start.choices.to_open {
    // The batch has every ad that's to be opened before this one.
    invariant @stop is none and @ends_at(Turn { lane: :opened, position: at }, board, start)
    invariant if @changes.is_empty() { (old @changes).is_empty() and room == old room }

    listing = board.listings.get(number) else continue
    if start.position_to_open(number, listing) != at { continue }  // It's passed over, or a repeat.

    turn = Turn { lane: :opened, position: at }
    change = Change { turn, number, job: listing.job, is_brief: start.choices.is_brief }
    room -= change.size()
    if room < 0 {
      @stop = change.as_stop()
      return
    }

    @changes.push(change)
  }
}

fn Batch.update(self, board: Board, start: Start, allowance: Allowance) -> Update {
  proved require @is_exact(board, start)
  claim if board.is_valid() { result.ends_at(@stop?.turn, board, start) }
  claim result.reset == start.resets(@stop?.turn)
  claim result.needs == @stop?.waiting?.needs(allowance)
  claim @changes.is_empty() or result.has_changes()

  var update = Update {
    reset: start.resets(@stop?.turn),
    more: @stop is not none,
    needs: @stop?.waiting?.needs(allowance),
    marker: marker_text.write(start.advanced(@stop?.turn, board.version), board),
  }

  for at, change in @changes {
    invariant every lane: Lane {
      every number: ListingNumber {
        update.has(lane, number) == includes(@changes[..at], lane, number)
      }
    }

    update.add(change)
  }

  update.drop_repeated_deadlines()
  prove if @changes.first() is some(first) {
    update.has(first.turn.lane, first.number) or update.has(:wording, first.number)
  }

  update
}

fn Update.add(edit self, change: Change) {
  claim every lane: Lane {
    every number: ListingNumber {
      @has(lane, number)
        == ((old self).has(lane, number) or (lane == change.turn.lane and number == change.number))
    }
  }

  claim every board: Board {
    if (old self).quotes(board, change.is_brief)
        and board.listings.row(change.number)?.job == change.job {
      @quotes(board, change.is_brief)
    }
  }

  match change.turn.lane {
    :scam => @scams.push(change.number)
    :withdrawn => @withdrawn.push(change.number)
    :unwanted => @unwanted.push(change.number)
    :deadline => @deadlines.push((change.number, change.job.deadline))
    :wording => @corrected.push(change.entry())
    :opened => @opened.push(change.opened())
    :new => @new.push(change.entry())
  }
}

// A corrected ad already has its deadline.
fn Update.drop_repeated_deadlines(edit self) {
  claim every entry in @deadlines { (old @deadlines).has(entry) }
  claim every number: ListingNumber {
    @has(:deadline, number) == ((old self).has(:deadline, number) and not @has(:wording, number))
  }

  corrected = Set.of(@corrected.map(ad => ad.id()))
  @deadlines.retain(((number, _)) => not corrected.has(number))
}

fn Change.as_stop(self) -> Stop { Stop { turn: @turn, waiting: self } }

fn Change.entry(self) -> Entry { Entry.of(@number, @job, @is_brief) }

fn Change.opened(self) -> Opened { (@number, @job.apply, @job.details) }

// An allowance that's enough for this change alone, unless `allowance` already is.
pub fn Change.needs(self, allowance: Allowance) -> Int? {
  claim if result is some(needed) { needed > allowance }

  enough = envelope_size + @size()
  if enough > allowance { enough } else { none }
}

// The bytes that it adds to its list, with a comma.
fn Change.size(self) -> Int {
  match @turn.lane {
    :scam | :withdrawn | :unwanted => json.encode(@number).size + 1
    :deadline => @deadline_size()
    :wording | :new => json.encode(@entry()).size + 1
    :opened => json.encode(@opened()).size + 1
  }
}

fn Change.deadline_size(self) -> Int { json.encode((@number, @job.deadline)).size + 1 }
