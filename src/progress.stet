// Why a phone that offers enough gets further. It rests on one change fitting beside the envelope,
// which `for_phone` checks as it runs, since a proof can't tell the size of what `json.encode`
// writes.
import ./board { Board }
import ./interests { Interests }
import ./marker { Marker, Turn }
import ./marker_text { spells }
import ./start { Choices, Start }
import ./update { Allowance, Change, Update, for_phone, resume }

// This is for a board that hasn't changed meanwhile, since a longer correction could go first.
pub proof fn offering_what_is_needed_gets_a_change(
  board: Board,
  last: Str?,
  interests: Interests,
  choices: Choices,
  allowance: Allowance,
  offer: Allowance,
  now: Moment,
) {
  require board.is_valid()
  claim if for_phone(board, last, interests, choices, allowance, now) returns first {
    if for_phone(board, first.marker, interests, choices, offer, now) returns second {
      if first.needs is some(needs) and offer >= needs and not board.has_overdue(now) {
        second.has_changes()
      }
    }
  }

  start = resume(board, last, interests, choices)
  prove start.changed.interests == interests
  prove every first: Update {
    if first.answers(start, board, allowance, holds_ads: false)
        and first.needs is some(needs)
        and offer >= needs {
      leads_to_a_change(first.marker, board, interests, choices, offer)
    }
  } by {
    needs_is_enough(board, start, first, allowance, offer)
  }
}

// Any answer to this marker and offer has a change.
spec fn leads_to_a_change(
  text: Str,
  board: Board,
  interests: Interests,
  choices: Choices,
  offer: Allowance,
) -> Bool {
  any marker: Marker {
    spells(text, marker, board)
      and cannot_stall(Start(marker, interests, choices, board.version), board, offer)
  }
}

spec fn cannot_stall(start: Start, board: Board, offer: Allowance) -> Bool {
  every sent: Update {
    if sent.answers(start, board, offer, holds_ads: false) { sent.has_changes() }
  }
}

proof fn needs_is_enough(
  board: Board,
  start: Start,
  first: Update,
  allowance: Allowance,
  offer: Allowance,
) {
  require board.is_valid(), first.answers(start, board, allowance, holds_ads: false)
  require first.needs is some(needs) and offer >= needs
  claim leads_to_a_change(first.marker, board, start.changed.interests, start.choices, offer)

  prove every waiting: Change {
    if first.ends_at(waiting.turn, board, start)
        and waiting.is_owed(board, start)
        and first.needs == waiting.needs(allowance) {
      leads_to_a_change(first.marker, board, start.changed.interests, start.choices, offer)
    }
  } by {
    prove waiting.needs(offer) is none
    the_waiting_change_goes_next(board, start, waiting, offer)
  }
}

proof fn the_waiting_change_goes_next(
  board: Board,
  start: Start,
  waiting: Change,
  offer: Allowance,
) {
  require board.is_valid(), waiting.is_owed(board, start), waiting.needs(offer) is none
  require start.marker_in(waiting.turn.lane).scam <= board.version,
    waiting.turn.is_as_of(board.version)

  spec next = Start(
    start.advanced(waiting.turn, board.version),
    start.changed.interests,
    start.choices,
    board.version,
  )

  claim cannot_stall(next, board, offer)

  // It's still owed, and nothing is owed before it.
  prove waiting.is_owed(board, next)
  prove every other: Change {
    if other.is_owed(board, next) {
      waiting.turn.is_before(other.turn) or identical(other, waiting)
    }
  }
}
