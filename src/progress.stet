// Why a phone that offers enough gets further. It rests on one change fitting beside the envelope,
// which `for_phone` checks as it runs, since a proof can't tell the size of what `json.encode`
// writes.
import ./board { Board }
import ./interests { Interests }
import ./listing { ListingNumber }
import ./marker { Lane, Marker, Turn }
import ./marker_text { spells }
import ./start { Choices, Start }
import ./update { Allowance, Change, Update, for_phone, owed_at, resume }

// This is for a board that hasn't changed meanwhile, since a longer correction could go first.
pub proof fn offering_what_is_needed_gets_a_change(
  board: Board,
  last: Str?,
  interests: Interests,
  choices: Choices,
  again: Choices,
  allowance: Allowance,
  offer: Allowance,
  now: Moment,
) {
  require board.is_valid()
  claim if for_phone(board, last, interests, choices, allowance, now) returns first {
    if for_phone(board, first.marker, interests, again, offer, now) returns second {
      if first.needs is some(needs)
          and offer >= needs
          and asks_again(again, choices, first)
          and not board.has_overdue(now) {
        second.has_changes()
      }
    }
  }

  start = resume(board, last, interests, choices)
  prove start.changed.interests == interests
  prove every first: Update {
    if first.answers(start, board, allowance, defers_ads: false)
        and first.needs is some(needs)
        and offer >= needs
        and asks_again(again, choices, first) {
      leads_to_a_change(first.marker, board, interests, again, offer)
    }
  } by {
    needs_is_enough(board, start, first, again, allowance, offer)
  }
}

// The phone asks for the same form, and to open the ads that haven't come, in the same order.
spec fn asks_again(again: Choices, choices: Choices, first: Update) -> Bool {
  again.is_brief == choices.is_brief
    and (every number: ListingNumber {
      has_come = first.has(:opened, number)
        or first.has(:new, number)
        or (first.has(:wording, number) and not choices.is_brief)
      again.to_open.has(number) == (choices.to_open.has(number) and not has_come)
    })
    and every a: ListingNumber {
      every b: ListingNumber {
        if again.to_open.has(a) and again.to_open.has(b) {
          goes_first(a, b, again) == goes_first(a, b, choices)
        }
      }
    }
}

spec fn goes_first(a: ListingNumber, b: ListingNumber, choices: Choices) -> Bool {
  choices.to_open.find(a) is some(i) and choices.to_open.find(b) is some(j) and i < j
}

// Any answer to this marker and offer has a change.
spec fn leads_to_a_change(
  text: Str,
  board: Board,
  interests: Interests,
  choices: Choices,
  offer: Allowance,
) -> Bool {
  any marker: Marker {
    spells(text, marker, board)
      and cannot_stall(Start(marker, interests, choices, board.version), board, offer)
  }
}

spec fn cannot_stall(start: Start, board: Board, offer: Allowance) -> Bool {
  every sent: Update {
    if sent.answers(start, board, offer, defers_ads: false) { sent.has_changes() }
  }
}

proof fn needs_is_enough(
  board: Board,
  start: Start,
  first: Update,
  again: Choices,
  allowance: Allowance,
  offer: Allowance,
) {
  require board.is_valid(), first.answers(start, board, allowance, defers_ads: false)
  require first.needs is some(needs) and offer >= needs, asks_again(again, start.choices, first)
  claim leads_to_a_change(first.marker, board, start.changed.interests, again, offer)

  prove every waiting: Change {
    if first.ends_at(waiting.turn, board, start)
        and waiting.is_owed(board, start)
        and first.needs == waiting.needs(allowance) {
      leads_to_a_change(first.marker, board, start.changed.interests, again, offer)
    }
  } by {
    the_waiting_change_goes_next(board, start, first, waiting, again, offer)
  }
}

proof fn the_waiting_change_goes_next(
  board: Board,
  start: Start,
  first: Update,
  waiting: Change,
  again: Choices,
  offer: Allowance,
) {
  require board.is_valid(), waiting.is_owed(board, start), waiting.needs(offer) is none
  require first.ends_at(waiting.turn, board, start), asks_again(again, start.choices, first)

  spec next = Start(
    start.advanced(waiting.turn, board.version),
    start.changed.interests,
    again,
    board.version,
  )

  claim cannot_stall(next, board, offer)

  // It's still owed, and nothing is owed before it. An ad to open may have moved up the list.
  lane = waiting.turn.lane
  prove owed_at(board, next, lane, waiting.number) is not none by {
    prove if lane is :opened {
      not first.has(:new, waiting.number) and again.to_open.has(waiting.number)
    }
  }

  position = owed_at(board, next, lane, waiting.number) else return
  moved = Change { ..waiting, turn: Turn { lane, position } }
  prove moved.is_owed(board, next) and moved.needs(offer) is none
  prove every number: ListingNumber {
    if owed_at(board, next, :opened, number) is not none and Int(lane) >= Int(Lane.opened) {
      lane is :opened and not goes_first(number, waiting.number, again)
    }
  } by {
    prove first.has(:opened, number) == update.is_sent(board, start, :opened, number, waiting.turn)
  }

  prove every other: Change {
    if other.is_owed(board, next) { moved.turn.is_before(other.turn) or identical(other, moved) }
  }
}
