// Sample values that several files' tests share.
import time
import ./board { Board }
import ./job { Job }
import ./listing { ListingNumber }

// Tests begin on 1 March 2027.
pub fn march(day: Int) -> time.Date { time.Date.of(2027, 3, day) else panic("that's not in March") }

pub fn sample_job(title: Str = "Driver") -> Job {
  Job {
    title,
    company: "Eko Foods",
    place: :lagos,
    field: :transport,
    deadline: march(20),
    apply: "Call 0803 000 0000",
  }
}

// Publishes a job at the revision that an unedited draft would get.
pub fn add_listing(edit board: Board, job: Job = sample_job()) -> ListingNumber {
  board.publish(job, revision: 2)
}

pub fn board_with(ads: Int, job: Job = sample_job()) -> Board {
  var board = Board()
  for _ in 0..ads { _ = add_listing(edit board, job) }
  board
}
