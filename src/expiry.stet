// Withdraws each ad when its deadline passes.
import server/http
import server/jobs
import server/saved_state { Tx }
import ./listing { ListingNumber }
import ./state { State, database }

pub fn add_job(edit router: http.Router<Text>) {
  router.background(() => {
    jobs.when_due(database, state => state.board.listings.times(it => it.closes), expire)
  })
}

fn expire(edit state: State, edit tx: Tx, number: ListingNumber) {
  require tx.now >= state.board.listing(number).job.closes_at()

  tx.allow_when_full()
  state.board.withdraw(number, :expired)
}
