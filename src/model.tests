// Plays long random histories against a plain model, which is just the ads that are live. It knows
// nothing of lanes or of what's in a marker.
import clock { FakeRandom }
import random
import time
import ./board { Board }
import ./interests { Interests }
import ./job { Field, Job, Place }
import ./listing { ListingNumber, Version, has_same_wording }
import ./marker_text
import ./phone { Heard, Phone, headline_of }
import ./samples { add_listing, march, sample_job }
import ./start { Choices }
import ./update

// Left to itself, a generated test makes `Random` repeat small numbers. Two histories would then
// have the same stamps, which really happens once in four billion times.
with Random = FakeRandom.new()

data World {
  board: Board = Board(),
  ads: List<List<ListingNumber>> = [],  // the numbers that each ad has had
  live: Map<Int, Job> = Map(),
  scams: Set<Int> = Set(),
  today: time.Date = march(1),  // in Nigeria
  is_late: Bool = false,        // whether it's the day's last millisecond, and not its first
}

data Seeker {
  phone: Phone = Phone {},
  places: List<Place> = [],
  fields: List<Field> = [],
  choices: Choices = Choices {},
  past: Past = Past {},
}

// What decides the warnings that a phone has to get, and those that it may.
data Past {
  followed: Map<Int, Job> = Map(),  // the ads that it was sent, and has wanted ever since
  old_news: Set<Int> = Set(),       // scams that it was told of, or from before its first visit
  interests: List<Interests> = [],  // the present ones, and any that it's changing from
  last_visit: Version = 0,
}

// With so few, jobs and interests often overlap.
const places: List<Place> = [:lagos, :kano, :remote]
const fields: List<Field> = [:tech, :other]

fn World.day_after(self, days: Int) -> time.Date {
  @today.plus_days(days) else panic("that's a date")
}

fn World.now(self) -> Moment {
  time_of_day = if @is_late { "23:59:59.999" } else { "00:00:00" }
  time.parse("{@today}T{time_of_day}+01:00") else panic("that's a time")
}

fn World.move_clock(edit self) {
  if @is_late { @today = @day_after(1) }
  @is_late = not @is_late
}

fn World.overdue(self) -> List<Int> {
  @live.filter_map((number, job) => if job.deadline < @today { number } else { none })
}

// Does the work of expiry.stet, which may be only partway through when a phone calls.
fn World.expire(edit self, at_most: Size) {
  for number in @overdue().first_items(at_most) {
    @board.withdraw(number, :expired)
    _ = @live.swap_remove(number)
  }
}

fn World.any_job(self, edit rng: random.Rng) -> Job {
  Job {
    ..sample_job("Job {rng.below(1000)}"),
    place: places[rng.below(3)],
    field: fields[rng.below(2)],
    deadline: @day_after(rng.below(2) * rng.below(31)),
    apply: "Call {rng.below(1000)}",
    details: "é\n".repeat(rng.below(3) * rng.below(40)),
  }
}

fn World.publish(edit self, job: Job) {
  number = add_listing(edit @board, job)
  @ads.push([number])
  @live[number] = job
}

fn World.number_of(self, ad: Size) -> ListingNumber {
  @ads[ad].last() else panic("an ad has a number")
}

fn World.flag_as_scam(edit self, ad: Size) {
  @board.flag_as_scam(@number_of(ad))
  for number in @ads[ad] { @scams.add(number) }
  _ = @live.swap_remove(@number_of(ad))
}

// An employer may say this of any ad but a scam, even one that has already come down.
fn World.mark_filled(edit self, number: ListingNumber) {
  if @scams.has(number) { return }
  @board.mark_filled(number)
  _ = @live.swap_remove(number)
}

fn World.moderate(edit self, edit rng: random.Rng) {
  other = @any_job(edit rng)
  if @ads.is_empty() or rng.below(3) == 0 { return @publish(other) }

  ad = rng.below(@ads.size)
  number = @number_of(ad)
  if rng.below(5) == 0 { return @flag_as_scam(ad) }
  if rng.below(8) == 0 { return @mark_filled(number) }

  job = @live.swap_remove(number) else return
  corrected = match rng.below(6) {
    0 => return @board.withdraw(number, :closed)
    1 | 2 => Job { ..job, deadline: other.deadline }
    3 => Job { ..job, details: other.details }
    4 => Job { ..job, title: other.title, apply: other.apply }
    else => other
  }

  new_number = @board.correct(number, corrected)
  @ads[ad].push_unique(new_number)
  @live[new_number] = corrected
}

fn Seeker.wants(self, job: Job) -> Bool {
  (@places.is_empty() or @places.has(job.place)) and (@fields.is_empty() or @fields.has(job.field))
}

// Whether `held` is that live ad as it now reads, whole or as a headline.
fn World.is_current(self, id: Int, held: Job) -> Bool {
  @live.get(id) is some(job) and (held == job or held == headline_of(job))
}

// `before` is the phone as it was when it asked.
fn Seeker.check_warnings(edit self, world: World, before: Phone, heard: Heard) {
  // A marker that's from after a restored backup is as good as none.
  if marker_text.read(before.marker else "", world.board) is none {
    expect heard.scams.is_empty()
    @past = Past { old_news: world.scams }
  }

  wanted = Interests.of(@places, @fields)
  @past.interests.push(wanted)
  for id in heard.scams {
    is_relevant = @past.interests.any(interests => interests.covers(world.board.listing(id).job))
    expect before.ads.has(id) or @past.followed.has(id) or (id <= @past.last_visit and is_relevant)
    expect not @past.old_news.has(id)
    @past.old_news.add(id)
    _ = @past.followed.swap_remove(id)
  }

  // Once a warning is owed, only sending it will do, whatever the phone now wants.
  @past.followed.retain((id, job) => wanted.covers(job) or world.scams.has(id))
  if heard.goes_past_scams() or heard.scams.is_empty() {
    for id in before.ads.keys() + @past.followed.keys() {
      expect not world.scams.has(id) or @past.old_news.has(id)
    }

    @past.interests = [wanted]
  }

  for id, job in @phone.ads {
    if not before.ads.has(id) or heard.reset { @past.followed[id] = job }
  }

  @past.last_visit = world.board.version
}

// Names some ads that it holds, and some numbers that may be anything, with repeats.
fn Seeker.choose_ads(edit self, world: World, edit rng: random.Rng) {
  held = @phone.ads.keys()
  @choices.to_open = List.filled_by(rng.below(3) * rng.below(11), _ => {
    is_held = not held.is_empty() and rng.below(3) > 0
    ListingNumber(
      if is_held { held[rng.below(held.size)] } else { 1 + rng.below(world.board.version + 3) }
    )
  })
}

// The numbers that are to be opened, in order, if the update has room for them all.
fn Seeker.to_be_opened(self, world: World, before: Phone, heard: Heard) -> List<Int> {
  var numbers = List<Int>()
  for id in @choices.to_open {
    is_kept =
      not heard.reset and before.ads.has(id) and world.live.get(id) is some(job) and @wants(job)
    came_whole = not @choices.is_brief and heard.written.has(id)
    if is_kept and not came_whole { numbers.push_unique(id) }
  }

  numbers
}

fn Seeker.check_opened(self, world: World, before: Phone, heard: Heard) {
  due = @to_be_opened(world, before, heard)
  expect heard.opened == due.first_items(heard.opened.size)
  if heard.new > 0 or not heard.more { expect heard.opened == due }
  if not world.overdue().is_empty() { expect heard.opened.is_empty() }

  // Nothing else changes an ad's words, so its title and its way to apply always belong together.
  for id, held in @phone.ads {
    if heard.opened.has(id) or heard.written.has(id) {
      job = world.live.get(id) else panic("only a live ad is sent")
      expect held
        == if @choices.is_brief and not heard.opened.has(id) { headline_of(job) } else { job }
    } else {
      expect before.ads.get(id) is some(was) and has_same_wording(was, held)
    }
  }
}

// Asks for an update, applies it and checks the rules.
fn Seeker.visit(edit self, world: World, allowance: Int) -> Heard {
  body = update.body(
    world.board,
    @phone.marker,
    Interests.of(@places, @fields),
    @choices,
    allowance,
    world.now(),
  )
  before = copy @phone
  heard = @phone.apply(body)
  @check_warnings(world, before, heard)
  @check_opened(world, before, heard)
  expect body.size <= allowance
  expect heard.scams.all(id => world.scams.has(id))
  expect heard.withdrawn.all(id => not world.scams.has(id) and not world.live.has(id))

  held = @phone.ads
  if heard.changes > heard.scams.size { expect held.all((id, _) => not world.scams.has(id)) }
  if heard.changes > heard.scams.size + heard.withdrawn.size {
    expect held.all((id, _) => world.live.has(id))
  }

  if heard.new > 0 or not heard.opened.is_empty() {
    expect held.all((id, job) => world.is_current(id, job) and @wants(job))
  }

  is_exact = held.size == world.live.count((_, job) => @wants(job))
    and held.all((id, job) => world.is_current(id, job) and @wants(job))
  if not heard.more { expect is_exact }
  if not world.overdue().is_empty() {
    expect heard.more and heard.new == 0
  } else if heard.more and heard.changes == 0 {
    expect heard.needs is some(needs) and needs > allowance
  }

  // Only opened and new ads wait for an expiry.
  if heard.changes == 0 { expect held.all((id, _) => world.live.has(id)) }

  // It names again those that it's still waiting for.
  due = @to_be_opened(world, before, heard)
  @choices.to_open = @choices.to_open.filter(id => due.has(id) and not heard.opened.has(id))
  heard
}

// Every visit that pays what's needed makes progress, so this ends.
fn Seeker.catch_up(edit self, edit world: World) {
  world.expire(world.live.size)
  var allowance = 200
  loop {
    heard = @visit(world, allowance)
    if allowance > 200 { expect heard.changes > 0 }
    if not heard.more { return }
    allowance = heard.needs else 200
  }
}

test "phones keep to the rules through lost replies, new interests, midnights and restores" (
  seed: u32,
) {
  var rng = random.new(seed), world = World {}, backup = World {}
  var seekers = List.filled(3, Seeker {})
  for _ in 0..175 {
    edit seeker = seekers[rng.below(3)]
    allowance = 200 + rng.below(3) * rng.below(400)
    if rng.below(3) == 0 { seeker.choose_ads(world, edit rng) }
    match rng.below(49) {
      0..=11 => for _ in 0..=rng.below(3) * rng.below(6) { world.moderate(edit rng) }
      12..=26 => _ = seeker.visit(world, allowance)
      27..=30 => {
        var unlucky = copy seeker  // The reply is lost, so the real phone stays as it was.
        _ = unlucky.visit(world, allowance)
      }
      31..=33 => seeker.places = places.filter(_ => rng.below(2) == 0)
      34 => seeker.fields = fields.filter(_ => rng.below(2) == 0)
      35..=36 => seeker.catch_up(edit world)
      37..=38 => backup = copy world
      39..=42 => world.move_clock()
      43..=44 => world.expire(1 + rng.below(20))
      45..=47 => seeker.choices.is_brief = not seeker.choices.is_brief
      else => world = copy backup
    }
  }

  for edit seeker in seekers { seeker.catch_up(edit world) }
}

// A withdrawal takes so few bytes that it takes a purge to stop an update partway through them.
test "a phone catches up from anywhere in a long backlog, while more keeps happening" (seed: u32) {
  var rng = random.new(seed), world = World {}, seeker = Seeker {}
  for _ in 0..400 { world.publish(world.any_job(edit rng)) }
  while seeker.visit(world, 65_536).more {}

  for _ in 0..700 { world.moderate(edit rng) }
  seeker.places = [:kano]
  for _ in 0..15 {
    seeker.choose_ads(world, edit rng)
    expect not seeker.visit(world, 200 + rng.below(20)).reset
    world.moderate(edit rng)
  }

  while seeker.visit(world, 4000).more {}
}

test "no warning is lost when interests keep changing partway through a purge" (seed: u32) {
  var rng = random.new(seed), world = World {}, seeker = Seeker {}
  for _ in 0..200 { world.publish(world.any_job(edit rng)) }
  while seeker.visit(world, 65_536).more {}

  // It drops some ads, and may be left partway through a change of interests.
  for _ in 0..150 { world.moderate(edit rng) }
  seeker.places = places.filter(_ => rng.below(3) > 0)
  _ = seeker.visit(world, 200 + rng.below(2) * rng.below(10_000))

  for ad in 0..200 {
    if rng.below(4) > 0 { world.flag_as_scam(ad) }
  }

  for _ in 0..10 {
    seeker.places = places.filter(_ => rng.below(2) == 0)
    seeker.fields = fields.filter(_ => rng.below(2) == 0)
    seeker.choose_ads(world, edit rng)
    _ = seeker.visit(world, 200 + rng.below(40))
    world.moderate(edit rng)
  }

  while seeker.visit(world, 65_536).more {}
}

// A phone that's nearly caught up is the one that gets as far as opening ads.
test "ads are opened as they now read, while they're corrected and withdrawn" (seed: u32) {
  var rng = random.new(seed), world = World {}, seeker = Seeker {}
  for _ in 0..20 { world.publish(world.any_job(edit rng)) }
  for _ in 0..60 {
    for _ in 0..rng.below(4) { world.moderate(edit rng) }
    if rng.below(10) == 0 { seeker.places = places.filter(_ => rng.below(2) == 0) }
    seeker.choices.is_brief = rng.below(4) > 0
    seeker.choose_ads(world, edit rng)
    if rng.below(5) == 0 {
      seeker.catch_up(edit world)
    } else {
      _ = seeker.visit(world, 200 + rng.below(1000))
    }
  }
}
