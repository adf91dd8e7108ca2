// Which jobs a phone wants.
import ./job { Field, Job, Place }

// Each has a bit for every place or field that's wanted. With no bits set, any will do.
pub data Interests { places: u64 = 0, fields: u64 = 0 }

pub fn Interests.of(places: [Place], fields: [Field]) -> Interests {
  var interests = Interests {}
  for place in places { interests.places |= bit(Int(place)) }
  for field in fields { interests.fields |= bit(Int(field)) }
  interests
}

pub fn Interests.covers(self, job: Job) -> Bool {
  allows(@places, Int(job.place)) and allows(@fields, Int(job.field))
}

fn allows(wanted: u64, position: Int) -> Bool { wanted == 0 or (wanted & bit(position)) != 0 }

fn bit(position: Int) -> u64 { u64(1) << position }
