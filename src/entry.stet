// The forms in which a phone is sent an ad.
import format
import json { Json }
import time
import ./job { Contact, Details, Field, Job, Name, Place }
import ./listing { ListingNumber }

pub data WholeAd { id: ListingNumber, job: format.Flat<Job> }

// The id, title, company, place, field and deadline, as a list so that no bytes go on their names.
pub type Headline = (ListingNumber, Name, Name, Place, Field, time.Date)

pub type Entry = whole(WholeAd) | headline(Headline)

// The id, and what a headline leaves out.
pub type Opened = (ListingNumber, Contact, Details)

pub WholeAd is Json
pub Entry is Json { tag = :untagged }

pub fn Entry.of(number: ListingNumber, job: Job, is_brief: Bool) -> Entry {
  if is_brief {
    :headline((number, job.title, job.company, job.place, job.field, job.deadline))
  } else {
    :whole(WholeAd { id: number, job: format.Flat(job) })
  }
}

pub fn Entry.id(self) -> ListingNumber {
  match self {
    :whole(ad) => ad.id
    :headline(headline) => headline.0
  }
}
