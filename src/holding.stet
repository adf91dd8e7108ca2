// A phone's copy of an ad. Only proofs use this, since the server stores nothing about phones.
import time
import ./entry { Entry }
import ./job { Contact, Details, Field, Job, Name, Place }

// What a headline leaves out.
pub data Inside { apply: Contact, details: Details }

pub data Holding {
  title: Name,
  company: Name,
  place: Place,
  field: Field,
  deadline: time.Date,
  inside: Inside?,
}

pub spec fn Holding.of(job: Job, is_brief: Bool) -> Holding {
  Job { title, company, place, field, deadline, apply, details } = job
  inside: Inside? = if is_brief { none } else { Inside { apply, details } }
  Holding { title, company, place, field, deadline, inside }
}

pub spec fn Holding.from_entry(sent: Entry) -> Holding {
  match sent {
    :whole(ad) => Holding.of(ad.job.value, is_brief: false)
    :headline((_, title, company, place, field, deadline)) => Holding {
      title,
      company,
      place,
      field,
      deadline,
      inside: none,
    }
  }
}

// Whether it's this job, whole or as a headline.
pub spec fn Holding.reads_as(self, job: Job) -> Bool {
  self == Holding.of(job, is_brief: @inside is none)
}

// The same, but its deadline may differ.
pub spec fn Holding.has_wording_of(self, job: Job) -> Bool {
  Holding { ..self, deadline: job.deadline }.reads_as(job)
}
