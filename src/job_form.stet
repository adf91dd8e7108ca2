// A job as employers and moderators send it. A browser's form writes each line break as CR LF.
import json { Json }
import time
import ./job { Contact, Details, Field, Job, Name, Place }

fn with_plain_breaks(text: Str) -> Text { text.replace("\r\n", "\n") }

pub type SentDetails = Text
  where Details.of(with_plain_breaks(it)) is not none, "must be plain text of up to 500 bytes"

pub data JobForm is Json {
  title: Name,
  company: Name,
  place: Place,
  field: Field,
  deadline: time.Date,
  apply: Contact,
  details: SentDetails = "",
}

pub fn JobForm.of(job: Job) -> JobForm {
  Job { title, company, place, field, deadline, apply, details } = job
  JobForm { title, company, place, field, deadline, apply, details }
}

pub fn JobForm.job(self) -> Job {
  JobForm { title, company, place, field, deadline, apply, details } = self
  Job { title, company, place, field, deadline, apply, details: with_plain_breaks(details) }
}
