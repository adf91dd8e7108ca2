// A job as employers and moderators send it. A browser's form writes each line break as CR LF.
import json { Json }
import time
import server/http { Patch }
import ./job { Contact, Details, Field, Job, Name, Place }

fn with_plain_breaks(text: Str) -> Text { text.replace("\r\n", "\n") }

pub type SentDetails = Text
  where Details.of(with_plain_breaks(it)) is not none, "must be plain text of up to 500 bytes"

pub data JobForm is Json {
  title: Name,
  company: Name,
  place: Place,
  field: Field,
  deadline: time.Date,
  apply: Contact,
  details: SentDetails = "",
}

fn JobForm.of(job: Job) -> JobForm {
  Job { title, company, place, field, deadline, apply, details } = job
  JobForm { title, company, place, field, deadline, apply, details }
}

pub fn JobForm.job(self) -> Job {
  JobForm { title, company, place, field, deadline, apply, details } = self
  Job { title, company, place, field, deadline, apply, details: with_plain_breaks(details) }
}

// Returns the job with the patch's changes. Fails with 400 if that isn't a job that may be saved.
pub fn apply_patch(patch: Patch<JobForm>, earlier: Job) -> Job {
  claim if succeeds {
    any Patch<JobForm>.applied_to(changes, seen) returned made {
      identical(changes, patch) and seen == JobForm.of(earlier) and made.job() == result
    }
  }

  job = patch.applied_to(JobForm.of(earlier)).job()
  job.check_readable(earlier)
  job
}
