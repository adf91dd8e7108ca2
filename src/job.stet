// What an ad says.
import error
import json { Json }
import time
import unicode

// Nigeria's 36 states, the Federal Capital Territory, and work that can be done from anywhere.
// A phone's marker refers to places and fields by position, so add new ones at the end.
pub type Place =
  | abia
  | adamawa
  | akwa_ibom
  | anambra
  | bauchi
  | bayelsa
  | benue
  | borno
  | cross_river
  | delta
  | ebonyi
  | edo
  | ekiti
  | enugu
  | fct
  | gombe
  | imo
  | jigawa
  | kaduna
  | kano
  | katsina
  | kebbi
  | kogi
  | kwara
  | lagos
  | nasarawa
  | niger
  | ogun
  | ondo
  | osun
  | oyo
  | plateau
  | rivers
  | sokoto
  | taraba
  | yobe
  | zamfara
  | remote

pub type Field =
  | admin
  | agriculture
  | construction
  | domestic
  | education
  | energy
  | finance
  | health
  | hospitality
  | manufacturing
  | media
  | sales
  | security
  | tech
  | trades
  | transport
  | other

// Control characters and marks that turn text around could show a phone something other than what
// the moderator read.
fn is_plain(text: Str) -> Bool {
  text.chars.all(char => char == '\n' or not char.is_unsafe_to_print())
}

fn is_line(text: Str) -> Bool {
  is_plain(text) and not text.has('\n') and not unicode.trim(text).is_empty()
}

// These limits are in bytes, since that's what a phone pays for.
pub type Name = Text where it.size <= 80 and is_line(it), "must be one line of 1 to 80 bytes"
pub type Contact = Text where it.size <= 160 and is_line(it), "must be one line of 1 to 160 bytes"

pub type Details = Text
  where it.size <= 500 and is_plain(it), "must be plain text of up to 500 bytes"

pub data Job {
  title: Name,
  company: Name,
  place: Place,
  field: Field,
  deadline: time.Date,  // the last day to apply
  apply: Contact,
  details: Details = "",
}

pub Job is Json { omits_defaults = true }

// Unicode counts a few invisible characters as letters, such as the Hangul filler.
fn is_readable(text: Str) -> Bool {
  text.chars.any(char => {
    (unicode.is_letter(char) or unicode.is_digit(char)) and not unicode.is_default_ignorable(char)
  })
}

// The first field that needs a letter or a digit and has none. Ads were once saved without, so this
// can't be part of their types, and a field that's the same as in `earlier` is let through.
pub fn Job.unreadable_field(self, earlier: Job?) -> Text? {
  if earlier?.title != @title and not is_readable(@title) { return "title" }
  if earlier?.company != @company and not is_readable(@company) { return "company" }
  if earlier?.apply != @apply and not is_readable(@apply) { return "apply" }
  none
}

// Fails with 400, naming that field.
pub fn Job.check_readable(self, earlier: Job?) {
  field = @unreadable_field(earlier) else return
  fail error.with_field(error.bad_request("must have a letter or a digit"), field)
}

// The end of the deadline's day in Nigeria, which is an hour ahead of UTC all year.
pub fn Job.closes_at(self) -> Moment { @deadline.start_of_day() + 23h }
