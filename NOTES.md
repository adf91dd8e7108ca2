# Notes

## Open questions
- Should a start with only one of `ADMIN_NAME` and `ADMIN_PASSWORD` be refused? It is, since ignoring a
  new password would leave a leaked one working. An empty setting counts as unset.
- Ads that were live before they had revisions start at 1, which their drafts once had too. So a
  moderator who kept such a draft open across the upgrade could correct words that they haven't read,
  despite rule 16. Is it enough to have moderators reload after the upgrade?

## Rules that must always hold
1. An update never costs me more bytes than I said I could afford, headlines and opened ads included.
2. I'm never sent a new ad while I still hold one that has been withdrawn, and I hear of scams first.
3. Once I'm caught up, I hold exactly the live ads that match my interests, whole or as headlines,
   as they now read, even if replies were lost and I asked again.
4. Nothing reaches my phone unless a moderator approved those very words.
5. An ad that was withdrawn never comes back, and a scam stays marked as one.
6. No other employer can read or change my drafts.
7. What the service said it saved is still there after a crash.
8. If I was sent an ad, and have wanted its place and field ever since, I'm warned that it's a scam
   before I'm sent anything else, even if I've dropped it.
9. Only real scams are named as scams.
10. Changing my interests never costs me a warning that I'm already owed.
11. No ad is opened for me once it's withdrawn or past its deadline, or while I'm still owed a warning
    or a withdrawal.
12. The way to apply and the details that I hold always belong with the title and company that I hold.
13. Only I can mark my ad as filled, and doing so changes none of its words and no other ad.
14. Once my job is filled, it's never sent as new or opened, and no phone that has caught up since
    still holds it.
15. Once I've replaced the admin or their password, the old password and its tokens can't moderate or
    appoint anyone.
16. My correction is only ever applied to the revision that I read.
17. While an employer is banned, they have no draft and can change nothing, even by a request that was
    already under way.

## Other rules
- A deadline lasts to the end of that day in Nigeria. A job can't be published with, or corrected to,
  one that has passed.
- Between a deadline and the saving of that withdrawal, no phone gets new or opened ads, and every
  update says `more`. That's usually a moment, but lasts as long as the disk can't be written.
- Correcting an ad's place or field withdraws it, and sends it as new under another number.
- An ad that's no longer live still shows its last `revision`. Correcting it gets 409, with or without one.
- A withdrawn ad can still be marked as a scam. So can a filled one, which then no longer shows that
  it was filled.
- A scam can't be marked as filled, by rule 5. That gets 409, even if it was filled before it was flagged.
- A warning goes by the place and field that the ad had under that number. A phone that wanted both
  the old ones and the new may be told both numbers.
- New ads go earliest first, and a short one doesn't pass a long one.
- `brief` is spelled just `true` or `false`, and is sent once, so `1`, `TRUE` or an empty one gets 400.
- An `open` is written in digits alone. One that's too large to be any ad's number is passed over. A
  repeated one counts toward the 20, and is answered where it was first asked.
- A phone that changes its interests keeps the ads that still match. If it changes them again before
  it has caught up on older ads, it gets `reset`. A change only counts once the phone has all the
  warnings that it's owed.
- A marker that's damaged, or is from after the backup that the server was restored from, gets `reset`.
- An ad's text has no control characters or direction marks, apart from line breaks in its details.
- An invisible letter, such as the Hangul filler U+3164, doesn't count as the letter or digit that a
  title, company or `apply` needs. One that was saved without any may stay as it is while the rest of
  its ad is edited, published or withdrawn.
- Anyone may sign up as an employer, and may have 200 drafts waiting. Accounts can't be deleted.
- Appointing someone who's banned doesn't lift the ban. Lifting one brings no token back, and gets 204
  for any account, even a moderator's.
- Moderators' names are sorted by their bytes, so `Zed` comes before `amy`.
- Published ads are kept for good, so a marker never gets too old.
