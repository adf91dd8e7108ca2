# Notes

## Rules that must always hold
For a job seeker:

1. An update never costs me more bytes than I said I could afford, headlines and opened ads included.
2. I'm sent no new or opened ad while I'm still owed a withdrawal.
3. Once I'm caught up, I hold exactly the live ads that match my interests, whole or as headlines,
   as they now read, even if replies were lost and I asked again.
4. Nothing reaches my phone unless a moderator approved those very words.
5. An ad that was withdrawn or filled never comes back, as new or opened. Nor is one opened for me
   once its deadline has passed.
6. I'm warned of a scam before I'm sent anything else. I'm owed that warning if I hold the ad, or was
   sent it and have wanted its place and field ever since. Once I'm owed it, changing my interests
   never costs me it.
7. Only real scams are named as scams, and a scam stays marked as one.
8. The way to apply and the details that I hold always belong with the title and company that I hold.

For an employer:

9. No other employer can read or change my drafts.
10. Only I can mark my ad as filled, and doing so changes none of its words and no other ad.

For a moderator:

11. My correction is only ever applied to the revision that I read.
12. While an employer is banned, they have no draft and can change nothing, even by a request that was
    already under way.

For the operator:

13. What the service said it saved is still there after a crash.
14. Once I've replaced the admin or their password, the old password and its tokens can't moderate or
    appoint anyone.

## Other rules
Ads:
- A deadline lasts to the end of that day in Nigeria. A live ad can't be corrected to one that has
  passed. A draft can, but can't be published with it.
- Correcting an ad's place or field withdraws it, and sends it as new under another number.
- An ad that's no longer live shows its last `revision`. Correcting it gets 409, with or without one.
  It can still be flagged as a scam, even if it expired.
- An invisible letter, such as the Hangul filler U+3164, doesn't count as the letter or digit that a
  title, company or `apply` needs. One that was saved without any needs none until it's changed, so
  its ad can be edited, published or withdrawn.

Updates:
- New ads go earliest first.
- A warning goes by the place and field that the ad had under that number. A phone that wanted both
  the old ones and the new may be told both numbers.
- A phone that changes its interests keeps the ads that still match. If it changes them again before
  it has caught up on older ads, it gets `reset`.
- `brief` is sent at most once, and in lower case.
- `bytes` may have a leading `+`, sent as `%2B`, but an `open` is written in digits alone.
- A repeated `open` counts toward the 20, and is answered where it was first asked.

Accounts:
- Appointing someone who's banned doesn't lift the ban. Lifting one brings no token back, and gets 204
  for any account, even a moderator's.
- Moderators' names are sorted by their bytes, so `Zed` comes before `amy`.
