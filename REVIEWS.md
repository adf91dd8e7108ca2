# Reviews

## 2027-01-08, at 5fbb975
**No bug found.** On the built server, I tried:
- 300,000 random steps against a model written for this review: corrections, moves, fillings and
  scams, with five phones that change interests, lose replies and open ads, and 285 kills.
- Odd queries, markers, dates and text, wrong callers, a dismissed moderator and reused keys.
- Filling that races with a move, a withdrawal and itself, and kills amid eight writers.
- The first release's data and markers, a restore, a second server on one folder, a linked folder,
  and data files that were cut short, damaged or replaced in use.
- 100,000 large ads with 200 searches at once, an ad that moved 5,000 times, and full memory.

Midnights and full disks were tried only by the project's own tests, which pass.

### For the owner to decide
README.md or NOTES.md names each of these, but they could hurt someone.
1. **A restore sends a known scam out again.** Back up, flag 8 as a scam, fill 9, and restore. A phone
   that had been warned gets `reset`, with 8 and 9 under `new`. The operator has to repeat those
   withdrawals, but the restored data doesn't say which they were. Numbers are reused too, so a
   report about the old number 10 leads a moderator to another ad. Should withdrawals be kept apart?
2. **Someone who applied may never be warned.** A phone gets ad 1 in Lagos, and changes to Kano. The ad
   is flagged, and the phone is never told, even back in Lagos. Nor is a phone that holds a scam and
   has a damaged marker, which gets just `reset`. Should a phone be able to ask about its old ads?
3. **Strangers can bury the moderators' queue, and fill memory.** With a limit of 128 MB, 370 accounts
   from one address saved 74,000 drafts in 30 s, and an honest draft then got 507. Moderating and
   updates still worked. But drafts are rejected one at a time, and no account can be shut out.
4. **A scam flag can't be undone, even a mistaken one.** A filled ad that's flagged also loses the
   record of its hire, and filling it again gets 409.
5. **One long ad holds up all later ones** for a phone that can't afford its `needs`. Headlines help,
   but one of those may take up to 600 bytes, and a phone may offer as few as 200.
6. **A full disk at midnight stops new and opened ads for everyone,** until an expiry can be saved.

### Small things that I don't count as bugs
- `details` with a Windows line break (`\r\n`) gets 400, "must be plain text of up to 500 bytes".
- `bytes=99999999999999999999` gets 400, though README.md says that over 65,536 is accepted.
- A misspelled parameter, such as `places=kano`, is ignored, so that phone pays for every place's ads.
- If the data file is cut short after a kill, the server starts without the lost changes. Only its log
  says so. After a clean stop, it refuses a file that has lost changes.

## 2027-01-08, at 0d969c6
**No bug found.** I looked where the review above didn't. On the built server, I tried:
- Midnight in Nigeria, by shifting the date that the server sees. 8,000 ads ended at once, amid
  extensions, moves, fillings, scams and a kill. I also set its clock forward and back.
- Writes and syncs that failed, hung or failed now and then, with eight writers, three phones and a
  kill. No confirmed change was lost, and no phone was reset or told of a change that wasn't kept.
- Accounts: names that look alike, an admin who dismisses themselves, changed admin settings, wrong
  passwords, and sessions that end.
- Every Unicode character in `details`, odd patches, and headers for ranges, caches and compression.
- Idempotency keys that race or flood, 400 drafts racing for the limit, and paging a queue as it empties.

The disk's faults were injected errors and a limit on file size. I didn't fill a real disk.

### For the owner to decide
The six above are still open. No page rules these out, but they could hurt someone.

7. **A leaked admin password works for good.** Restart with a new `ADMIN_PASSWORD`: the new one gets
   401, the old one still logs in, and the log doesn't say that the setting was ignored. A new
   `ADMIN_NAME` adds a second admin, but their `DELETE /moderators/boss` gets 403 `outranked`. So
   whoever has the old password can always publish scams, or flag every ad, which can't be undone.
   No route changes anyone's password either. Should the operator be able to replace the admin?
8. **One moderator can undo another's correction without knowing.** Two read a live ad. One corrects
   its `apply`. The other saves the whole job as they read it, with a new title, and gets 200 and the
   old `apply` back. Only a draft has a revision to guard against that. Should a live ad have one?
9. **One start with a wrong clock ends ads for good.** I ran the server for 2 s with its date a year
   ahead. With the date put right, an ad with seven weeks to go was still `expired`, and correcting it
   got 409. Each employer would have to draft theirs again. Should an expiry be reversible?
10. **A flagged scam can be drafted again, word for word,** by the same account, and waits in the queue
    like any other. Only its `employer`, an id of 33 characters, links it to the flagged one. Should
    moderators be shown that an employer has had a scam?

Number 3 takes only one account. With a limit of 128 MB, 30,000 empty patches of one large draft, each
with a new `idempotency-key`, filled memory in 18 s. Sign-ups then got 503 until I restarted the server.
Other employers' drafts, moderating and updates still worked.

### Small things that I don't count as bugs
- A `/join` that's repeated with its `idempotency-key` gets 409 `taken`, so after a lost reply the
  caller has to know to log in.
- A rejected draft just gets 404, so its employer is never told that it was rejected.
- A phone number pasted with invisible direction marks gets "must be one line of 1 to 160 bytes",
  though it looks like one. Invisible tag characters (U+E0020 on) are accepted.
- `"details": null` in a patch gets 400. It takes `""` to clear them.
- `POST /ads/:id/filled` ignores a body, so `{"filled":false}` marks the job as filled.
- `/healthz` says `ok` while nothing can be saved, even a scam flag.

## Settled since
A ticket mended 7 and 8, and the refusals of `\r\n` and of a very large `bytes`. It added bans, which
answer 10 and part of 3. The owner wants no change to the program for the rest.
