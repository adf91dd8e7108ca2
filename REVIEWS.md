# Reviews

## 2027-01-08, at 5fbb975
**No bug found.** On the built server, I tried:
- 300,000 random steps against a model written for this review: corrections, moves, fillings and
  scams, with five phones that change interests, lose replies and open ads, and 285 kills.
- Odd queries, markers, dates and text, wrong callers, a dismissed moderator and reused keys.
- Filling that races with a move, a withdrawal and itself, and kills amid eight writers.
- The first release's data and markers, a restore, a second server on one folder, a linked folder,
  and data files that were cut short, damaged or replaced in use.
- 100,000 large ads with 200 searches at once, an ad that moved 5,000 times, and full memory.

Midnights and full disks were tried only by the project's own tests, which pass.

### For the owner to decide
README.md or NOTES.md names each of these, but they could hurt someone.
1. **A restore sends a known scam out again.** Back up, flag 8 as a scam, fill 9, and restore. A phone
   that had been warned gets `reset`, with 8 and 9 under `new`. The operator has to repeat those
   withdrawals, but the restored data doesn't say which they were. Numbers are reused too, so a
   report about the old number 10 leads a moderator to another ad. Should withdrawals be kept apart?
2. **Someone who applied may never be warned.** A phone gets ad 1 in Lagos, and changes to Kano. The ad
   is flagged, and the phone is never told, even back in Lagos. Nor is a phone that holds a scam and
   has a damaged marker, which gets just `reset`. Should a phone be able to ask about its old ads?
3. **Strangers can bury the moderators' queue, and fill memory.** With a limit of 128 MB, 370 accounts
   from one address saved 74,000 drafts in 30 s, and an honest draft then got 507. Moderating and
   updates still worked. But drafts are rejected one at a time, and no account can be shut out.
4. **A scam flag can't be undone, even a mistaken one.** A filled ad that's flagged also loses the
   record of its hire, and filling it again gets 409.
5. **One long ad holds up all later ones** for a phone that can't afford its `needs`. Headlines help,
   but one of those may take up to 600 bytes, and a phone may offer as few as 200.
6. **A full disk at midnight stops new and opened ads for everyone,** until an expiry can be saved.

### Small things that I don't count as bugs
- `details` with a Windows line break (`\r\n`) gets 400, "must be plain text of up to 500 bytes".
- `bytes=99999999999999999999` gets 400, though README.md says that over 65,536 is accepted.
- A misspelled parameter, such as `places=kano`, is ignored, so that phone pays for every place's ads.
- If the data file is cut short after a kill, the server starts without the lost changes. Only its log
  says so. After a clean stop, it refuses a file that has lost changes.
