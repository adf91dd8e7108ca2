# Job Listings in Small Updates

This HTTP service sends job listings to people in Nigeria whose phones have little data and connect
only briefly. Employers draft ads, and moderators publish, correct or withdraw them. A phone says how
many bytes it can afford, and gets the most useful of the changes that it missed, with warnings of
scams first. The rest wait for its next visit.

## Try it

Build the server, and start it with a name and a password for its admin, who is the first moderator.

    stet build
    ADMIN_NAME=boss ADMIN_PASSWORD='a long password' tmp/main

Run the other examples on this page in order, in a second shell. They need curl and jq, and a server
that starts out empty. First, an employer signs up and drafts an ad, and the admin publishes it.

    U=127.0.0.1:8080
    ann=$(curl -s $U/join --json '{"name":"ann","password":"her own password"}' | jq -r .token)
    boss=$(curl -s $U/login --json '{"name":"boss","password":"a long password"}' | jq -r .token)
    id=$(curl -s $U/ads --oauth2-bearer $ann --json '{"title":"Driver","company":"Eko Foods",
      "place":"lagos","field":"transport","deadline":"2035-06-30","apply":"0803 000 0000"}' | jq -r .id)
    curl -s $U/moderation/ads/$id/publish --oauth2-bearer $boss --json '{"revision":1}' | jq .status
    # "live"

A phone asks for up to 500 bytes of news about Lagos. It gets the ad, and a *marker*, which is a short
text that says how far it has got.

    update=$(curl -s "$U/updates?bytes=500&place=lagos")
    echo "$update"
    # {"reset":true,"new":[{"id":1,"title":"Driver",…}],"marker":"…"}
    marker=$(echo "$update" | jq -r .marker)

The ad turns out to be a scam. The phone sends its marker at its next visit, and is warned.

    curl -s $U/moderation/ads/$id/withdraw --oauth2-bearer $boss --json '{"reason":"scam"}' | jq .status
    # "scam"
    curl -s "$U/updates?bytes=200&place=lagos&marker=$marker"
    # {"scams":[1],"marker":"…"}

## Phones

A phone only ever calls `GET /updates`. It needs no account, and the server stores nothing about it.
The `id` by which a phone knows an ad is what employers and moderators see as the ad's `number`.

| Parameter | What to send |
|-|-|
| `bytes` | Send the *allowance*, which is the most bytes that the reply's body may take. It has to be at least 200. |
| `marker` | Send the one from the last update that the phone applied. Leave it out the first time. |
| `place`, `field` | These are the phone's *interests*, and each may be repeated. An ad has to match one of each, and leaving one out matches any. src/job.stet lists the names, such as `akwa_ibom`, `fct` and `tech`. |
| `brief` | Send `true` to get ads as headlines. |
| `open` | Send the id of an ad to get what its headline leaves out. It may be repeated. |

The reply has `marker`, and whichever of the others apply. Changes are chosen in this order.

| Member | The phone should |
|-|-|
| `reset: true` | First drop every ad that it holds. |
| `scams: [id]` | Warn its owner, even of an ad that it has dropped, and drop any that it holds. Ignore a number that it never had. |
| `withdrawn: [id]` | Drop these. |
| `unwanted: [id]` | Drop these, which no longer match its interests. |
| `deadlines: [[id, date]]` | Change these ads' deadlines. |
| `corrected: [ad]` | Replace these ads. |
| `opened: [[id, apply, details]]` | Add these to the ads that it holds, after applying `corrected`. |
| `new: [ad]` | Add these ads. |
| `more: true` | Ask again when it can, but wait a while if there was no change and no `needs`. Without this, it's caught up. |
| `needs: n` | Offer `n` bytes next time, since the next ad may not fit in less. |
| `marker` | Save this along with the changes, all or nothing. |

If a reply is lost, ask again with the same marker. Apply a reply only if the phone still has the
marker that it asked with.

### Headlines

With `brief=true`, each ad under `new` and `corrected` is `[id, title, company, place, field, deadline]`.
A phone that holds a headline holds the ad, and gets the same warnings, withdrawals and deadlines.

A headline under `corrected` replaces all that the phone has of that ad, so drop its old `apply` and
`details`. It's sent even if only those changed. An entry of `deadlines` leaves them in place.

A phone may turn `brief` on or off at any visit, with no reset and nothing sent again. Its headlines
stay headlines until they're opened or corrected.

### Opening an ad

To get an ad's `apply` and `details`, add `open=ID` to a visit, with or without `brief`. They come as
they now read, with `""` for no details.

This publishes a second ad. A new phone takes its headline, and then opens it.

    id=$(curl -s $U/ads --oauth2-bearer $ann --json '{"title":"Cook","company":"Mama Put",
      "place":"lagos","field":"hospitality","deadline":"2035-06-30","apply":"0805 111 1111",
      "details":"Day shifts"}' | jq -r .id)
    curl -s $U/moderation/ads/$id/publish --oauth2-bearer $boss --json '{"revision":1}' | jq .number
    # 3
    update=$(curl -s "$U/updates?bytes=600&place=lagos&brief=true")
    echo "$update"
    # {"reset":true,"new":[[3,"Cook","Mama Put","lagos","hospitality","2035-06-30"]],"marker":"…"}
    marker=$(echo "$update" | jq -r .marker)
    curl -s "$U/updates?bytes=600&place=lagos&brief=true&open=3&marker=$marker"
    # {"opened":[[3,"0805 111 1111","Day shifts"]],"marker":"…"}

- Ads are opened in the order asked, each once. One that doesn't fit waits, as do the later ones and
  all new ads, with `more` and perhaps `needs`.
- The server remembers nothing of `open`. While there's `more`, name again the ones that are still
  wanted. Leave out those that have come, or they're sent again, ahead of the rest.
- Only an ad that the phone held when it asked, and still holds after this update, is opened. Any
  other number is passed over, so an update with `reset` opens nothing.
- An ad that comes whole under `corrected` isn't repeated under `opened`.
- Without `more`, every number has been answered or passed over.

A `brief` that isn't `true` or `false`, an `open` that isn't a positive whole number, or more than 20
of them, gets a 400 that names the `field`.

### Warnings

A phone should remember the ads that it has dropped, even in a reset, since its owner may have
applied. When an ad is flagged, the phone is told if it still holds it, or if it was ever sent it and
has wanted its place and field since. It's told the number that it was sent, once.

Changing its interests never costs a phone a warning that it's already owed. Those come before any
`reset` for the change, or in the same update. If they don't all fit, the change and its reset wait,
and the updates until then have only `scams`, `more` and a marker.

The server doesn't know what a phone has dropped, so it may name a scam that the phone never had.
That ad always matches its interests or those that it's changing from, was published before its last
visit, and was flagged after its first. A first visit has no `scams`.

A warning can be missed in a few cases, which are under [Limits](#limits).

## Employers and moderators

A job has a `title`, a `company`, a `place`, a `field`, a `deadline` date, how to `apply` and optional
`details`. A title, company or `apply` that's drafted or changed needs a letter or a digit, in any
script, or it gets a 400 that names the `field`. Each `\r\n` in `details` is saved as `\n`, and counts
as one byte. Any other `\r` gets 400. A patch keeps the fields that it leaves out. To clear the
details, send `""`, since `null` gets 400.

Send the token from `/join` or `/login` as a bearer token. A write that repeats an `idempotency-key`
header is done once. Lists take `limit`, and `from` for the `next` of the page before.

| Who | Route | What it does |
|-|-|-|
| Anyone | `POST /join`, `POST /login` | Takes `name` and `password`. Whoever joins is an employer. `POST /logout` ends the session. |
| Employer | `POST /ads` | Drafts a job. |
| | `GET /ads`, `GET /ads/:id` | Their ads, each with a `status` of draft, live, closed, expired, filled or scam. |
| | `PATCH /ads/:id`, `DELETE /ads/:id` | Edits or deletes their draft. |
| | `POST /ads/:id/filled` | Marks their job as filled, whether the ad is live, closed or expired. It takes no body, and may be repeated. A draft or a scam gets 409. |
| Moderator | `GET /moderation/ads` | The drafts, or with `?stage=published` the rest. |
| | `GET /moderation/ads/:id`, `GET /moderation/listings/:number` | One ad, by its id or by any number that phones have had as its id. It's shown as it is now. |
| | `POST /moderation/ads/:id/publish` | Takes the `revision` that they read, and gets 409 if there's a later one. |
| | `PATCH /moderation/ads/:id` | Corrects a draft or a live ad. It needs `?revision=` with the one that they read, and gets 400 without it, or 409 with any but the present one. |
| | `POST /moderation/ads/:id/withdraw` | Takes a `reason` of `scam` or `closed`. |
| | `DELETE /moderation/ads/:id` | Rejects a draft. |
| | `PUT /moderation/bans/:employer` | Bans the `employer` that an ad shows. Their drafts are deleted, their tokens get 401 and logging in gets 403. Their published ads stay as they are. A moderator or the admin can't be banned, which gets 403. |
| | `DELETE /moderation/bans/:employer` | Lets them log in again, and brings no draft back. Both answer 204 and may be repeated, or 404 for an unknown employer. |
| Admin | `PUT /moderators/:name`, `DELETE /moderators/:name` | Appoints or dismisses a moderator. |
| | `GET /moderators` | Gives `{"moderators": [name]}` in ascending order, without the admin. |

An ad's `revision` starts at 1. Each edit adds 1, as do publishing and each accepted correction, even one
that moves the ad or changes nothing. Ads that were published before they had revisions start at 1.
Withdrawing and filling need no revision, and phones never see one.

A phone that holds a filled ad gets its number under `withdrawn`. For moderators it works like a
closed one, so it can't be corrected, but can still be flagged as a scam.

## Operating it

The server listens on `HOST` and `PORT` (127.0.0.1:8080), and keeps its data in the folder `DATA`
(data/). `GET /healthz` needs no account, and answers `ok` while it's running.

### The admin

The admin is a moderator who can appoint others. After a start with both `ADMIN_NAME` and
`ADMIN_PASSWORD`, that name is the only admin, with only that password.

- A changed password ends that account's sessions.
- Any other admin becomes an ordinary employer, and their sessions end. They keep their password, so
  don't appoint that account as a moderator if it has leaked.
- A start with the same settings, or neither, logs nobody out. The first start with both on older
  data logs the admin out once.
- If the name belongs to someone who isn't an admin, the password can't be used, or only one of the two
  is set, the server says why, exits with 2, and changes no account. An empty one counts as unset.

Moderators stay, and a thief may have appointed some, so check `GET /moderators` after a leak.

### Upgrades and restores

Take a backup before you upgrade. A build from before live ads had revisions refuses the data once
this one has set the admin, or published or corrected an ad. After an upgrade from such a build, have
moderators reload any ad that they have open. Its live ads start at revision 1, which their drafts
once had too, so a moderator with an old page could correct words that they haven't read.

A restore brings back what the backup held, so an ad that was withdrawn later is live again, even a
scam. Repeat the later withdrawals before you let phones in, closing the ads that were filled. A backup
also has the admin of its day, so start with both of the admin's settings.

## Limits

| What | Its limit |
|-|-|
| `bytes` | Under 200 gets 400, and over 65,536 is accepted as 65,536. |
| One change | Any ad, whole or opened, fits in an allowance of 2,000, and any headline in 600. Any warning, withdrawal or deadline fits in 200. |
| `open` | It may be sent 20 times in a visit. |
| A job | Its `title` and `company` may have 80 bytes each, its `apply` 160 and its `details` 500. |
| Drafts | An employer may have 200 waiting. Another gets 409. |
| A list | Its `limit` is from 1 to 200, and is 50 if it's left out. |
| A request | Its body may have 65,536 bytes. |

With 100,000 live ads of the largest size, the server used 390 MB and restarted in 4 s. A visit with
no news took 1 ms, and a first visit that searched them all took 0.2 s. Fetching all their headlines
took 0.7 s, opening twenty under 1 ms, and filling 50,000 jobs 10 s. When 20,000 ads were overdue at
once, new ads paused for 1 s, and with 100,000 they paused for 4 s.

**If you program a phone:**
- One long ad holds up all later ones until the phone can afford its `needs`. Headlines help, but even
  one of those may not fit in 200 bytes.
- A misspelled parameter, such as `places=kano`, is ignored, so that phone pays for every place's ads.
- A marker that's damaged, or is from after the backup that the server was restored from, gets `reset`
  and no warnings, even if the phone holds a scam.
- A phone may never be warned of an ad that it dropped and whose place or field it then didn't want,
  even if it wants them again later.
- After a restore, numbers that were given out since the backup may go to other ads, so a new ad
  replaces any that's remembered by its number.

**If you operate the server:**
- Restored data doesn't say which ads were withdrawn after the backup, so keep a record of your own.
  A report about a number that has been reused leads a moderator to another ad.
- Strangers can bury the moderators' queue. They can also fill a small server's memory, with many
  accounts' drafts or one account's idempotency keys. Sign-ups and drafts are then refused, though
  moderating and updates still work.
- A banned person can sign up under another name.
- Accounts can't be deleted. Published ads are kept for good, so that a marker never gets too old.
- A clock that's ahead expires ads for good, even if it's soon put right.
- Between a deadline and the saving of that withdrawal, no phone gets new or opened ads, and every
  update says `more`. That's usually a moment, but lasts as long as the disk can't be written.
- `/healthz` says `ok` even while nothing can be saved, so watch the disk too.
- If the data file is cut short after a kill, the server starts without the lost changes, and only its
  log says so. After a clean stop, it refuses such a file.

**If you moderate, or write a client for employers:**
- A scam flag can't be undone, even a mistaken one. A filled ad that's flagged no longer shows that it
  was filled.
- A rejected draft just gets 404, so its employer isn't told that it was rejected.
- A `/join` that's repeated gets 409 `taken`, even with its `idempotency-key`. If its reply is lost,
  log in.
- `POST /ads/:id/filled` ignores a body, so even `{"filled":false}` marks the job as filled.
- A job's text can't have control characters or direction marks, apart from line breaks in its
  details. So a phone number that's pasted with invisible marks gets 400, though it looks right.

## How sure it is

SPEC.md makes three promises, and each is proved.

1. **An update's body never exceeds the allowance.** This is checked on every call: the body is
   measured, and trimmed until it fits. If it couldn't be made to fit, the phone would get a 500. That
   this never happens is only tested.
2. **No new ad is sent while a withdrawal is still owed to that phone.**
3. **Once it's caught up, a phone holds exactly the live matching ads,** even if replies were lost,
   so long as it applies updates as described above. That catching up comes to an end is only tested.

The main rules about warnings, and about who may change an ad, are proved too. Accounts, the form of
requests and replies, and surviving a crash are only tested. `stet prove` checks the proofs, and
`stet test --scripts` runs the tests.

The proofs take the libraries' word for tables, indexes, sign-in and JSON, and don't rule out a request
that fails with a 500. Apart from its size, they're about an update before it's written as JSON. They
cover data that only this code has changed, with no restore from a backup.

### What's proved

**Of each update that's sent:**
- It's within the phone's `bytes`, however many digits that has. It's the update for the marker,
  interests, `brief` and `open` that were read from the query (src/phones.stet).
- An update takes the changes that the phone is owed in turn, and skips none. Ads come as they now
  read, in the form asked for. Scams come first, and no correction, opened ad or new ad goes out
  without every owed withdrawal (src/update.stet).
- A phone that's caught up holds exactly the live matching ads, whole or as headlines, as they now
  read. It holds no withdrawn or out-of-date ad once it gets an opened or new one. Both are true
  through any moderation, change of interests or lost reply, if it applies updates as above
  (src/visits.stet).
- An update leaves all of a phone's words for an ad as they were, or makes them all the present ones.
  So the `apply` and `details` that it holds always belong with its title and company.
- An ad is opened only if it's live, and the phone named it, held it and still holds it. The phone has
  every such ad whole before it gets a new one or is told that it's caught up. One that comes whole
  under `corrected` isn't also opened.
- Once a job is filled, its number is never sent as new or opened, and no phone that has caught up
  since still holds it. See below for an ad that has moved.
- Only a scam is listed under `scams`, and a scam is never listed as merely withdrawn or unwanted.
- An ad matches just when it has a wanted place and a wanted field.
- A phone that keeps its marker and its interests isn't reset, unless an earlier change of interests
  was still waiting for warnings.
- While a live ad is past its closing time, no phone gets an opened or new ad, or is told that it's
  caught up.
- At other times, an update with `more` has a change or `needs`. Offering `needs` then gets a change,
  if the ads, the interests and `brief` are the same, and `open` names just the ads that haven't come,
  in the same order (src/progress.stet). This rests on the size check in the first promise.

**Of warnings,** for each number that's flagged (src/warnings.stet):
- A phone that holds it, or was sent it and wanted it until it was flagged, gets no other kind of
  change, no `reset` and no word that it's caught up before it's warned, whatever it now asks for.
- Once it has applied that warning, it's never sent it again. A first visit has no warnings.
- An ad that it doesn't hold is only named if it matches the interests in its marker, and was
  published before the visit that gave it that marker.

**Of every route and job** (src/state.stet, src/main.stet):
- Only a moderator, a passed deadline or a filled job changes what phones are sent, and phones can be
  told of each such change, as the proofs above suppose.
- Only its own employer marks an ad as filled. It's the one that they named, and doing so changes none
  of its words and no other ad. It then stays filled, unless it's flagged as a scam.
- Editing, publishing or correcting an ad gives it a later revision. A moderator corrects a draft or a
  live ad, or publishes, only at the revision that they named. Once it's published, its words change
  only by a moderator's own patch. That a person really read that revision is beyond the server.
- A ban deletes all of that employer's drafts before it shuts them out, and that deletes no other ad
  (src/moderation.stet). Keeping them out is only tested.
- A withdrawn ad never comes back, even under a new number, and a scam stays marked as one.
- Every title, company or `apply` that's drafted or changed passes the check for a letter or a digit.
  The check itself, including that it looks at all three, is only tested.
- Apart from marking a job as filled, an employer changes only their own drafts. `GET /ads` and
  `GET /ads/:id` give them only their own ads, whatever cursor they send (src/employers.stet).

**An ad that has moved.** Correcting an ad's place or field gives it a new number. The proofs about
filled, withdrawn and scam ads cover one number at a time. It's only tested that filling or
withdrawing the ad acts on its newest number, that a scam flag reaches all of its numbers, and that
a moderator finds it by any of them.

Each write is also checked against the rules in src/state.stet as it runs. Of those, only the limit of
200 drafts isn't proved.

### What's only tested

- **Sizes.** An update with no change, or with one that it should have room for, always fits. Each kind
  of change fits the allowance under Limits. An update fills its allowance and repeats no change.
- **Updates.** The query is read correctly, the JSON has the right form, and each list is in order. No
  later visit names a scam that was flagged before the phone's first. A phone catches up correctly
  after a damaged marker or a restore.
- **Deadlines.** An ad's closing time is midnight in Nigeria, and it's then withdrawn.
- **Accounts.** Only the admin appoints, lists and dismisses moderators, and the proofs trust whoever
  has that role. A start leaves just the admin and password that it names, and ends the old ones'
  sessions. Only employers can be banned, and they then can't log in or change anything, even by a
  request that was under way.
- **Writes.** Valid ones are accepted and saved, with the right replies. A correction or a withdrawal
  changes the ad that was named, and a withdrawal has the reason that was given. A patch keeps the
  fields that it leaves out, and `\r\n` in `details` is saved as `\n`.
- **What people are shown.** An ad shows its true `status`, and an employer's pages have each of their
  ads once. No reply or cursor that a phone or another employer gets depends on a draft.
- **Races and failures.** The tests race an edit with publishing, one correction with another, and
  filling a job with moderators and its deadline. They also try crashes, power failures and full disks.

src/scenes/ runs the server on a simulated network, disk and clock, with a file for each subject.
src/model.tests plays updates against a plain model, with lost replies, changing interests, midnights
and restored backups. test/run.py tries the built server with the largest ads and updates.
