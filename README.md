# Job Listings in Small Updates

An HTTP service that publishes job listings to phones with little data. Employers draft ads, and
moderators publish, correct or withdraw them. A phone says how many bytes it can afford, and gets
the most useful of the changes that it missed, scams first. The rest wait for its next visit.

## Running it

    stet build
    ADMIN_NAME=boss ADMIN_PASSWORD='a long password' tmp/main

It listens on `HOST` and `PORT` (127.0.0.1:8080), and keeps its data in the folder `DATA` (data/).
The admin is a moderator who can appoint others. In another shell, with curl and jq:

    U=127.0.0.1:8080
    ann=$(curl -s $U/join --json '{"name":"ann","password":"her own password"}' | jq -r .token)
    boss=$(curl -s $U/login --json '{"name":"boss","password":"a long password"}' | jq -r .token)
    id=$(curl -s $U/ads --oauth2-bearer $ann --json '{"title":"Driver","company":"Eko Foods",
      "place":"lagos","field":"transport","deadline":"2035-06-30","apply":"0803 000 0000"}' | jq -r .id)
    curl -s $U/moderation/ads/$id/publish --oauth2-bearer $boss --json '{"revision":1}'

    marker=$(curl -s "$U/updates?bytes=500&place=lagos" | tee /dev/stderr | jq -r .marker)
    # {"reset":true,"new":[{"id":1,"title":"Driver",…}],"marker":"…"}
    curl -s $U/moderation/ads/$id/withdraw --oauth2-bearer $boss --json '{"reason":"scam"}'
    curl -s "$U/updates?bytes=200&place=lagos&marker=$marker"
    # {"scams":[1],"marker":"…"}

## Phones

`GET /updates` needs no account, and the server stores nothing about a phone.

| Parameter | |
|-|-|
| `bytes` | The allowance for the reply's body. Under 200 gets 400, and over 65,536 is accepted as 65,536. Any ad fits in 2,000. |
| `marker` | The one from the last update that the phone applied. Leave it out the first time. |
| `place`, `field` | Interests, each of which may be repeated. An ad has to match one of each, and leaving one out matches any. src/job.stet lists the names, such as `akwa_ibom`, `fct` and `tech`. |

The reply has `marker`, and whichever of the others apply. Changes are chosen in this order.

| Member | The phone should |
|-|-|
| `reset: true` | First drop every ad that it holds. |
| `scams: [id]` | Drop these, and warn its owner. |
| `withdrawn: [id]` | Drop these. |
| `unwanted: [id]` | Drop these, which no longer match its interests. |
| `deadlines: [[id, date]]` | Change these ads' deadlines. |
| `corrected: [ad]` | Replace these ads. |
| `new: [ad]` | Add these ads. |
| `more: true` | Ask again when it can. Without this, it's caught up. |
| `needs: n` | Offer `n` bytes next time, since the next ad may not fit in less. |
| `marker` | Save this along with the changes, all or nothing. |

If a reply is lost, ask again with the same marker. Apply a reply only if the phone still has the
marker that it asked with.

## Employers and moderators

A job has a `title` and a `company` (80 bytes each), a `place`, a `field`, a `deadline` date, how to
`apply` (160 bytes) and optional `details` (500 bytes). Send the token from `/join` or `/login` as a
bearer token. A write that repeats an `idempotency-key` header is done once. Lists take `limit`,
and `from` for the `next` of the page before.

| Who | Route | |
|-|-|-|
| Anyone | `POST /join`, `POST /login` | Takes `name` and `password`. `POST /logout` ends the session. |
| Employer | `POST /ads` | Drafts a job. |
| | `GET /ads`, `GET /ads/:id` | Their ads, each with a `status` of draft, live, closed, expired or scam. |
| | `PATCH /ads/:id`, `DELETE /ads/:id` | Edits or deletes their draft. |
| Moderator | `GET /moderation/ads` | The drafts, or with `?stage=published` the rest. |
| | `GET /moderation/ads/:id`, `GET /moderation/listings/:number` | One ad, by its id or by the number that phones have as its id. |
| | `POST /moderation/ads/:id/publish` | Takes the `revision` that they read, and gets 409 if there's a later one. |
| | `PATCH /moderation/ads/:id` | Corrects a draft or a live ad. |
| | `POST /moderation/ads/:id/withdraw` | Takes a `reason` of `scam` or `closed`. |
| | `DELETE /moderation/ads/:id` | Rejects a draft. |
| Admin | `PUT /moderators/:name`, `DELETE /moderators/:name` | Appoints or dismisses a moderator. |

## How sure it is

**Proved,** taking the store library's word for its tables and indexes:
- The body that's made for an update never exceeds the allowance (src/update.stet). It's measured on
  every call, and trimmed until it fits. That an empty one always fits, and that the route passes
  on the phone's `bytes`, are only tested.
- An update that has a new ad or a correction, or says that the phone is caught up, also has every
  withdrawal that its marker says is owed. One that has anything but scams has every scam.
- If each update has just the changes that are owed before the point where it stops, the marker stays
  true of the phone through any moderation, change of interests or lost reply. A phone then holds no
  withdrawn ad when it gets a new one, and once caught up it holds exactly the live matching ads, as
  they now read (src/convergence.stet). That the real updates have just those changes is only
  tested, as are matching interests and writing a marker as text.
- The lookup that an employer's routes use for one ad finds it only if it's theirs.

**Checked on every write** (src/state.stet): only a moderator or a passed deadline changes what
phones are sent; each such change gets a new version, which the proof above relies on; a withdrawn ad
never comes back; and an employer changes only their own drafts.

**Tested:** all of the above against a plain model, with lost replies, changing interests and
restored backups; that phones make progress; expiry; who may call each route; an edit that races
with publishing; and crashes, power failures and full disks.

test/run.py tries the built server. With 100,000 live ads of the largest size it used 390 MB and
restarted in 4 s. A visit with no news took 1 ms, and a first visit that searched them all 0.2 s.
