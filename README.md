# Search Experiment Traffic Calendar

An HTTP service that books buckets of search users for ranking experiments. An engineer names the
parts of the ranking that a test alters and the searches that it needs. The service picks whole
weeks, a treatment group and an equal comparison group from a traffic forecast. It keeps experiments
on the same part apart until their buckets have rested, and lets the others overlap evenly. A
reviewer can extend a test, and see first which later bookings would slip.

## Running it

    stet build
    ADMIN_NAME=root ADMIN_PASSWORD='a long password' tmp/main

It listens on `HOST` (127.0.0.1) and `PORT` (8080), and stores its data in the folder `DATA` (data).
In another shell, with curl and GNU date:

    field() { sed -E "s/.*\"$1\":\"([^\"]*)\".*/\1/"; }
    monday() { date -u -d "next monday + $1 weeks" +%F; }
    api() { curl -s -w '\n' -H "Authorization: Bearer $token" "127.0.0.1:8080$@"; }
    token=$(curl -s 127.0.0.1:8080/login --json '{"name":"root","password":"a long password"}' | field token)

    # Register a part, and forecast eight weeks.
    api /parts --json '{"name":"spelling"}'
    for n in 0 1 2 3 4 5 6 7; do
      api /forecast -X PATCH --json '{"weeks":[{"week":"'$(monday $n)'","searches":800000}]}'
    done

    # With only eight buckets, the second test has to wait until the first has rested.
    api /settings -X PUT --json '{"buckets":8,"rest_weeks":2}'
    id=$(api /experiments --json '{"name":"New speller","parts":["spelling"],"searches":400000}' | field id)
    api /experiments --json '{"name":"Brand names","parts":["spelling"],"searches":400000,"max_buckets":2}'

    # See that it would slip by a week, and then extend the first.
    digest=$(api "/experiments/$id/extension?weeks=1" | field digest)
    api /experiments/$id/extension --json '{"weeks":1,"digest":"'$digest'"}'

## The API

Anyone can sign up, but is an `outsider`, who can see nothing, until an admin makes them an
`engineer`, a `reviewer` or an `admin`. Each role includes the ones before it. A week is named by its
Monday, in UTC. A write can be retried safely with an `Idempotency-Key` header.

| Route | Who | What |
|-|-|-|
| `POST /join`, `POST /login` | anyone | `{name, password}`. Returns an `id` and a bearer `token` |
| `POST /logout` | anyone signed in | Ends the session |
| `PUT /members/:id/role` | admin | `{role}` |
| `PUT /settings` | admin | `{buckets, rest_weeks}`, which start as 1000 and 2 |
| `POST /parts` | reviewer | `{name}`, in lower-case letters, digits and hyphens |
| `PATCH /forecast` | reviewer | `{weeks: [{week, searches}]}`, for all buckets together |
| `GET /settings`, `/parts`, `/forecast` | engineer | Shows those |
| `POST /experiments` | engineer | Books a proposal |
| `POST /quotes` | engineer | Shows what a proposal would get, and books nothing |
| `GET /experiments?limit=&from=` | engineer | Lists them. `from` is the last page's `next` |
| `GET /experiments/:id` | engineer | Shows one, with its phase: booked, running, resting or finished |
| `GET /calendar/:monday` | engineer | Lists those that run or rest in a week |
| `DELETE /experiments/:id` | owner, reviewer | Cancels one that hasn't started |
| `GET /experiments/:id/extension?weeks=` | reviewer | Shows the `moves` that adding weeks would cause |
| `POST /experiments/:id/extension` | reviewer | `{weeks, digest?}`. Adds the weeks and makes the moves |
| `GET /healthz` | anyone | Says that the service is up |

A proposal has a `name`, its `parts` and the `searches` that each group needs. It gets the earliest
finish that the service can find, with the fewest buckets. To trade audience against duration, add
`max_buckets` (for each group), `min_weeks` or `max_weeks`. To start later, add `not_before`.

Each move has a booking `from` and `to`, and its delay in weeks. `to` is null if no room is left, and
the extension is then refused. If you send a preview's `digest`, the extension is also refused unless
it still does exactly what that preview showed.

An error is `{error, message}`. The calendar's own are `unknown_part` (400), and `no_room`,
`no_forecast`, `already_started`, `already_ended`, `too_long` and `stale_preview` (409).

## What's proved, checked and tested

The numbers are those of the rules in [NOTES.md](NOTES.md).

**Proved**
- A booking's two groups are the same size, and no bucket is in both or is listed twice. A booking
  has only one set of dates. (2)
- The test of two bookings that run or rest in the same week passes exactly when they share no
  bucket, if they alter a common part, or else when they touch each other's groups equally. (1, 3)
- Any booking that the planner returns has enough searches by the forecast that it's given, keeps to
  the limits on size and length, and starts no sooner than it's told. (4)
- In working out an extension, a booking that isn't in the way stays as it is. One that gets a new
  place starts no earlier and still has what it needs. Only a booking that was due to start after
  the extended test's rest can be in the way. (6)

**Checked on every save,** which is refused if one is broken
- Each new or changed booking passes that test against every other that it could overlap. The
  planner's choice of buckets isn't proved to, and finding those others is only tested. (1, 3)
- Nothing is booked into the past, and a test that has started can only be lengthened. (4, 5)
- The change is one that its maker's role allows. (7)

**Only tested**
- That the planner finds room, and prefers the earliest finish and then the fewest buckets. It's
  compared with a slow search that chooses buckets in the same way.
- The routes: dates, what they give the planner, what they save and show, who may read, and that an
  extension matches its preview and loses no booking.
- Races, crashes and retries, and a full calendar of 2,000 experiments on the built server.

On a full calendar, a booking took 10 to 150 ms at worst. An extension that moved hundreds of
bookings took 1 to 9 seconds, during which other writes wait.
