# Search Experiment Traffic Calendar

An HTTP service that books buckets of search users for ranking experiments. An engineer names the
parts of the ranking that a test alters and the searches that it needs. The service picks whole
weeks, a treatment group and an equal comparison group from a traffic forecast. It keeps experiments
on the same part apart until their buckets have rested, and lets the others overlap evenly. A
reviewer can extend a test, and see first which later bookings would slip. Those keep their places in
line, and never slip past their deadlines. A test that's running can be stopped early, and a
forgotten part can be added to one until its rest is over.

## Running it

    stet build
    ADMIN_NAME=root ADMIN_PASSWORD='a long password' tmp/main

It listens on `HOST` (127.0.0.1) and `PORT` (8080), and stores its data in the folder `DATA` (data).
In another shell, with curl and GNU date:

    field() { sed -E "s/.*\"$1\":\"([^\"]*)\".*/\1/"; }
    monday() { date -u -d "next monday + $1 weeks" +%F; }
    api() { curl -s -w '\n' -H "Authorization: Bearer $token" "127.0.0.1:8080$@"; }
    token=$(curl -s 127.0.0.1:8080/login --json '{"name":"root","password":"a long password"}' | field token)

    # Register a part, and forecast eight weeks.
    api /parts --json '{"name":"spelling"}'
    for n in 0 1 2 3 4 5 6 7; do
      api /forecast -X PATCH --json '{"weeks":[{"week":"'$(monday $n)'","searches":800000}]}'
    done

    # With only eight buckets, the second test has to wait until the first has rested.
    api /settings -X PUT --json '{"buckets":8,"rest_weeks":2}'
    id=$(api /experiments --json '{"name":"New speller","parts":["spelling"],"searches":400000}' | field id)
    api /experiments --json '{"name":"Brand names","parts":["spelling"],"searches":400000,"max_buckets":2}'

    # See that it would slip by a week, and then extend the first.
    digest=$(api "/experiments/$id/extension?weeks=1" | field digest)
    api /experiments/$id/extension --json '{"weeks":1,"digest":"'$digest'"}'

### Taking a copy of the data

1. Stop the server with SIGTERM or Ctrl-C, and wait until it has exited with code 0.
2. Copy the whole of the `DATA` folder, as with `cp -a data data-copy`.
3. Start the server again.

To use the copy, start the server with `DATA` naming it. A copy that's taken any other way, such as
while the server runs or after it was killed, may open with bookings missing and give no error. New
tests would then be booked on their buckets.

## The API

Anyone can sign up, but is an `outsider`, who can see nothing, until an admin makes them an
`engineer`, a `reviewer` or an `admin`. Each role includes the ones before it. A week is named by
its Monday, in UTC. A session lasts 30 days from its login.

With an `Idempotency-Key` header, a write can be retried safely for a day. After that, a retry is a
new request, and may book or extend a second time. If its reply was over 1 MiB, as a very large
extension's is, the retry gets 409 `already_done`, which means that it was saved. A change of
password ends the session that sent it, so if its retry gets 401, log in with the new one.

| Route | Who | What |
|-|-|-|
| `POST /join`, `POST /login` | anyone | `{name, password}`. Returns an `id` and a bearer `token` |
| `POST /logout` | anyone signed in | Ends the session |
| `POST /password` | anyone signed in | `{old_password, new_password}`. Ends all their sessions, and returns a new `token` |
| `GET /members?limit=&from=` | admin | Lists each one's `id`, `name` and `role`, paged like experiments |
| `PUT /members/:id/role` | admin | `{role}` |
| `PUT /settings` | admin | `{buckets, rest_weeks}`, which start as 1000 and 2 |
| `POST /parts` | reviewer | `{name}`, in lower-case letters, digits and hyphens |
| `PATCH /forecast` | reviewer | `{weeks: [{week, searches}]}`, for all buckets together. The reply adds `short` |
| `GET /settings`, `/parts`, `/forecast` | engineer | Shows those |
| `POST /experiments` | engineer | Books a proposal |
| `POST /quotes` | engineer | Shows what a proposal would get, and books nothing |
| `GET /experiments?limit=&from=` | engineer | Lists them. `from` is the last page's `next` |
| `GET /experiments/:id` | engineer | Shows one, with its phase: booked, running, resting or finished |
| `GET /calendar/:monday` | engineer | Lists those that run or rest in a week |
| `DELETE /experiments/:id` | owner, reviewer | Cancels one that hasn't started |
| `POST /experiments/:id/stop` | owner, reviewer | Makes this week a running test's last. Its rest follows |
| `PUT /experiments/:id/deadline` | owner, reviewer | `{finish_by}`. Sets it, or clears it with null. Moves nothing |
| `POST /experiments/:id/parts` | owner, reviewer | `{name}`. Adds a registered part to one that hasn't finished. Moves nothing |
| `GET /experiments/:id/extension?weeks=&push=` | reviewer | Shows the `moves` that adding weeks would cause |
| `POST /experiments/:id/extension` | reviewer | `{weeks, push?, digest?}`. Adds the weeks and makes the moves |
| `GET /healthz` | anyone | Says that the service is up |

A proposal has a `name`, its `parts` and the `searches` that each group needs. It gets the earliest
finish that the service can find, with the fewest buckets. To trade audience against duration, add
`max_buckets` (for each group), `min_weeks` or `max_weeks`. To start later, add `not_before`. To protect a
launch, add `finish_by`, which can be any date. No booking, move or extension then puts `ends_on`
after it, though the rest may be.

Every experiment shows whether it was `stopped`, and its `shortfall`, which is how far its
`expected_searches` are below its `searches`, or else 0. A new forecast's `short` has the ids of the
booked or running tests that have a shortfall and aren't stopped.

An added part goes last in `parts`, and from then on counts like one that the proposal named. Adding
one that the test already has changes nothing. A test can have 20. A part is refused with
`part_conflict` if another test that alters it has, had or will have one of this test's buckets
while this one runs or rests. That reply's `conflicts` has the ids of all such tests, by start and
then in the order of booking. The part then isn't recorded, so later tests that alter it aren't kept
off this test's buckets.

An extension settles the other bookings in line, which is the order of their starts, and then of
booking. One moves only if it clashes with the longer test, or with the new place of one ahead of it.
It gets the earliest finish that those ahead leave, and pushes those behind it if it has to for that.
With `push` set to false, it takes the first room that's left instead. Keeping the line can make one
more week delay others by months, or find no room. In that case, try a preview with `push=false`.

Moves are listed in line. Each has a booking `from` and `to`, its delay in weeks, and `because_of`.
That's the longer test's id if `from` clashes with it, or else the id of the first in line whose new
place does. `delayed` counts the moves that end later, and `worst_delay_weeks` is the longest such
delay, or 0. `to` is null if no room is left, and the extension is then refused. If you send a
preview's `digest`, the extension is also refused unless it still does exactly what that showed.
An extension takes its options in its body alone. Any query parameter on it, or any but `weeks` and
`push` on a preview, gets 400 `unknown_name`.

Every experiment shows its `finish_by`, and `slipped_weeks`, the sum of its moves' `end_delay_weeks`,
which may be negative. `slipped_by` is the id of the test whose extension last moved its dates, even
if that's since been canceled, or else null. `bucket_changes` starts at 0, and counts the moves that
changed either group's buckets, even on the same dates. If it has risen, read the buckets again
before you launch.

A booking gets the answer that its quote gave, if the calendar hasn't changed and its quota isn't
full. Other writes go on while a booking or an extension is planned, and it's planned again if they
may have changed the answer. If that goes on for two minutes, it gets 503 and saves nothing. An
extension isn't held off by a deadline that its moves still meet, or by a booking that starts after
they and the longer test have all rested.

An error is `{error, message}`. The calendar's own are `unknown_part` (400), and `no_room`,
`no_forecast`, `not_started`, `already_started`, `already_stopped`, `already_ended`,
`already_finished`, `too_long`, `too_many_parts`, `part_conflict`, `past_deadline` and
`stale_preview` (409). A wrong `old_password` gets 403 `bad_password`.

## What's proved, checked and tested

The numbers are those of the rules in [NOTES.md](NOTES.md).

**Proved of what's saved,** by every route, including any that's added later
- Two experiments that run or rest in the same week share no bucket if they alter a common part, and
  otherwise touch each other's groups equally. (1, 3)
- A booking's two groups are the same size, and no bucket is in both or is listed twice. A booking
  has only one set of dates. (2)
- A booking keeps to its limits on size and length, on buckets that exist, in weeks that have a
  forecast. But an extension can raise its `max_weeks`, and a stop can take it below `min_weeks`. (4)
- When a booking is made or moved, it starts after the current week, and each group is forecast the
  searches that it needs. No edit lowers that need, but a later forecast or a stop can leave the
  test short. (4)
- A test that has started keeps its buckets, its start and its length of rest. Its dates change
  only if it's lengthened or stopped, and neither once it has ended. A stop makes the current week
  its last and marks it, and it's never lengthened after that. (1, 5)
- A test's searches rise only when it's lengthened, and by no more than its length did, apart from
  rounding up. (8)
- A change that lengthens a booking removes no other, starts none earlier, and changes only those
  that clash with the longer booking, or with the new place of one ahead of them in line. (6)
- No booking ends after its deadline. (10)
- A test's parts change only by gaining one at the end, before its rest is over. A change that does
  that changes nothing else about the test, and no other experiment. (11)
- A new test's `bucket_changes` is 0. It rises by one with each change to the test's buckets, and
  nothing else changes it. (12)

**Proved of booking, extending, stopping, deadlines, added parts and forecasting**
- A proposal is saved with the parts, searches, limits and deadline that it asked for and the current
  rest length, starts no sooner than its `not_before`, and changes no other experiment. (4, 10)
- If a valid proposal could be met with buckets that nobody else holds at the time, a booking is
  found, unless it has to be planned again. No such choice of buckets would end sooner, or in the
  same week with fewer.
- With pushing off, the same goes for a booking that has to move, from its old start onward.
- With pushing on, a booking that moves ends no later than it could, from its old start onward, on
  buckets that neither the longer test nor anyone ahead of it then holds. (9)
- With pushing off, only those that clash with the longer test move. Either way, a move adds its
  delay to `slipped_weeks`, and sets `slipped_by` only if its dates change.
- Extending a test adds exactly the weeks that were ordered, and saves exactly the moves that were
  worked out. It's refused only if the test is unknown, has ended, is stopped, would be too long or
  past its deadline, or lacks a forecast, if the planner finds no room for a move, or if the digest
  is stale. (6)
- A booking or a move is first planned where that holds up no other write, and is saved only if all
  of the above holds of the calendar as it then is.
- If the calendar and the week haven't changed, nothing has to be planned again, and a booking gets
  the place that was quoted, or is refused if there was none.
- A stop is refused for its dates only if the test isn't running. (5)
- A deadline is refused for its dates only if the test has ended, or is booked to end after it. It
  changes nothing else about the test. (10)
- A registered part can be added to a test until its rest is over, with two exceptions: it would be
  the 21st, or another test that alters it holds one of the same buckets in the same week, running
  or resting. It goes last. Adding one that the test already has changes nothing. (1)
- When a part is refused for a conflict, `conflicts` has exactly those other tests, by start and then
  by id.
- `short` has exactly the booked or running tests that aren't stopped and are forecast fewer searches
  than they need, sorted by id.
- The checks on each save for rules 1 to 6, 8, 10, 11 and 12 never refuse what a route has worked out.
  A role or a quota still can.

**Where the proofs stop**
- They show that a new calendar keeps the rules, and that each change goes on keeping them. Nothing
  rechecks the rows that are already stored.
- They take the store's word for its tables and its index, and the server's for the current week.
- They say nothing of a request that panics or runs out of time, which saves nothing. Of the
  planner, only picking the buckets is proved not to panic.
- They begin after a request is read, and end before the reply is written.
- For a stop, a deadline or an added part, they cover the decision, and that whatever is saved keeps
  the rules. That the route saves what was decided is only tested.
- They judge each move by itself, given where the others went, and not the extension as a whole. So
  one more week can delay others by many, or be refused, where other moves would have fitted.

**Checked on every save,** which is refused if one is broken
- The change is one that its maker's role allows, so only its owner or a reviewer stops a test,
  changes its deadline or adds a part to it. That isn't proved. (7)
- The quotas, that a part stays registered, and that the number of buckets stays fixed.
- Most of what's proved above is checked again: clashes, buckets that exist, searches, the past,
  stops, deadlines, added parts, an extension's moves and `bucket_changes`. The check for clashes is
  proved to miss none. (1, 3, 4, 5, 6, 8, 10, 11, 12)

**Only tested**
- That the planner finds room where buckets have to be shared, and prefers the earliest finish and
  then the fewest buckets there too. It's compared with a slow search that tries buckets alone and
  in twos. (9)
- That a slip displaces nobody if it can finish as soon without, and then takes the fewest buckets.
  The step that settles the line is proved to spare them where unshared buckets would do, but that
  proof doesn't reach what's saved.
- The routes: turning weeks into dates, what they show, quotes, canceling, who may read, and that an
  extension matches its preview. (13)
- That after other writes, a booking or an extension still does exactly what a new quote or preview
  would show. That's compared on drawn calendars, as is which edits leave an extension's plan good.
  (13)
- That a booking searches at most 12 more weeks while other writes wait. Planning again, the 503 when
  that goes on, and the refusal of unknown query parameters.
- That an extension raises `searches` by exactly its formula, and that a stop moves no other booking.
- Which error a refused part gets.
- Listing the members, and changing a password.
- The order in which moves are listed, their `because_of`, `delayed` and `worst_delay_weeks`, and that
  one which slips keeps its own extension.
- Drawn histories of bookings, extensions, stops, deadlines, added parts, cancellations, restarts
  and changes to the forecast and the rest length, as weeks pass. After each step, the served
  calendar is judged by rules 1 to 6, and 8 to 12, with none of the server's code.
- Races, crashes and retries, and full calendars of 2,000 experiments on the built server.
- That experiments with many parts don't multiply the planner's work.

On most full calendars, a booking took 150 ms at worst. Among 2,000 large tests that share buckets, a
very large one took up to 2 seconds, and other writes waited 150 ms at most. An extension that pushed
nearly all 2,000 bookings took 2 to 21 seconds, and other writes waited for about a second of that at
most.
