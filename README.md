# Search Experiment Traffic Calendar

This HTTP service books groups of search users for ranking experiments, so that one experiment
doesn't spoil another's results. An engineer says which parts of the ranking an experiment alters,
and how many searches it needs to observe. The service then picks its weeks and its users from a
forecast of the traffic. A reviewer can extend an experiment, and can see first whom that would
delay.

This page calls an experiment a test for short, and uses these words too:

- A **bucket** is a fixed, random group of users, which is known by its number.
- A test gets two equal groups of buckets for the same whole weeks. The **treatment** group sees the
  change, and the **comparison** group doesn't.
- A **part** is a named piece of the ranking, such as `spelling`. Tests that alter the same part
  never hold a bucket at the same time. Other tests may, if each touches the other's two groups
  equally.
- A test's **rest** is the weeks just after it ends, while its effect on users wears off. It holds
  both of its groups until the rest is over.
- A booking **slips** when it's moved to make way for an extension.

## Running it

    stet build
    ADMIN_NAME=root ADMIN_PASSWORD='a long password' tmp/main

The server listens on `HOST` (127.0.0.1) and `PORT` (8080), and stores its data in the folder `DATA`
(data).

### Taking a copy of the data

1. Stop the server with SIGTERM or Ctrl-C, and wait until it has exited with code 0.
2. Copy the whole of the `DATA` folder, as with `cp -a data data-copy`.
3. Start the server again.

To use the copy, start the server with `DATA` naming it. A copy that's taken any other way, such as
while the server runs or after it was killed, may open with bookings missing and give no error. New
tests would then be booked on their buckets.

## An example: booking and extending a test

Start a new server as above, and run these commands in another shell. They need curl and GNU date.
The replies are shortened, and your dates will differ, since these are from Friday 2027-01-08.

First, log in as the admin.

```sh
field() { sed -E "s/.*\"$1\":\"([^\"]*)\".*/\1/"; }
monday() { date -u -d "next monday + $1 weeks" +%F; }
api() { curl -s -w '\n' -H "Authorization: Bearer $token" "127.0.0.1:8080$@"; }
token=$(curl -s 127.0.0.1:8080/login --json '{"name":"root","password":"a long password"}' | field token)
```

Set up 8 buckets that rest for 2 weeks, register a part, and forecast 800,000 searches in each of
the next eight weeks. That's 100,000 a week for each bucket. Each reply shows what has been saved.

```sh
api /settings -X PUT --json '{"buckets":8,"rest_weeks":2}'
api /parts --json '{"name":"spelling"}'
for n in 0 1 2 3 4 5 6 7; do
  api /forecast -X PATCH --json '{"weeks":[{"week":"'$(monday $n)'","searches":800000}]}'
done
```

Book a test that needs 400,000 searches in each group, and show it.

```sh
id=$(api /experiments --json '{"name":"New speller","parts":["spelling"],"searches":400000}' | field id)
api /experiments/$id
```
```json
{"name":"New speller", "phase":"booked",
 "booking":{"starts_on":"2027-01-11", "ends_on":"2027-01-17", "rests_through":"2027-01-31",
            "weeks":1, "expected_searches":400000, "treatment":[0,2,4,6], "comparison":[1,3,5,7]}}
```

It runs for one week from next Monday. Its owner shows the new speller to buckets 0, 2, 4 and 6, and
compares them with 1, 3, 5 and 7. All eight then rest for two weeks.

Now book another test of the same part, and allow it only two buckets in each group.

```sh
api /experiments --json '{"name":"Brand names","parts":["spelling"],"searches":400000,"max_buckets":2}'
```
```json
{"name":"Brand names", "phase":"booked",
 "booking":{"starts_on":"2027-02-01", "ends_on":"2027-02-14", "rests_through":"2027-02-28",
            "weeks":2, "expected_searches":400000, "treatment":[0,2], "comparison":[1,3]}}
```

It has to wait until the first test has rested. With half as many buckets, it runs for twice as
long.

Ask what one more week for the first test would do. A preview changes nothing.

```sh
preview=$(api "/experiments/$id/extension?weeks=1")
echo "$preview"
```
```json
{"is_possible":true,
 "booking":{"ends_on":"2027-01-24", "rests_through":"2027-02-07", "weeks":2},
 "moves":[{"name":"Brand names", "start_delay_weeks":1, "end_delay_weeks":1,
           "from":{"starts_on":"2027-02-01"}, "to":{"starts_on":"2027-02-08"}}],
 "delayed":1, "worst_delay_weeks":1}
```

`booking` is what the first test would become. Its rest would then reach the second test, so `moves`
shows that one slipping by a week. To go ahead, send back the preview's `digest`, which makes sure
that the extension still does just what you saw.

```sh
api /experiments/$id/extension --json '{"weeks":1,"digest":"'$(echo "$preview" | field digest)'"}'
```

The reply is the same as the preview, and both tests now have their new dates.

## The API

### Accounts and roles

Anyone can sign up, but is an `outsider`, who can see nothing, until an admin makes them an
`engineer`, a `reviewer` or an `admin`. Each role includes the ones before it. A session lasts 30
days from its login.

### Routes

A week is named by its Monday, in UTC. A test's owner is the engineer who booked it.

| Route | Who | What it does |
|-|-|-|
| `POST /join`, `POST /login` | anyone | Takes `{name, password}`, and returns an `id` and a bearer `token` |
| `POST /logout` | anyone signed in | Ends the session |
| `POST /password` | anyone signed in | Takes `{old_password, new_password}`, ends all of their sessions, and returns a new `token` |
| `GET /members?limit=&from=` | admin | Lists each member's `id`, `name` and `role`, in pages like the tests |
| `PUT /members/:id/role` | admin | Sets `{role}` |
| `PUT /settings` | admin | Sets `{buckets, rest_weeks}`, which start as 1000 and 2 |
| `POST /parts` | reviewer | Registers `{name}`, in lower-case letters, digits and hyphens |
| `PATCH /forecast` | reviewer | Sets `{weeks: [{week, searches}]}`, for all buckets together |
| `GET /settings`, `/parts`, `/forecast` | engineer | Shows those |
| `POST /experiments` | engineer | Books a proposal |
| `POST /quotes` | engineer | Shows what a proposal would get, and books nothing |
| `GET /experiments?limit=&from=` | engineer | Lists the tests. `from` is the last page's `next` |
| `GET /experiments/:id` | engineer | Shows a test |
| `GET /calendar/:monday` | engineer | Lists the tests that run or rest in a week |
| `DELETE /experiments/:id` | owner, reviewer | Cancels a test that hasn't started |
| `POST /experiments/:id/stop` | owner, reviewer | Makes this week a running test's last. Its rest follows |
| `PUT /experiments/:id/deadline` | owner, reviewer | Sets `{finish_by}`, or clears it with null |
| `POST /experiments/:id/parts` | owner, reviewer | Adds the part `{name}` to a test |
| `GET /experiments/:id/extension?weeks=&push=` | reviewer | Previews the moves that adding weeks would cause |
| `POST /experiments/:id/extension` | reviewer | Takes `{weeks, push?, digest?}`, adds the weeks and makes the moves |
| `GET /healthz` | anyone | Says that the service is up |

### Booking

A proposal has a `name`, its `parts` and the `searches` that each group needs. It gets the earliest
finish that the service can find, with the fewest buckets. To trade audience against duration, add
`max_buckets` (for each group), `min_weeks` or `max_weeks`. To start later than next Monday, add
`not_before`. A booking gets the answer that its quote gave, unless the calendar has changed or
already has as many unfinished tests as it may.

### Deadlines

To protect a launch, add `finish_by` to the proposal. It can be any date. No booking, move or
extension then puts `ends_on` after it, though the rest may go on later. You can change the deadline
until the test has ended. That moves nothing, so a date before its `ends_on` is refused.

### Adding a part

A registered part that you forgot can be added to a test until its rest is over. It goes last in
`parts`, moves nothing, and from then on counts like one that the proposal named. Adding one that
the test already has changes nothing.

A part is refused with `part_conflict` if another test that alters it has, had or will have one of
this test's buckets while this one runs or rests. That reply's `conflicts` has the ids of all such
tests, by start and then in the order of booking. The part then isn't recorded, so later tests that
alter it aren't kept off this test's buckets.

### Extending

An extension settles the other bookings in **line**, which is the order of their starts, and then of
booking. One moves only if it clashes with the longer test, or with the new place of one ahead of
it. It gets the earliest finish that those ahead leave, and pushes those behind it if it has to for
that. With `push` set to false, it takes the first room that's left instead, and may lose its place
in line. Keeping the line can make one more week delay others by months, or find no room. In that
case, try a preview with `push=false`.

The reply lists the `moves` in line. Each has a booking `from` and `to`, its delay in weeks, and
`because_of`. That's the longer test's id if `from` clashes with it, or else the id of the first in
line whose new place does. `to` is null if no room is left, and the extension is then refused.
`delayed` counts the moves that end later, and `worst_delay_weeks` is the longest such delay, or 0.

If you send a preview's `digest`, the extension is refused unless it still does exactly what that
showed. An extension takes its options in its body alone. Any query parameter on it, or any but
`weeks` and `push` on a preview, gets 400 `unknown_name`.

### What a test shows

Besides its `booking` and its `finish_by`, every test shows these fields.

- `phase` is `booked`, `running`, `resting` or `finished`, and `stopped` says whether it was
  stopped.
- `shortfall` is how far its `expected_searches` are below its `searches`, or else 0. The reply to a
  new forecast has `short`, which lists the ids of the booked or running tests that have a shortfall
  and aren't stopped.
- `slipped_weeks` is the sum of its moves' `end_delay_weeks`, which may be negative.
- `slipped_by` is the id of the test whose extension last moved its dates, even if that has since
  been canceled. It's null if there's none.
- `bucket_changes` starts at 0, and counts the moves that changed either group's buckets, even on
  the same dates. If it has risen, read the buckets again before you launch.

### Errors and retries

An error is `{error, message}`. The calendar's own are `unknown_part` (400), and `no_room`,
`no_forecast`, `not_started`, `already_started`, `already_stopped`, `already_ended`,
`already_finished`, `too_long`, `too_many_parts`, `part_conflict`, `past_deadline` and
`stale_preview` (409). A wrong `old_password` gets 403 `bad_password`.

Other writes go on while a booking or an extension is planned, and it's planned again if they may
have changed the answer. If that goes on for two minutes, it gets 503 and saves nothing.

With an `Idempotency-Key` header, a write can be retried safely for a day. After that, a retry is a
new request, and may book or extend a second time. If its reply was over 1 MiB, as a very large
extension's is, the retry gets 409 `already_done`, which means that it was saved. A change of
password ends the session that sent it, so if its retry gets 401, log in with the new one.

## Limits

A calendar can have 1,000 buckets, 10,000 parts and 2,000 unfinished tests. A test can alter 20
parts, run for 156 weeks and rest for 52. The forecast can reach 156 weeks ahead, with up to 10^12
searches in a week.

On most full calendars, a booking took 150 ms at worst. Among 2,000 large tests that share buckets,
a very large one took up to 2 seconds, and other writes waited 150 ms at most. An extension that
pushed nearly all 2,000 bookings took 2 to 21 seconds, and other writes waited for about a second of
that at most.

## What's proved and what's only tested

The numbers are those of the rules in [NOTES.md](NOTES.md).

### Proved of whatever any route saves

- Two tests that run or rest in the same week share no bucket if they alter a common part, and
  otherwise touch each other's groups equally. A test's own two groups have the same size and dates,
  and no bucket in common. (1, 2, 3)
- A booking keeps to its deadline and its limits, except that an extension can raise `max_weeks`,
  and a stop can take it below `min_weeks`. When it's made or moved, it starts after the current
  week and is forecast the searches that it needs. (4, 10)
- A test that has started keeps its buckets, its start and its length of rest. Only an extension or
  a stop changes its end. (5)
- An extension loses no booking and starts none earlier. It moves one only for the longer test, or
  for one ahead of it in line. It never lowers `searches`, or raises them by more than the length
  grew, apart from rounding up. (6, 8)
- A test never loses a part, and adding one changes nothing else. Its `bucket_changes` counts
  exactly the changes to its buckets. (11, 12)

### Proved of the service's decisions

- A proposal is saved with the parts, searches, limits and deadline that it asked for, and starts no
  sooner than its `not_before`. If it could fit on buckets that nobody else holds, a place is found
  that ends at least as soon, unless it has to be planned again.
- A booking that slips ends no later than it could, from its old start onward, on buckets that the
  longer test and those ahead of it don't hold. With pushing off, that only goes for buckets that
  nobody else holds. (9)
- If the calendar and the week haven't changed, a booking gets the place that was quoted, and an
  extension that's saved makes the moves that were previewed. (13)
- `conflicts` and `short` list exactly the tests that this page says they do.

### Checked on every save, but not proved

A change is refused if its maker's role doesn't allow it (7), or if it would make too many parts or
unfinished tests.

### Only tested

Take anything that isn't listed above as only tested. These matter most:

- Finding room where buckets have to be shared is compared with a slow search. That a slip displaces
  nobody if it can finish as soon without is tested too. (9)
- After other writes, a booking or an extension should still match a new quote or preview. That's
  compared on random calendars. (13)
- Reading requests, writing replies, accounts and who may read are only tested. So are canceling,
  and that a route saves the stop, the deadline or the part that was asked for.
- Races, crashes, retries, the 503 and full calendars are tested on the whole server. So are random
  histories, which are judged at each step with none of the server's code.

### Where the proofs stop

They show that a new calendar keeps the rules and that each change goes on keeping them, but nothing
rechecks the rows that are already stored. They trust the store and the server's clock, and say
nothing of a request that panics or runs out of time. They judge each move by itself, so an
extension may delay others more, or be refused, where other moves would have fitted.
