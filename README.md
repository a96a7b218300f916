# Grooming appointment safety desk

This is an HTTP service for the front desk of a pet grooming salon. Owners book appointments for
their pets, and the desk matches each booking to a groomer who is qualified and free. It turns a pet
away at check-in if a required vaccination is missing or has expired, and it never lets a drying
cage hold too many animals, or a pair that can't share.

It's written in Stet. SPEC.md is the owner's brief, NOTES.md has the rules that must always hold and
the smaller ones, and AGENTS.md says where things are in the code.

## Running it
Build the server, and start it:

```sh
stet build
TIME_ZONE=Europe/Paris MANAGER_NAME=manager MANAGER_PASSWORD='a long password' tmp/main
```

`TIME_ZONE` is required, and decides when the salon's day begins. The other two settings make the
manager's account, the first time that name is used. The server listens on 127.0.0.1:8080 and saves
its records in the folder `data`, unless you set `HOST`, `PORT` or `DATA`.

Give the server at least 128 MB of memory, which has room for over 90,000 bookings. Its limit is
`STET_MEMORY`, as in `STET_MEMORY=256M`, or else that of its container or its machine. New bookings
get 507 `memory` once the memory in use is within 32 MB of 70% of that limit, which leaves room for
the manager's changes. So with `STET_MEMORY=48M`, even the first booking is refused.

## An example
Start the server as above, with no data yet, and run these three blocks in another shell. They need
curl and Python 3. First the manager sets the salon up, and Ann registers a dog that bites. Gil can
calm one, and Hal can't.

```sh
api() { curl -s -X "$2" "127.0.0.1:8080$3" -H "Authorization: Bearer $1" ${4:+--json "$4"}; echo; }
enter() { curl -s "127.0.0.1:8080/$1" --json "{\"name\":\"$2\",\"password\":\"a long password\"}"; }
field() { python3 -c "import json, sys; print(json.load(sys.stdin)['$1']$2)"; }
from_now() { python3 -c "from datetime import *; print((datetime.now(timezone.utc) + timedelta($1)).isoformat())"; }

manager=$(enter login manager | field token)
ann=$(enter join ann | field token)
gil_id=$(enter join gil | field id)
hal_id=$(enter join hal | field id)
gil=$(enter login gil | field token)

api $manager PUT /groomers/$gil_id '{"coats":["short"],"sizes":["large"],"handling":["biting"]}'
api $manager PUT /groomers/$hal_id '{"coats":["short"],"sizes":["large"],"handling":[]}'
api $manager PUT /required-vaccinations/dog '{"vaccines":["rabies"]}'
api $manager PUT /cages/left '{"capacity":4}'
api $manager PUT /incompatible-kinds '{"pairs":[["dog","cat"]]}'

rex=$(api $ann POST /pets \
  '{"name":"Rex","kind":"dog","coat":"short","size":"large","handling":["biting"]}' | field id)
book() { api $ann POST /bookings "{\"pet\":\"$rex\",\"starts\":\"$1\"}"; }
```

Until the manager enters hours, a booking can be for any time. So Rex can have a whole visit now.

```sh
visit=/bookings/$(book $(from_now seconds=5) | field id)
api $gil POST $visit/accept
api $gil POST $visit/check-in  # This is refused, with "vaccinations_due":["rabies"].
api $gil PUT /pets/$rex/vaccinations/rabies '{"valid_through":"2099-01-01"}'
api $gil POST $visit/check-in
api $gil POST $visit/bath
api $gil PUT $visit/cage '{"cage":"left"}'
api $gil DELETE $visit/cage
api $gil POST $visit/finish
```

Once hours are entered, the desk matches each new booking to a groomer. Both groomers work a week
from today, and Ann books the first time that's free for Rex.

```sh
day=$(from_now days=7 | cut -c1-10)
api $manager PUT /groomers/$hal_id/hours '{"week":{},"dates":{"'$day'":[["09:00","17:00"]]}}'
api $manager PUT /groomers/$gil_id/hours '{"week":{},"dates":{"'$day'":[["13:00","17:00"]]}}'

book ${day}T09:00:00Z  # This gets "no_groomer_free", since only Hal works in the morning.
first_free=$(api $ann GET "/pets/$rex/free-times?day=$day" | field starts '[0]')
next=/bookings/$(book $first_free | field id)
api $ann GET $next          # It's at 13:00 in Paris, shown in UTC, and "held_for" is Gil's id.
api $gil POST $next/accept  # Now Gil is its "groomer".
```

The desk can't tell that a newly registered pet is described falsely. So the groomer compares the
record with the animal before check-in, and corrects it.

## The API
Whoever joins is an owner (role 0). The manager (2) makes a member a groomer (1) by entering their
abilities. *Staff* are the groomers and the manager.

| Route | Who | Body, or what it does |
|-|-|-|
| `POST /join`, `POST /login` | anyone | `name`, `password`. The reply has a bearer `token` |
| `POST /logout` | any member | |
| `POST /password` | any member | `password`, `new_password`. Ends all of their tokens, and replies with a new one |
| `GET /healthz` | anyone | |
| `GET /members`, `GET /groomers` | staff | |
| `POST /members/:id/close` | manager | closes any account but their own, for good |
| `PUT`, `DELETE /groomers/:id` | manager | `coats`, `sizes`, `handling`, for that member |
| `PUT /groomers/:id/hours` | manager | `week`, `dates`, which replace that groomer's hours |
| `GET /groomers/:id/hours` | staff | |
| `GET /required-vaccinations` | any member | |
| `PUT /required-vaccinations/:kind` | manager | `vaccines` |
| `GET /cages`, `GET /incompatible-kinds` | staff | |
| `PUT`, `DELETE /cages/:name` | manager | `capacity` |
| `PUT /incompatible-kinds` | manager | `pairs`, which replaces the whole list |
| `POST /pets` | any member | `name`, `kind`, `coat`, `size`, `handling` |
| `GET /pets`, `GET`, `PUT /pets/:id` | its owner, staff | the same, and perhaps `version` |
| `PUT`, `DELETE /pets/:id/vaccinations/:vaccine` | staff | `valid_through`, a date |
| `GET /pets/:id/free-times` | its owner, staff | `?day=2027-03-08`. The `starts` at which someone is available |
| `POST /bookings` | the pet's owner | `pet`, and `starts` in RFC 3339 |
| `GET /bookings`, `GET /bookings/:id` | its owner, staff | `?day=2027-03-01` lists one day, and `uncovered=true` just those |
| `POST /bookings/:id/cancel` | its owner, staff | any time before check-in |
| `POST /bookings/:id/move` | staff | `starts`, for a booking that's open |
| `POST /bookings/:id/accept` | a qualified groomer | for a booking whose `groomer` is null |
| `POST /bookings/:id/withdraw` | its groomer or the one it's held for, manager | leaves it for another groomer |
| `POST /bookings/:id/check-in`, `…/bath` | its groomer | in that order |
| `PUT /bookings/:id/cage` | its groomer | `cage`: after the bath, or from another cage |
| `DELETE /bookings/:id/cage` | staff | takes the pet out |
| `POST /bookings/:id/finish` | staff | sends the pet home, once it's out of its cage |

A refusal looks like `{"error":"cage_full","message":"…"}`. A write that repeats an
`Idempotency-Key` header is done only once. A body can have 65,536 bytes, or 262,144 for hours.
Members, pets and bookings are listed in pages of 50. To change that, pass a `limit` of up to 200,
and to go on, pass a page's `next` as `from`.

### Pets
A pet has a name of up to 200 bytes, and is described in these words:
- Its **kind** is dog, cat, rabbit, guinea_pig, ferret, bird or other.
- Its **coat** is short, long, double, curly, wire, hairless or feathered.
- Its **size** sets an appointment's length, and the units of a cage's capacity that it takes. It's
  small (60 minutes, 1 unit), medium (75, 2), large (90, 3) or giant (120, 4).
- Its **handling** needs are a list, which may be empty, of biting, anxious, elderly, young and
  medical.

Every reply with a pet has two more fields, which the desk keeps. `corrected` is true once staff
have changed its coat or size. `version` starts at 1, and goes up by one with each edit that changes
its kind, coat, size or set of needs. An edit's refusals come in this order:
1. During a visit, an owner gets 409 `pet_in_salon`. Staff get 409 `pet_in_cage` if they change the
   kind or size of a pet in a cage, and 409 `vaccinations_due`, as at check-in, if the pet lacks one
   that its new kind needs.
2. An owner gets 403 `ask_staff` if they change the kind, or the coat or size of a `corrected` pet.
3. Anyone but the manager gets 403 `need_left_out` if they leave out a need that the pet has.
4. Staff get 409 `stale_version` if they change the kind, coat or size, or take off a need, without
   sending the present `version`. Other edits, and all of an owner's, ignore it.

### Hours
Hours look like `{"week":{"mon":[["09:00","12:00"],["13:00","17:00"]]},"dates":{"2027-03-08":[]}}`.
A missing weekday is off, and a date replaces its weekday. Times are quarter hours from 00:00 to
24:00 that strictly increase, with at most 4 shifts a day and 400 dates. Each means the first moment
that the salon's clocks show it or later. Letting a groomer go removes their hours.

### Matching a booking to a groomer
A booking's stage is booked, checked_in, bathed, drying, finished or canceled, and it's *open* until
it's one of the last two. It has to start within the next 730 days, or it gets 400 `bad_time`. A pet
can have one open booking a day, and a second gets 409 `already_booked`.

A groomer is *available* if they're qualified, the appointment lies within one shift, and it
overlaps none of their held or accepted open bookings. Once any hours have been entered, a booking
is `held_for` the available groomer with the fewest abilities, and then the smallest id, or gets 409
`no_groomer_free`. Another groomer may still accept it. One who has hours gets 409 `off_shift`
outside them, unless the pet is in the salon. Free times ignore the pet's own bookings.

### Visits and cages
An open booking's `vaccinations_due` lists the required vaccinations that its pet lacks on its day.
Check-in is only on that day, and gets 409 `vaccinations_due` if the pet lacks any.

A pet that's found to have one due after check-in dries alone. Putting it in with another animal, or
another in with it, gets 409 `must_dry_alone`, after the other refusals. Recording, removing or
requiring a vaccination is never refused for this, and takes no animal out of its cage.

### Moving a booking
A moved booking keeps its id, pet, owner, stage, length and groomer, and never stands in its own
way. With hours in use, one that's `booked` and has no groomer is held as a new one would be, even
at the start that it had. A move's refusals come in this order:
1. It gets 404 if there's no such booking, and 409 `wrong_stage` if it's finished or canceled.
2. It gets 400 `bad_time` and 409 `already_booked`, as a new booking would.
3. It gets 409 `groomer_busy` and `off_shift`, as if its groomer were accepting it, or
   `no_groomer_free`.
4. It gets 409 `pet_in_salon` if the pet is in the salon on that booking and the time is on another
   day.

### When a groomer loses a booking
A hold is lost as an acceptance is, and new hours take away both outside their shifts, except during
a visit. The booking is held afresh if it's `booked` and hasn't started, the earliest first, but not
for a groomer it's being withdrawn from. An open booking with neither a groomer nor a hold is
*uncovered*, and is only tried again when it's moved, or anyone's hours are entered.

When the manager closes an account, lets a groomer go, or changes abilities or hours, every loss
takes effect. But only the earliest 50,000 ÷ *n* bookings, rounded up, are tried afresh, where *n*
groomers have hours after the change. That's 1,000 for 50 groomers. Bookings that have started don't
count. The rest stay uncovered, and sending anyone's hours again tries the earliest of those left.

### Closing an account
A closed member's tokens and logins are refused, their name stays taken, and `GET /members` shows
them as `closed`. A groomer is let go, and giving them abilities gets 409 `account_closed`. The
member's own bookings that are still `booked` are canceled, before any booking is held afresh. Their
pets stay, and staff finish a visit that has begun. If an earlier release closed the account, close
it again to cancel its bookings. To shut out a former manager, restart with a `MANAGER_NAME` that no
member has, and close the old account as the new manager.

## What's proved
`stet prove` shows that each of these holds for every input, and not only for those that a test
tries.

### Of every change, by any route
Changes take effect one at a time. Those marked * are also checked as each change is saved.
- The groomer who has accepted an open booking, or whom it's held for, is qualified for its pet's
  coat, size and handling needs, and has no other held or accepted open booking that overlaps it.
- Once hours have been entered, every new booking is held. No hold begins after a booking's start. *
- Whoever checks a pet in, bathes it or puts it in a cage is qualified for it.
- Those three steps are taken only by the booking's groomer, so never while it has none. Only staff
  take a pet out of its cage or send it home. The steps come in order, and a booking that's finished
  or canceled never changes again. *
- A booking starts with no groomer, and gets one only when that groomer accepts it while it has
  none. They lose it only by their own choice or the manager's, or because it got longer or they're
  no longer qualified for it. *
- An appointment isn't booked in the past, or moved there. *
- Only staff move a booking, and only an open one. It keeps its stage and its groomer, and no other
  booking changes. A pet that's in the salon keeps its day. *
- An open booking is as long as its pet's size calls for.
- Once an owner has made a booking, all that they can do to it is cancel it before check-in, or
  change its pet's description. That can change its length and leave it without a groomer,
  or change whom it's held for.
- A pet is checked in only during its booking's day, and only if every vaccination then required
  for its kind is valid on that day.
- Only the manager takes a handling need off a pet. *
- An owner never changes a pet's kind. *
- A pet becomes `corrected` just when staff change its coat or size, and stays so. From then on only
  staff change either. *
- A pet's version starts at 1, and goes up by one just when its kind, coat, size or set of needs
  changes. *
- During a visit only staff change a pet. Its kind then changes only while it's out of its cage, and
  only if every vaccination then required for the new kind is valid on the booking's day. *
- No cage is over its capacity or holds a pair that can't share. A cage lists exactly the pets that
  are drying in it, with their present kinds and sizes, and a pet is on one visit at a time.
- A pet is put in a cage with another only if both have every vaccination then required for their
  kinds, valid on their bookings' days.
- Only the manager changes abilities, hours, required vaccinations, cages or incompatible pairs. *
- Only staff record or remove a vaccination. *
- A pet is registered and booked only by its owner. Only they or staff change the pet or its
  bookings, and neither is ever deleted. *
- Only a manager closes an account, and never their own. Closing takes that member off every open
  booking that they'd accepted, or that was held for them. It cancels each of their own that's still
  `booked`, and changes no other booking.

### Of today's date
- A pet is checked in, or becomes another kind during its visit, only if its required vaccinations
  are valid on today's date by the salon's clocks. That holds even if it has stayed overnight, or
  `TIME_ZONE` has changed since the booking was made.

### Of older forms
- An edit by staff that doesn't send a pet's present version leaves its kind, coat and size as they
  were, and takes off no need.

### Of what an owner sees
- Each item in `GET /pets` and `GET /bookings` is the owner's own, whatever the query or the cursor.
- `GET /pets/:id` and `GET /bookings/:id` answer an owner from their own records and the required
  vaccinations alone. Someone else's pet or booking is refused as if it didn't exist.
- An owner who asks for the free times of someone else's pet gets that same refusal.

An owner can still tell that a groomer's time is taken, from their own pet's free times or their own
booking's `held_for`. That they can't tell by which pet is only tested.

### Of what isn't refused
- Once hours are in use, the search for a new booking's groomer succeeds just when one is available.
  It's held for one who is, and nobody available has fewer abilities. The rest of making a booking
  is only tested: that nothing else wrongly refuses it, and that it gets the start that was asked
  for.
- Staff can move a booking just when none of the refusals listed for a move applies. It then has the
  start that they asked for and the length that it had, and any hold is chosen as for a new booking.
  A refused move changes nothing.
- A groomer can accept an open booking that has no groomer just when they're qualified, free and not
  off shift.
- Its groomer can check a pet in on its day, if it has its vaccinations and isn't here already.
- Its groomer can put a bathed pet in a cage that has room, and nothing that it can't share with,
  if the cage is empty or none of them has a vaccination due.
- Staff can always take a pet out of its cage.
- Staff can correct the kind, coat or size of a pet that isn't in a cage, if they keep its needs and
  send its present version. For a new kind during a visit, it has to have that kind's vaccinations.
  They can add a need to such a pet without the version.

### Where the proofs stop
- They trust the server library's store and sign-in, and take each member's role as given.
- They go by the saved records. That a pet, a vaccination, a groomer's abilities or the salon's
  setup is saved as it was entered is only tested, and nothing checks a record against the animal.
- They take a booking's day as it was saved. Working it out from the time zone is only tested, and
  so are the minutes and the units that each size takes.
- They take the code's word for what lies within a shift, which starts are refused as `bad_time`,
  and the count of a groomer's abilities. Those are only tested.
- They follow the data from an empty salon. Nothing checks rows that were written in some other way.
- Only the first section, "Of every change", covers every route. The other four are proved of the
  code that today's routes call. That leaves out how a route reads its request and writes its reply,
  routes that are added later, panics and disk faults.
- They say nothing of how long a request takes. Closing an account, letting a groomer go, and
  changing abilities or hours are allowed a minute, and took under a second in the tests. Any other
  change that needs more than about a second of work gets 422 `over_cpu`, and isn't saved.

## What's checked at run time
- Only the manager changes a member's role, and to no more than groomer. Any other such change is
  refused. The first manager comes from the settings.
- No change is saved if its author's account is closed by the end of it. So one manager's always
  stays open.
- No change is saved that leaves a closed account with abilities, which a booking's groomer needs.
- A booking's day changes only to one that its start lies within.

## What's only tested
Tests show these for the inputs that they try, and no proof covers them:
- That other safe requests succeed, by examples and against a plain model of the salon.
- Which code a refusal has, and which one is given when several apply.
- That `vaccinations_due` names every vaccination that's missing or expired, and no others.
- That a list leaves none of an owner's rows out, and its order, its pages and its `day`.
- That no reply on any route, including a list's cursor and a write's refusal, tells another owner
  that a pet was registered, booked, moved, vaccinated, groomed or sent home. Each is played in two
  worlds, in a salon without hours.
- That a member is a groomer just while they have abilities, and who may call each route.
- That a closed account's tokens and logins are refused, and that its name stays taken.
- That `corrected`, `version` and `closed` in a reply show what's saved, and that an owner's edit
  ignores the version.
- That a new password needs the old one, and stops it and every earlier token.
- Free times, ties between groomers, the uncovered list, which bookings new hours take away, and
  which are held afresh and for whom, by examples and against a plain model.
- That a flooded diary doesn't stop the manager's changes, even on a server with 128 MB of memory,
  and how many bookings those changes try afresh.
- That another owner can tell that a groomer's time is taken, but not by which pet.
- That a pet has one open booking a day, and that the 730 days, the quotas and the limits on bodies
  and pages hold.
- That a repeated `Idempotency-Key` books only once, and that logging out ends just that token.
- That the server doesn't start without a time zone, and that one with too little memory refuses
  bookings.
- That nothing goes wrong in a race for a booking, a groomer's time or a cage, or in one between:
  - a change to a pet and a check-in, an acceptance, its caging or another change
  - a booking's move and another, a new booking or a check-in
  - two managers who close each other, a closing and what that member is doing, or a new password
    and a login.
- That a visit's confirmed steps, cagings, moves, closings and new passwords outlast crashes, power
  losses and disk faults. Other changes are only tested against a kill.

## Running the tests
`stet test --scripts` runs the tests, apart from the largest floods of bookings, which take several
minutes. To run those, build the server, and then:

```sh
top=$PWD; cd "$(mktemp -d)"
PROGRAM=$top/tmp/main URL=http://127.0.0.1:8080 stet run $top/slow/flooded_diary.stet 2> log
```
