# Reviews

## 2027-01-07, at 1e92f24
One bug was found. None of the rules on qualifications, vaccinations, cages or privacy was broken.

### Bug: with many uncovered bookings, the manager can't enter anyone's hours
The counts are for `stet build` on four cores, and will vary with the machine.

**Input, in a large salon.** The zone is Europe/Paris, and no hours have been entered. There are 50
groomers, each qualified for everything. Owners have made 30,000 bookings for small dogs: 50 on each
hour from 09:00 to 16:00, on 75 days. The manager then gives each groomer in turn 09:00–17:00, every
day, by `PUT /groomers/:id/hours`.

**Input, from a stranger.** The zone is UTC, and 8 such groomers already have those hours. A stranger
joins, registers a small dog, books it at 16:00 on each of 700 days, and changes its size to `giant`.
That leaves the 700 uncovered, and frees the time again. They do that with 14 dogs an account, which
is within every quota, and with 45 accounts, in under five minutes. The manager closes those
accounts, restarts the server, and gives one groomer a date off.

**The right answer** is 200, with the hours saved. They're valid, the ticket on hours gives no such
refusal, and an owner shouldn't be able to stop the manager from running the salon.

**What it did.** It answered 422 `over_cpu`, "nothing was saved, so ask for less at once", after a
second. The manager has no way to ask for less.
- In the large salon the first 17 groomers got their hours, and 32 of the other 33 were refused.
  19,200 bookings stayed uncovered, though there were groomers for all of them.
- After the stranger, ten tries out of ten were refused, and so were a new groomer's first hours. Ann
  then booked for the date off, and got 201, held for the groomer who would be away. The refusals
  began at about 20 accounts, or at 5 in a salon of 50 groomers.

### For the owner to decide
NOTES.md or README.md allows each of these. Each was seen, and could hurt someone.
1. **One stranger can take the whole diary.** With three groomers working 09:00–17:00, one new account
   made 8,760 bookings for 12 giant dogs in four seconds. After the manager closed it, there was still
   no free time in the next two years. Staff have to cancel each booking, and can't list them by owner.
2. **An owner's slip costs them their appointment, without a warning.** Gil works until 17:00, and has
   accepted Ann's small dog for 16:00. She changes it to medium, and straight back. Both replies are
   just the pet. The booking is now uncovered though Gil is free, and Bob's booking for 16:00 gets 201.
3. **A pet that's found to be unvaccinated after check-in isn't flagged.** Staff corrected a bathed
   dog's rabies date to a year ago. Its `vaccinations_due` stayed empty, and it was let into a cage
   with another dog.
4. **A pet in the salon can't be moved to another day,** though the ticket on moves allows it. So a pet
   that was still in after midnight couldn't be moved at all. This is the open question in NOTES.md.

### What else was tried
All of it was on the built server.
- 900 random requests in each of 13 time zones, around their changes of clocks, against a model
  written for this review. It compared bookings, moves, holds, refusals, free times and paged lists,
  with restarts. They agreed. A 14th run, in Havana, stopped where the model's older time zone data
  differs from the program's.
- Odd times, dates, hours, names, queries and JSON, other members' cursors, a groomer's token after
  they were let go, and a `MANAGER_NAME` that an owner already has.
- A real midnight during a visit, and a change of time zone with pets in the salon.
- Twelve groomers racing for a cage, 200 times, and eight owners booking while staff moved their
  bookings, with five kills. No cage or groomer was overbooked, and no confirmed booking was lost.
- A repeated `Idempotency-Key`: at once, after a restart, after a refusal and from another member.
- A second server on the same data, and a data file cut short. It refused to start both times.

## 2027-01-07, at ab23eb0
A second review, of what the first didn't try. It found one bug, which shows only in a very large
salon. The first review's bug is still there.

### Bug: a groomer with a full diary can't be closed, let go or lose an ability
The times are for `stet build` on four cores, and will vary with the machine. Unlike the first
review's bug, this needs no uncovered bookings.

**Input.** The zone is UTC. There are 50 groomers, each qualified for everything and working
09:00–17:00 every day. Each of 50 owners books 8 small dogs, one on each hour from 09:00 to 16:00, on
each of the next 729 days. So every groomer has 5,832 holds. That's within every quota, and a
stranger can do it in under four minutes. The manager closes those owners' accounts, restarts the
server, and sends these for the first groomer:
- `POST /members/:id/close`
- `DELETE /groomers/:id`
- `PUT /groomers/:id`, with `sizes` cut down to `["large"]`

**The right answer** is 200, 204 and 200, with that groomer's bookings left uncovered. README.md says
that a manager "closes any account but their own", and NOTES.md that a groomer who is let go or loses
an ability has those bookings taken from them. An owner's bookings shouldn't keep a dismissed
groomer on the staff.

**What it did.** Each got 422 `over_cpu`, "nothing was saved, so ask for less at once", ten times out
of ten. The groomer kept their rights: their token then recorded a vaccination for another owner's
small dog, accepted its booking and checked it in.
- It was the same in Europe/Paris, with 50 groomers who each had 4,374 holds.
- With 30 groomers and full diaries the three succeeded, in 0.6 to 0.75 s of the second that's allowed.
  With 50 groomers booked 90 days ahead, they took at most 0.22 s.

### For the owner to decide
NOTES.md or README.md allows each of these. Each was seen, and could hurt someone.
1. **The manager's renaming of a pet can erase that it bites.** Ann adds `biting` to Rex, and Gil's
   accept gets 409 `not_qualified`. The manager renames Rex from a form that was loaded earlier, and
   gets 200. The need is gone, and Gil accepts Rex and checks him in.
2. **A groomer's older form undoes another's correction.** Gil corrects Rex from `other` to `dog`, so
   he's refused a cage that has a cat in it. Hal renames him from an older form, which puts back
   `other`, and Rex is then let into that cage. A correction from small to giant was lost in the same
   way. He then shared a cage that he fills alone, and still showed as `corrected`.
3. **A booking that every groomer has turned down is never listed as uncovered.** Gil withdraws, and
   it's held for Hal. Hal withdraws, and it's held for Gil again, and so on. The manager's withdrawals
   do the same, so nothing prompts staff to ring its owner.
4. **Correcting a bathed pet's size can keep it from being dried.** Gil, the only groomer, bathes a
   small dog that's booked for 09:00, and has another held for 10:00. He corrects the first to medium,
   which takes it from him. Caging it then gets 403 `not_your_booking`, and accepting it again gets 409
   `groomer_busy`. He got it back by moving its booking to 20:00, which makes the record untrue.

### What else was tried
All of it was on the built server, and showed no other bug.
- Upgrades from builds of a4d482f and c72190a, stopped cleanly or killed, with a pet drying and others
  at most stages. Records, tokens and idempotency keys were kept. The older builds then refused the
  newer data, and left it whole.
- Memory filled by one owner's idempotency keys, and by 285,000 bookings. Staff could still log in, run
  a visit and close an account, and the server restarted.
- A data file that couldn't grow. Writes got 507, and just the confirmed bookings were there after a
  restart.
- A write whose body was still arriving as its sender was let go, was closed, logged out or changed
  their password. Each was refused, as was a let-go groomer's repeat of an idempotency key.
- One owner resizing a pet with 729 bookings over 900 connections. Staff's writes took under 0.1 s.
- Free times under three sets of shifts in 553 time zones, around every change of clocks in two years,
  against Python's. 538 agreed throughout. The other 15, in Canada, Cuba, Morocco, Western Sahara and
  Moldova, weren't settled: the program's time zone data is 2026f, and Python's was 2025b.
- 20,000 forged or damaged cursors, none of which showed another owner's rows. A damaged one starts
  the list again, without an error.
- Bodies sent as forms, or with null, repeated or unknown fields, odd `TIME_ZONE` values, starts that
  are off by a microsecond, 600 pets drying at once, and 100 required vaccinations.
- Names that differ by case or by an invisible letter are refused. But `gil` spelled with a Cyrillic
  "і" can join, and looks the same in `GET /members`, where the manager finds whom to make a groomer.
- A former manager who added 200 groomers and filled their own diary could still be closed.
