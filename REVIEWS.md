# Reviews

## 2027-01-07, at 1e92f24
One bug was found. None of the rules on qualifications, vaccinations, cages or privacy was broken.

### Bug: with many uncovered bookings, the manager can't enter anyone's hours
The counts are for `stet build` on four cores, and will vary with the machine.

**Input, in a large salon.** The zone is Europe/Paris, and no hours have been entered. There are 50
groomers, each qualified for everything. Owners have made 30,000 bookings for small dogs: 50 on each
hour from 09:00 to 16:00, on 75 days. The manager then gives each groomer in turn 09:00–17:00, every
day, by `PUT /groomers/:id/hours`.

**Input, from a stranger.** The zone is UTC, and 8 such groomers already have those hours. A stranger
joins, registers a small dog, books it at 16:00 on each of 700 days, and changes its size to `giant`.
That leaves the 700 uncovered, and frees the time again. They do that with 14 dogs an account, which
is within every quota, and with 45 accounts, in under five minutes. The manager closes those
accounts, restarts the server, and gives one groomer a date off.

**The right answer** is 200, with the hours saved. They're valid, the ticket on hours gives no such
refusal, and an owner shouldn't be able to stop the manager from running the salon.

**What it did.** It answered 422 `over_cpu`, "nothing was saved, so ask for less at once", after a
second. The manager has no way to ask for less.
- In the large salon the first 17 groomers got their hours, and 32 of the other 33 were refused.
  19,200 bookings stayed uncovered, though there were groomers for all of them.
- After the stranger, ten tries out of ten were refused, and so were a new groomer's first hours. Ann
  then booked for the date off, and got 201, held for the groomer who would be away. The refusals
  began at about 20 accounts, or at 5 in a salon of 50 groomers.

### For the owner to decide
NOTES.md or README.md allows each of these. Each was seen, and could hurt someone.
1. **One stranger can take the whole diary.** With three groomers working 09:00–17:00, one new account
   made 8,760 bookings for 12 giant dogs in four seconds. After the manager closed it, there was still
   no free time in the next two years. Staff have to cancel each booking, and can't list them by owner.
2. **An owner's slip costs them their appointment, without a warning.** Gil works until 17:00, and has
   accepted Ann's small dog for 16:00. She changes it to medium, and straight back. Both replies are
   just the pet. The booking is now uncovered though Gil is free, and Bob's booking for 16:00 gets 201.
3. **A pet that's found to be unvaccinated after check-in isn't flagged.** Staff corrected a bathed
   dog's rabies date to a year ago. Its `vaccinations_due` stayed empty, and it was let into a cage
   with another dog.
4. **A pet in the salon can't be moved to another day,** though the ticket on moves allows it. So a pet
   that was still in after midnight couldn't be moved at all. This is the open question in NOTES.md.

### What else was tried
All of it was on the built server.
- 900 random requests in each of 13 time zones, around their changes of clocks, against a model
  written for this review. It compared bookings, moves, holds, refusals, free times and paged lists,
  with restarts. They agreed. A 14th run, in Havana, stopped where the model's older time zone data
  differs from the program's.
- Odd times, dates, hours, names, queries and JSON, other members' cursors, a groomer's token after
  they were let go, and a `MANAGER_NAME` that an owner already has.
- A real midnight during a visit, and a change of time zone with pets in the salon.
- Twelve groomers racing for a cage, 200 times, and eight owners booking while staff moved their
  bookings, with five kills. No cage or groomer was overbooked, and no confirmed booking was lost.
- A repeated `Idempotency-Key`: at once, after a restart, after a refusal and from another member.
- A second server on the same data, and a data file cut short. It refused to start both times.
