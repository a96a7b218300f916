# Notes

## Open questions about the spec
None.

## Rules that must always hold
1. **Qualifications.** No open booking is with or held for a groomer who isn't qualified for its
   pet's coat, size and handling needs. Only its own groomer checks the pet in, bathes it or cages
   it.
2. **Vaccinations.** No pet is checked in if a required vaccination is missing or has expired on the
   day of the visit. A pet in the salon has passed that check for the kind that it now has.
3. **Cages.** No cage holds more than it has room for, or two animals whose kinds can't share, even
   when two groomers claim space at once. No pet is put in with another while either has a
   vaccination due on its booking's day.
4. **A groomer's time.** A booking has at most one groomer, who has accepted it themselves. A
   groomer's held and accepted open bookings never overlap, even when two owners book at once.
5. **New bookings.** Once hours are in use, a booking is taken only if a groomer is available. It's
   then refused only if the pet isn't the caller's, the start is in the past or over 730 days ahead,
   the pet has an open booking that day, or the owner's quota or the server's memory is used up.
6. **Moves.** Only staff move a booking, and a pet in the salon keeps its day. A move changes no
   other booking, and a refused move changes nothing.
7. **Corrections.** An owner never changes a pet's kind, or a coat or size that staff have
   corrected. Only the manager takes off a handling need, even one that the owner entered. Staff
   change a kind, coat or size, or take off a need, only from the pet's present version, even if
   it's their own pet.
8. **Owners.** Owners see, book and change only their own pets, and can only cancel a booking once
   it's made. They may learn that a groomer's time is taken, but nothing else about another's pets
   or bookings.
9. **The manager.** Only the manager sets the salon's rules, who is a groomer, and their hours.
   Owners' bookings never stop the manager from closing an account, letting a groomer go, or
   changing abilities or hours.
10. **Closed accounts.** A closed account can do nothing and is no open booking's groomer. One
    manager's account always stays open, even when two close each other at once.
11. **Crashes.** What the desk has confirmed is still there after a crash.

## Other rules
### Accounts and quotas
- Accounts are never deleted. A closed groomer is listed with an owner's role, and a closed manager
  with a manager's, though neither can use it.
- Only its member can change a password, so one that's forgotten can't be reset. A later
  `MANAGER_PASSWORD` doesn't change a manager's. The new password may be the old one, which just
  ends the earlier tokens.
- An owner can have 200 pets and make 10,000 bookings in all. Those bookings take about 3 MB, which
  closing the account doesn't free. A pet has at most 100 vaccinations, and a kind needs at most
  100. The salon has at most 200 cages of 1 to 100 units, and 100 incompatible pairs.
- Vaccines and cages are named with up to 64 lower-case letters, digits, hyphens and underscores.

### Pets and groomers
- A groomer needs every one of a pet's coat, size and handling needs listed, so being qualified for
  large animals doesn't cover small ones. The manager too accepts bookings only after entering
  abilities for themselves.
- Groomers are trusted with the records, their own pets' too. One can change a pet's coat or size to
  one that they're qualified for and then accept it, or record their own pet's vaccinations.
- A pet stays `corrected` even if staff put back what its owner entered, and a groomer's change to
  their own pet counts as a correction. An older form can still put back an old name, or a need that
  the manager has taken off.
- When a groomer is let go or loses an ability, or a pet's description changes, the open bookings
  that they no longer suit are taken from them, even in the middle of a visit.
- A change of a pet's size changes the length of its open bookings. One that gets longer has to be
  accepted again, and meanwhile may be held for the groomer who had it.

### Vaccinations
- A vaccination is valid through its `valid_through` date. A new record replaces the old one, even
  if its date is earlier, so that a slip can be corrected.
- A kind of animal needs no vaccinations until the manager lists some. One that's due never stops a
  booking from being made.

### Bookings and visits
- An appointment needn't start on a quarter hour. Its day is the one on which it starts, in the time
  zone that the salon had when it was booked or last moved. It's listed and checked in on that day
  even if the zone has been changed since.
- A booking that nobody turns up for stays open until someone cancels it. Canceling is free.
- Closing an account also cancels its `booked` bookings whose start has passed. A canceled booking
  that was accepted still names its groomer, unless that's the closed member.
- A pet can be checked in at any time on its booking's day, but not while its last visit is
  unfinished. So a groomer can have several pets in at once, though their appointments are apart.
- Staff may move a booking whose start has passed, another groomer's, or their own pet's, but not
  that of a pet that has stayed in the salon overnight. Neither its owner nor its groomer is asked
  or told, and the old time isn't recorded. Someone who is paging through a list meanwhile may see
  the booking twice, or not at all.

### Hours and holds
- Hours need both `week` and `dates`, though either may be empty. Even empty hours put hours in use,
  and they stay in use if every groomer is let go.
- A shift that ends at 24:00 and one that starts at 00:00 the next day are two shifts, so no time is
  held across midnight.
- When the clocks go back, free times list the repeated quarter hours both times that they come.
- Shifts are read in the time zone that the salon has now. After a change of zone, a booking keeps
  its hold or its groomer until that groomer's hours are entered again, but accepting it may get
  `off_shift`.
- Only the booking on which a pet is in the salon is let off its groomer's shifts, and not the pet's
  other bookings. New hours also take away an open booking that's in the past and outside them.
- New hours try the earliest uncovered bookings, even those that nobody can take. If they fill the
  limit, later ones aren't reached until staff cancel or move some, or close their owner's account.
- A hold never expires, and is never given up to make room for another booking.
- A withdrawal isn't remembered, so a later request may hold the booking for that groomer again. The
  manager's withdrawal of an uncovered booking changes nothing.

### Cages
- What can't share goes by kind alone, so two dogs are kept apart only if all dogs are, even when
  one of them bites. Pairing a kind with itself does that.
- The manager can't shrink or remove a cage, or add an incompatible pair, if animals that are drying
  now would be affected. They have to be taken out first.
- If pets are sharing a cage when one's vaccination falls due, putting either in that same cage
  again gets `must_dry_alone`, and it stays there.
