# Notes

## Open questions about the spec
None.

## Rules that must always hold
1. No groomer has a pet whose coat, size or handling needs they aren't qualified for. Only a
   booking's own groomer checks its pet in, bathes it or cages it. Only the manager takes a handling
   need off a pet.
2. No pet is checked in if a required vaccination is missing or has expired on the day of the visit.
   A pet in the salon has passed that check for the kind that it now has, and its day never changes.
3. No cage holds more than it has room for, even when two groomers claim space at once.
4. No cage holds two animals whose kinds can't share.
5. A booking has one groomer, and a groomer is never booked for two pets at the same time. Nobody
   is given a booking that they didn't accept.
6. Owners see, book and change only their own pets, and can only cancel a booking once it's made.
   They may learn that a groomer's time is taken, but nothing else about another's pets or bookings.
   Only the manager sets the salon's rules, who is a groomer, and their hours.
7. What the desk has confirmed is still there after a crash.
8. An owner never changes a pet's kind, or a coat or size that staff have corrected.
9. A closed account can do nothing and is no open booking's groomer, and one manager's account
   always stays open, even when two close each other at once.
10. Once hours are in use, a booking is taken just when a groomer is available, unless an older rule
    refuses it.
11. Time is held only for a qualified groomer, and a groomer's held and accepted open bookings never
    overlap, even when two owners book at once.
12. Only staff move a booking.
13. A move changes no other booking, and a refused move changes nothing.
14. Staff change a pet's kind, coat or size, or take off a need, only from its present version.
15. No pet is put in a cage with another while either has a vaccination due.
16. Owners' bookings never stop the manager from closing an account, letting a groomer go, or
    changing abilities or hours.

## Other rules
- Only staff record a pet's vaccinations, from the certificate.
- A kind of animal is its species, from a fixed list. So two dogs are kept apart only if all dogs
  are, even when one of them bites.
- An owner has to ask the manager to take off a handling need, even one that they entered.
- Groomers are trusted with the records, their own pets' too. One can change a pet's coat or size to
  one that they're qualified for and then accept it, or record their own pet's vaccinations.
- Anyone may sign up. Each account can make 10,000 bookings, which take about 3 MB, and closing it
  doesn't free that. New bookings get 507 `memory` from 32 MB short of 70% of the server's memory
  limit, which leaves room for the manager's changes.
- A vaccination is valid through its `valid_through` date. A new record replaces the old one, even
  if its date is earlier, so that a slip can be corrected.
- A kind of animal needs no vaccinations until the manager lists some.
- Vaccinations never block a booking. If a pet's kind changes during its visit, they're checked for
  both its booking's day and the date of the change.
- A pet that stays overnight may share a cage if its vaccinations were valid on its booking's day.
- If pets are sharing a cage when one's vaccination falls due, putting either in that same cage
  again gets `must_dry_alone`, and it stays there.
- An appointment starts between now and 730 days ahead, and needn't be on a quarter hour. Its day is
  the one on which it starts, in the time zone that the salon had when it was booked or last moved.
- Staff may move a booking whose start has passed, another groomer's, or their own pet's. Neither
  its owner nor its groomer is asked or told, and the old time isn't recorded.
- A pet that has stayed in the salon overnight can't be moved at all.
- New hours try the earliest uncovered bookings, even those that nobody can take. If they fill the
  limit, later ones aren't reached until staff cancel or move some, or close their owner's account.
- A booking that's moved while someone pages through a list may be on two of their pages, or on none.
- Hours need both `week` and `dates`, though either may be empty. Even empty hours put hours in use,
  and they stay in use if every groomer is let go.
- A shift that ends at 24:00 and one that starts at 00:00 the next day are two shifts, so no time is
  held across midnight.
- When the clocks go back, free times list the repeated quarter hours both times that they come.
- Shifts are read in the time zone that the salon has now. After a change of zone, a booking keeps its
  hold or its groomer until that groomer's hours are entered again, but accepting it may get
  `off_shift`.
- Only the booking on which a pet is in the salon is let off its groomer's shifts, and not the pet's
  other bookings. New hours also take away an open booking that's in the past and outside them.
- A hold never expires, and is never moved to make room for another booking.
- Closing an account also cancels its `booked` bookings whose start has passed. As with any
  cancellation, one that was accepted still names its groomer, unless that's the closed member.
- A withdrawal isn't remembered, so a later request may hold the booking for that groomer again. The
  manager's withdrawal of an uncovered booking changes nothing.
- If the salon's time zone is changed, earlier bookings are still listed and checked in on the days
  that they had. A vaccination then has to be valid both on that day and on the date of check-in.
- A pet can be checked in at any time on that day, and on no other, and not while its last visit is
  unfinished. So a groomer can have several pets in at once, though their appointments are apart.
- A pet has at most one open booking a day. A booking is open until it's finished or canceled, so
  one that nobody turns up for stays open until someone cancels it. Canceling is free.
- A groomer needs every one of a pet's coat, size and handling needs listed. Being qualified for
  large animals doesn't cover small ones.
- When a groomer is let go, loses an ability, or a pet's needs change, the open bookings that they
  no longer suit are taken from them, even in the middle of a visit.
- A pet stays `corrected` for good, even if staff put back what its owner entered. A groomer's change
  to their own pet counts too.
- Staff need the present `version` for their own pets too. An older form can still put back an old
  name, or a need that the manager has taken off.
- A change of a pet's size changes the length of its open bookings. One that gets longer has to be
  accepted again, and meanwhile may be held for the groomer who had it.
- During a visit only staff can change a pet, and not its kind or its size while it's in a cage.
- The manager can't shrink or remove a cage, or add an incompatible pair, if animals that are drying
  now would be affected. They have to be moved first.
- A kind can be paired with itself, which keeps two of that kind out of one cage.
- The manager accepts bookings only after entering abilities for themselves.
- Accounts, pets and bookings are never deleted. A closed groomer is listed with an owner's role,
  and a closed manager with a manager's, though neither can use it.
- Only its member can change a password, so one that's forgotten can't be reset. A later
  `MANAGER_PASSWORD` doesn't change a manager's. The new password may be the old one, which just
  ends the earlier tokens.
- Vaccines and cages are named with up to 64 lower-case letters, digits, hyphens and underscores.
- Quotas: an owner has 200 pets and 10,000 bookings in all, a pet has 100 vaccinations, and a kind
  needs at most 100. The salon has 200 cages of 1 to 100 units, and 100 incompatible pairs.
