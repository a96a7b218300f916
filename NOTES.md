# Notes

## Open questions about the spec
- **Who records a pet's vaccinations?** The spec doesn't say. Here only staff do, from the
  certificate, because an owner who could type in a date could get any pet past check-in.
- **Is a "kind of animal" its species?** Here it is, from a fixed list. So two dogs are kept apart
  only if all dogs are, even when one of them bites.
- **May an owner take a handling need off their own pet,** even one that staff added? Here they may,
  except during a visit.

## Rules that must always hold
1. No groomer has a pet whose coat, size or handling needs they aren't qualified for.
2. No pet is checked in if a required vaccination is missing or has expired on the day of the visit.
3. No cage holds more than it has room for, even when two groomers claim space at once.
4. No cage holds two animals whose kinds can't share.
5. A booking has one groomer, and a groomer is never booked for two pets at the same time.
6. Owners see, book and change only their own pets, and only the manager sets the salon's rules.
7. What the desk has confirmed is still there after a crash.
