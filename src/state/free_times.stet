// The times at which a pet could be booked.
part of state

// The pet's own bookings are ignored, so that its owner can look before canceling one.
pub fn State.free_times(
  self,
  viewer: Viewer,
  pet_id: Str,
  date: Date,
  now: Moment,
  salon_zone: Zone,
) -> List<Moment> {
  animal = @pet(viewer, pet_id).profile
  groomer_ids = @hours.all().keys()
  free = schedule.slots_on(salon_zone, date, animal.size, now).filter(slot => {
    groomer_ids.any(groomer_id => {
      @suits(groomer_id, animal, slot, salon_zone)
        and @clashes(groomer_id, slot).all(id => @known_booking(id).pet == pet_id)
    })
  })

  free.map(slot => slot.starts)
}
