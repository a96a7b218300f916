test "an owner isn't told which vaccinations another's pet lacks" {
  var salon = salon_with(booking_of("ann"))
  salon.required_vaccines.put("dog", ["rabies"])
  (ann, bo) = (Viewer { id: "ann", is_staff: false }, Viewer { id: "bo", is_staff: false })
  day = time.date(Moment.epoch())
  expect salon.vaccinations_due(ann, "rex", day) == ["rabies"]
  expect salon.vaccinations_due(bo, "rex", day) fails error.Error { status: 404, .. }
}
