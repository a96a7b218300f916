// Pets that are found to have a vaccination due once they're in the salon.
import server/scenarios
import ./desk { PetForm, require_vaccines, vaccinate }
import ./today { with_salon }

with scenarios

const alone: Str = "409 must_dry_alone"
const rabies: Str = `["rabies"]`

test "a dog whose vaccination is found to have lapsed dries alone" {
  with_salon(salon => {
    gil = salon.gil.client
    expect require_vaccines(salon.manager, "dog", ["rabies"]) == "200"
    (a, b) = (salon.book("10:00"), salon.book("12:00"))
    for visit in [a, b] {
      expect vaccinate(gil, visit.pet, "rabies", "2027-03-01") == "200"
      salon.bathe(visit)
    }

    expect salon.put_in("left", b) == "200"
    expect vaccinate(gil, a.pet, "rabies", "2027-02-28") == "200"
    expect salon.put_in("left", a) == alone and salon.put_in("right", a) == "200"
    for client in [gil, salon.ann] {
      expect client.get(a.booking).json_at("vaccinations_due") == rabies
    }

    expect salon.put_in("right", b) == alone and gil.get(b.booking).text_at("cage") == "left"
    expect vaccinate(gil, a.pet, "rabies", "2027-03-01") == "200"
    expect salon.put_in("right", b) == "200"
  })
}

test "a newly required vaccination moves no animal, but one that's taken out can't go back" {
  with_salon(salon => {
    (a, b) = (salon.book("10:00"), salon.book("12:00"))
    cat = salon.book("14:00", PetForm { kind: "cat" })
    for visit in [a, b, cat] { salon.bathe(visit) }
    for visit in [a, b] { expect salon.put_in("left", visit) == "200" }

    expect require_vaccines(salon.manager, "dog", ["rabies"]) == "200"
    for visit in [a, b] {
      shown = salon.ann.get(visit.booking)
      expect shown.text_at("cage") == "left" and shown.json_at("vaccinations_due") == rabies
    }

    expect salon.put_in("left", cat) == "409 incompatible"
    expect salon.gil.client.delete("{a.booking}/cage").status() == 200
    expect salon.put_in("left", a) == alone
    expect salon.gil.client.post("{a.booking}/finish", "").json_at("vaccinations_due") == "[]"
  })
}
