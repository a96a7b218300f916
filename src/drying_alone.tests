// Pets that are found to have a vaccination due once they're in the salon.
import tasks
import server/scenarios { move_clock }
import ./desk { book_new_pet, PetForm, require_vaccines, vaccinate, Visit }
import ./salons { Salon }
import ./today { at, with_salon }

with scenarios

const alone: Str = "409 must_dry_alone"
const rabies: Str = `["rabies"]`

test "a dog whose vaccination is found to have lapsed dries alone" {
  with_salon(salon => {
    gil = salon.gil.client
    expect require_vaccines(salon.manager, "dog", ["rabies"]) == "200"
    (a, b) = (book_new_pet(salon.ann, at("10:00")), book_new_pet(salon.ann, at("12:00")))
    for visit in [a, b] {
      expect vaccinate(gil, visit.pet, "rabies", "2027-03-01") == "200"
      salon.gil.bathe(visit.booking)
    }

    expect salon.gil.try_to_put_in("left", b.booking) == "200"
    expect vaccinate(gil, a.pet, "rabies", "2027-02-28") == "200"
    expect salon.gil.try_to_put_in("left", a.booking) == alone
      and salon.gil.try_to_put_in("right", a.booking) == "200"
    for client in [gil, salon.ann] {
      expect client.get(a.booking).json_at("vaccinations_due") == rabies
    }

    expect salon.gil.try_to_put_in("right", b.booking) == alone
      and gil.get(b.booking).text_at("cage") == "left"
    expect vaccinate(gil, a.pet, "rabies", "2027-03-01") == "200"
    expect salon.gil.try_to_put_in("right", b.booking) == "200"
  })
}

test "a newly required vaccination uncages no animal, but one that's taken out can't go back" {
  with_salon(salon => {
    (a, b) = (book_new_pet(salon.ann, at("10:00")), book_new_pet(salon.ann, at("12:00")))
    cat = book_new_pet(salon.ann, at("14:00"), PetForm { kind: "cat" })
    for visit in [a, b, cat] { salon.gil.bathe(visit.booking) }
    for visit in [a, b] {
      expect salon.gil.try_to_put_in("left", visit.booking) == "200"
    }

    expect require_vaccines(salon.manager, "dog", ["rabies"]) == "200"
    for visit in [a, b] {
      shown = salon.ann.get(visit.booking)
      expect shown.text_at("cage") == "left" and shown.json_at("vaccinations_due") == rabies
    }

    expect salon.gil.try_to_put_in("left", cat.booking) == "409 incompatible"
    expect salon.gil.client.delete("{a.booking}/cage").status() == 200
    expect salon.gil.try_to_put_in("left", a.booking) == alone
    expect salon.gil.client.post("{a.booking}/finish", "").json_at("vaccinations_due") == "[]"
  })
}

// Dogs need rabies, and two that have it through today have been bathed.
fn two_bathed_dogs(salon: Salon) -> List<Visit> {
  expect require_vaccines(salon.manager, "dog", ["rabies"]) == "200"
  ["10:00", "12:00"].map(starts => {
    visit = book_new_pet(salon.ann, at(starts))
    expect vaccinate(salon.manager, visit.pet, "rabies", "2027-03-01") == "200"
    salon.gil.bathe(visit.booking)
    visit
  })
}

test "removing a vaccination uncages no animal, and a full cage is refused as that" {
  with_salon(salon => {
    dogs = two_bathed_dogs(salon)
    for dog in dogs { expect salon.gil.try_to_put_in("left", dog.booking) == "200" }
    expect salon.manager.delete("/pets/{dogs[0].pet}/vaccinations/rabies").status() == 204
    for dog in dogs {
      expect salon.gil.try_to_put_in("left", dog.booking) == alone
      expect salon.ann.get(dog.booking).text_at("cage") == "left"
    }

    expect desk.set_cage(salon.manager, "right", 1) == "200"
    for _ in 0..2 {
      expect salon.gil.try_to_put_in("right", dogs[0].booking) == "200"
    }

    expect salon.gil.try_to_put_in("right", dogs[1].booking) == "409 cage_full"
  })
}

test "what's due is judged for the booking's day, even if the pet has stayed overnight" {
  with_salon(salon => {
    dogs = two_bathed_dogs(salon)
    move_clock(24h)
    for dog in dogs {
      expect salon.gil.put_in("left", dog.booking).json_at("vaccinations_due") == "[]"
    }
  })
}

test "a canceled booking has no vaccinations due" {
  with_salon(salon => {
    expect require_vaccines(salon.manager, "dog", ["rabies"]) == "200"
    booking = book_new_pet(salon.ann, at("10:00")).booking
    expect salon.ann.get(booking).json_at("vaccinations_due") == rabies
    expect salon.ann.post("{booking}/cancel", "").json_at("vaccinations_due") == "[]"
  })
}

test "of two dogs that are put in an empty cage at once, one gets it if either has to dry alone" {
  with_salon(salon => {
    dogs = two_bathed_dogs(salon)
    expect vaccinate(salon.manager, dogs[0].pet, "rabies", "2027-02-28") == "200"
    outcomes = simulate(
      only: [],
      () => tasks.map_index(2, i => salon.gil.try_to_put_in("left", dogs[i].booking)),
    )
    expect outcomes.sorted() == ["200", alone]
  })
}
