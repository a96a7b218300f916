// Whether a pet's vaccinations cover a day.
import time { Date }
import ./label { Label }

pub const max_vaccines = 100

pub type Vaccines = List<Label> where it.size <= max_vaccines

// The last day on which each of a pet's vaccinations is valid.
pub type Records = Map<Label, Date>

pub spec fn is_covered(required: [Label], records: Records, day: Date) -> Bool {
  every vaccine in required { records.get(vaccine) is some(last_day) and day <= last_day }
}

// The required vaccinations that are missing or have expired on that day.
pub fn due(required: [Label], records: Records, day: Date) -> List<Label> {
  claim result.is_empty() == is_covered(required, records, day)

  // An owner is never sent to the vet for something that the salon doesn't ask for.
  claim every vaccine in result { required.has(vaccine) }

  required.filter(vaccine => {
    last_day = records.get(vaccine) else return true
    last_day < day
  })
}
