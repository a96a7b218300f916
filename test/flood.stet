// A salon on the built server, and ways to fill its diary.
import exec
import json { Json }
import tasks
import time { Date, TimeOfDay }
import tzdata
import web { Client }
import zone { LocalTime }
import ./built { enter, Hours, put, Row }

pub data Member { id: Text, client: Client }

pub data Salon {
  zone_name: Setting,
  folder: Setting,
  memory: Setting,
  server: exec.Child,
  manager: Member,
  groomers: List<Member> = [],
  today: Date,
}

pub data Abilities is Json {
  coats: List<Text> = ["short", "long", "double", "curly", "wire", "hairless", "feathered"],
  sizes: List<Text> = ["small", "medium", "large", "giant"],
  handling: List<Text> = ["biting", "anxious", "elderly", "young", "medical"],
}

pub data Pet is Json {
  name: Text = "Rex",
  kind: Text = "dog",
  coat: Text = "short",
  size: Text = "small",
  handling: List<Text> = [],
  version: Int? = none,
}

pub data Booking is Json { id: Text, day: Text, stage: Text, groomer: Text?, held_for: Text? }
pub data Page is Json { bookings: List<Booking>, next: Text? }
data FreeTimes is Json { starts: List<Moment> }

fn member(path: Url, name: Str) -> Member {
  (id, client) = enter(path, name)
  Member { id, client }
}

pub fn join(name: Str) -> Member { member("/join", name) }

// Its groomers are qualified for everything, and have no hours yet.
pub fn open(zone_name: Setting, folder: Setting, groomers: Int, memory: Setting = "2G") -> Salon {
  server = built.start(zone_name, folder, memory)
  manager = member("/login", "manager")
  var salon = Salon { zone_name, folder, memory, server, manager, today: time.date(Clock.now()) }
  for number in 0..groomers {
    groomer = join("groomer{number}")
    salon.set_abilities(groomer, Abilities {})
    salon.groomers.push(groomer)
  }

  salon
}

pub fn Salon.kill(self) { _ = exec.stop(@server, :kill, 0s) }

pub fn Salon.restart(edit self) {
  @kill()
  @server = built.start(@zone_name, @folder, @memory)
}

pub fn nine_to_five() -> Hours { built.every_day([("09:00", "17:00")]) }

pub fn Salon.set_hours(self, groomer: Member, hours: Hours) {
  put(@manager.client, "/groomers/{groomer.id}/hours", json.encode(hours))
}

pub fn Salon.set_abilities(self, groomer: Member, abilities: Abilities) {
  put(@manager.client, "/groomers/{groomer.id}", json.encode(abilities))
}

pub fn Salon.let_go(self, groomer: Member) {
  _ = @manager.client.request("/groomers/{groomer.id}", web.Request { method: "DELETE" })
}

pub fn Salon.close(self, member: Member) {
  _ = @manager.client.post("/members/{member.id}/close", :empty)
}

pub fn Salon.date_in(self, days: Int) -> Date { @today.plus_days(days) else panic("it's soon") }

pub fn Member.add_pet(self, pet: Pet = Pet {}) -> Text {
  @client.post_json<Row>("/pets", json.encode(pet)).id
}

pub fn Member.edit_pet(self, id: Str, pet: Pet) { put(@client, "/pets/{id}", json.encode(pet)) }

// Returns the booking's id.
pub fn Member.book(self, pet: Str, starts: Moment) -> Text {
  wish = json.object().put("pet", pet).put("starts", starts)
  @client.post_json<Row>("/bookings", wish.finish()).id
}

pub fn Member.free_times(self, pet: Str, day: Date) -> List<Moment> {
  @client.get_json<FreeTimes>("/pets/{pet}/free-times?day={day}").starts
}

// A page of the bookings that the member may see, as large as a page can be.
pub fn Member.page(self, only_uncovered: Bool = false, from: Str = "") -> Page {
  @client.get_json<Page>("/bookings?uncovered={only_uncovered}&limit=200&from={from}")
}

// Books a new dog at that hour on each of the next days, and returns the dog's id.
pub fn Salon.book_daily(self, owner: Member, hour: Int, days: Int, dog: Pet = Pet {}) -> Text {
  salon_zone = tzdata.load(@zone_name) else panic("that's a time zone")
  time_of_day = TimeOfDay.from_ms_since_midnight((1h * hour).ms())
  pet = owner.add_pet(dog)
  starts = List.filled_by(days, day => {
    shown = LocalTime { date: @date_in(day + 1), time: time_of_day }
    :unique(moment) = salon_zone.to_moment(shown) else panic("the clocks don't change then")
    moment
  })

  _ = tasks.map_index(days, max_tasks: 64, day => owner.book(pet, starts[day]))
  pet
}

pub fn Salon.bookings(self, only_uncovered: Bool = false) -> List<Booking> {
  var all = List<Booking>(), from = ""
  loop {
    page = @manager.page(only_uncovered, from)
    all.append(page.bookings)
    from = page.next else return all
  }
}

// Sends the groomer's hours again and again, which has to hold more each time, until all are held.
pub fn Salon.hold_the_rest(self, groomer: Member, hours: Hours) {
  var left = @bookings(only_uncovered: true).size
  while left > 0 {
    @set_hours(groomer, hours)
    still_left = @bookings(only_uncovered: true).size
    if still_left >= left { panic("sending hours again held no more bookings") }
    left = still_left
  }
}
