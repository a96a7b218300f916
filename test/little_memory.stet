// What an owner is told by a server that has too little memory for any booking.
import json
import web
import ./flood { join, Member }

fn answer_to_booking(owner: Member, starts: Moment) -> Int {
  wish = json.object().put("pet", owner.add_pet()).put("starts", starts).finish()
  request = web.Request { method: "POST", body: :json(wish) }
  :response(reply) = owner.client.send("/bookings", request) else panic("a booking got no answer")
  reply.status
}

fn main() {
  salon = flood.open("UTC", "data", groomers: 0, memory: "48M")
  ann = join("ann")
  if answer_to_booking(ann, Clock.now() + 1h) != 507 or not ann.page().bookings.is_empty() {
    panic("a booking took the memory that's kept for the manager")
  }

  if answer_to_booking(ann, Clock.now() - 1h) != 400 {
    panic("a booking in the past wasn't refused as that")
  }

  salon.kill()
}
