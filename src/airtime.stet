// How long transmissions hold the channel. Amounts are kept in bytes, so that totals are exact.
import ./radio { Greeting }

const bytes_per_second = 150  // 1,200 bits a second
const header_bytes = 12       // A greeting's has its sender's power, and whether it's low.
const bytes_per_neighbor = 3  // an address, which list it's in, and whether it's a repeater

pub fn message_bytes(text: Str) -> Int { header_bytes + text.size }

pub fn greeting_bytes(greeting: Greeting) -> Int {
  neighbors = greeting.one_way.size + greeting.unconfirmed.size + greeting.two_way.size
  header_bytes + bytes_per_neighbor * neighbors
}

pub fn seconds(bytes: i128) -> F64 { F64(bytes) / F64(bytes_per_second) }

expect seconds(message_bytes("Water at the café")) == 0.2

expect greeting_bytes(Greeting {
  sender: 0,
  power: :backup,
  one_way: [1],
  unconfirmed: [4],
  two_way: [2, 3],
  repeaters: [2],
}) == 24
