// The messages of a call. Each is a JSON object on a line of its own, and "type" says which it is.
import json { Json }
import ./booking { Demand }

pub type FlightName = Text
  where 1 <= it.size <= 64 and it.bytes.all(byte => byte is '!'..='~'),
    "must be 1 to 64 ASCII characters, with no spaces"

pub type Request = open(Open) | end
pub Request is Json { tag = :member("type") }

pub data Open { token: Text, flight: FlightName, demand: Demand }

pub type Reply = opened | ended | error(Refusal)
pub Reply is Json { tag = :member("type") }

pub type Code =
  | bad_message
  | bad_token
  | not_open
  | already_open
  | flight_in_use
  | try_later
  | shutting_down

// Why a request wasn't carried out. The code is for programs, and the message is for people.
pub data Refusal { code: Code, message: Text }

pub fn parse(line: [u8]) -> Request {
  json.decode_strict<Request>(line, accepts_non_finite: false) catch e {
    fail Refusal { code: :bad_message, message: e.public_message() }
  }
}

pub fn Reply.line(self) -> Text { json.encode(self) + "\n" }
