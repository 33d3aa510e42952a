// Parses a line into a request. README.md lists the commands.
import time
import ./access { Role }
import ./rejection { Rejection }
import ./reports { ConfirmationId, Time }

pub type Request = report(Report) | query(Query)

pub type Report = | booked(confirmation: ConfirmationId, departure: Time)

pub type Query = | show(confirmation: ConfirmationId)

// Parses a connection's first line, and returns the role and the token.
pub fn parse_sign_in(line: [u8]) -> (Role, Text)? {
  match (try line.utf8()).words().list()[..] {
    ["AUTH", role, token] => (try Role.from_name(role), token)
    else => none
  }
}

pub fn parse(line: [u8]) -> Request {
  text = line.utf8() else fail Rejection.unknown
  match text.words().list()[..] {
    ["BOOKED", id, departure] => :report(:booked(parse_confirmation(id), parse_time(departure)))
    ["SHOW", id] => :query(:show(parse_confirmation(id)))
    [word, ..] if is_command(word) => fail Rejection.args
    else => fail Rejection.unknown
  }
}

fn is_command(word: Str) -> Bool { word is "BOOKED" | "SHOW" }

fn parse_confirmation(word: Str) -> ConfirmationId {
  ConfirmationId.of(word) else fail Rejection.bad
}

fn parse_time(word: Str) -> Time {
  moment = time.parse(word) else fail Rejection.bad
  Time.of(moment) else fail Rejection.bad
}
