// Helpers that run the protocol's lines on a State, with no server.
//
// A time in India in March 2027 has a short form, which is the same in requests and in replies.
// @04T10:05:30 is on the 4th. The day is left out if it's the 1st, and the seconds if they're 0, as
// in @10:05. Any other time is written in full.
import time
import server/saved_state
import ./access { Caller }
import ./commands
import ./confirmations { Outcome }
import ./protocol { Command }
import ./queries
import ./state { State }

// The time, for a request that is relative to it: 12:00 in India on 2027-03-01.
pub const noon = Moment.from_seconds(1_803_882_600)

// This is later than the deadline of anything that's sent in the first few days.
pub const departure = "@09T18:30"
pub const due_that_day = "DUE @09T00:00 @10T00:00"

pub type Desk { pub state: State = state.new() }

pub fn Desk.new() -> Desk { Desk {} }

pub fn Desk.request(edit self, caller: Caller, line: Str) -> Text {
  reply = {
    match protocol.parse(caller, expand_times(line), noon) {
      :command(command) => @run(command)
      :query(query) => queries.run(@state, query)
    }
  } catch reason {
    "ERR {reason.name}"
  }

  shorten_times(reply)
}

// The server would refuse a command that broke one of the store's rules.
fn Desk.run(edit self, command: Command) -> Text {
  var tx = saved_state.fake_tx("", noon)
  before = copy @state
  reply = commands.run(edit @state, command)
  saved_state.run_rules(before, @state, edit tx)
  expect tx.broken_rule is none
  reply
}

pub fn Desk.send(edit self, line: Str) -> Text { @request(:gateway("delhi"), line) }

pub fn Desk.report(edit self, line: Str) { expect @send(line) == "OK" }

pub fn Desk.ask(edit self, line: Str) -> Text { @request(:operator("asha"), line) }

// Returns the lines of each page of a list.
pub fn Desk.pages(edit self, request: Str) -> List<List<Text>> {
  var pages = List<List<Text>>(), cursor = ""
  loop {
    lines = @ask("{request} {cursor}").lines().map(line => "{line}")
    pages.push(copy lines[1..])
    cursor = lines[0].words().get(2) else return pages
  }
}

pub fn Desk.outcome(self, id: Str) -> Outcome {
  (@state.confirmations.get(id) else panic("there's no such confirmation")).outcome()
}

// Each choice is another order of three reports.
pub fn desk_after_any_order(reports: [Text]) -> Desk {
  var desk = Desk()
  (first, step) = (each(0..3), each(1, 2))
  for n in 0..3 { desk.report(reports[(first + n * step) % 3]) }
  desk
}

// ## Times

// The time that's this many seconds after 10:00 on the 1st.
pub fn after_ten(seconds: Int) -> Text {
  shorten_times(time.Timestamp.of(noon - 2h + 1s * seconds).format_with_offset(330))
}

fn expand_times(line: Str) -> Text { line.words().map(word => expand_time(word)).join(" ") }

fn expand_time(word: Str) -> Text {
  short = word.strip_prefix("@") else return word
  day = if short.has('T') { "" } else { "01T" }
  seconds = if short.count(":") == 2 { "" } else { ":00" }
  "2027-03-{day}{short}{seconds}+05:30"
}

fn shorten_times(text: Str) -> Text {
  pieces = text.split_text("2027-03-").list()
  var shortened: Text = pieces[0]
  for piece in pieces[1..] {
    (day_and_time, rest) = piece.cut_text("+05:30")
    shortened.add("@{day_and_time.trim_prefix("01T").trim_suffix(":00")}")
    shortened.add(rest else panic("replies are in Indian time"))
  }

  shortened
}
