// Helpers that run the protocol's lines on a State, with no server.
import server/saved_state
import ./access { Caller }
import ./commands
import ./confirmations { Outcome }
import ./protocol { Command }
import ./queries
import ./state { State }

// The time, for a request that is relative to it: 12:00 in India on 2027-03-01.
const noon = Moment.from_seconds(1_803_882_600)

// A word such as @10:05 stands for that time in India on 2027-03-01, in requests and in replies.
// A request can also give a day of that month and the seconds, as in @04T10:05:30.
pub type Desk { pub state: State = state.new() }

pub fn Desk.new() -> Desk { Desk {} }

pub fn Desk.request(edit self, caller: Caller, line: Str) -> Text {
  reply = {
    match protocol.parse(caller, expand_times(line), noon) {
      :command(command) => @run(command)
      :query(query) => queries.run(@state, query)
    }
  } catch reason {
    "ERR {reason.name}"
  }

  reply.replace("2027-03-01T", "@").replace(":00+05:30", "")
}

// The server would refuse a command that broke one of the store's rules.
fn Desk.run(edit self, command: Command) -> Text {
  var tx = saved_state.fake_tx("", noon)
  before = copy @state
  reply = commands.run(edit @state, command)
  saved_state.run_rules(before, @state, edit tx)
  expect tx.broken_rule is none
  reply
}

pub fn Desk.report(edit self, line: Str) { expect @request(:gateway("delhi"), line) == "OK" }

pub fn Desk.ask(edit self, line: Str) -> Text { @request(:operator("asha"), line) }

// Returns the lines of each page of a list.
pub fn Desk.pages(edit self, request: Str) -> List<List<Text>> {
  var pages = List<List<Text>>(), cursor = ""
  loop {
    lines = @ask("{request} {cursor}").lines().map(line => "{line}")
    pages.push(copy lines[1..])
    cursor = lines[0].words().get(2) else return pages
  }
}

pub fn Desk.outcome(self, id: Str) -> Outcome {
  (@state.confirmations.get(id) else panic("there's no such confirmation")).outcome()
}

fn expand_times(line: Str) -> Text { line.words().map(word => expand_time(word)).join(" ") }

fn expand_time(word: Str) -> Text {
  time = word.strip_prefix("@") else return word
  if time.has('T') { "2027-03-{time}+05:30" } else { "2027-03-01T{time}:00+05:30" }
}
