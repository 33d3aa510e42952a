// These tests run the real main on a simulated network, disk and clock, which starts on 2027-03-01
// just after 09:00 UTC.
import fake_net
import tasks
import server/scenarios { close, move_clock, power_loss, set_disk_fault, start, wait, write_bytes }

with scenarios

// The scenario starts with the connections "gateway" and "operator" signed in.
fn with_server(scenario: fn()) {
  scenarios.run(
    main,
    settings: [
      "--listen",
      "127.0.0.1:8090",
      "GATEWAY_TOKENS=delhi:delhi-0123456789abcdef,mumbai:mumbai-0123456789abcdef",
      "OPERATOR_TOKENS=asha:asha-0123456789abcdef",
    ],
    () => {
      sign_in_both()
      scenario()
    },
  )
}

fn sign_in(connection: Str, role: Str, name: Str) {
  expect send(connection, "AUTH {role} {name}-0123456789abcdef") == "OK"
}

fn sign_in_both() {
  sign_in("gateway", "gateway", "delhi")
  sign_in("operator", "operator", "asha")
}

fn reconnect() {
  for connection in ["gateway", "operator"] { close(connection) }
  sign_in_both()
}

fn restart() {
  start([])
  reconnect()
}

fn lose_power_and_restart() {
  power_loss()
  restart()
}

// Sends a request on the named connection, which stays open. Returns the reply, which is empty if
// there wasn't one.
fn send(connection: Str, request: Str) -> Text {
  write_bytes(connection, "{request}\n", 10s).bytes().utf8_lossy().trim_end()
}

// Sends the requests at the same time, in every order that the simulation finds, and returns their
// replies. Each is a caller's name and a line, and has a connection of its own.
fn race(role: Str, requests: [(Str, Text)]) -> List<Text> {
  for n, (name, _) in requests { sign_in("racer{n}", role, name) }
  simulate(only: [], () => tasks.map_index(requests.size, n => send("racer{n}", requests[n].1)))
}

test "a booking keeps its departure times, through a power failure" {
  with_server(() => {
    for day in ["03", "02", "03"] {
      expect send("gateway", "BOOKED pnr 2027-03-{day}T12:00:00Z") == "OK"
    }

    lose_power_and_restart()
    expect send("operator", "SHOW pnr")
      == "OK 1\npnr 2027-03-02T17:30:00+05:30,2027-03-03T17:30:00+05:30 unsent attempts=0 doubts=0"
    expect send("operator", "SHOW other") == "ERR missing"
  })
}

test "a line that isn't a command closes the connection, and the lines after it aren't run" {
  with_server(() => {
    reply = write_bytes("gateway", "HELLO\nBOOKED pnr 2027-03-02T12:00:00Z\n", 1s)
    expect reply.bytes() == "ERR unknown\n"
    expect reply.is_closed()
    expect send("operator", "SHOW pnr") == "ERR missing"
  })
}

test "a line that's too long closes the connection" {
  with_server(() => {
    reply = write_bytes("gateway", "BOOKED {"x".repeat(2000)}\n", 1s)
    expect reply.bytes() == "ERR long\n"
    expect reply.is_closed()
  })
}

test "nothing is run without the right token" {
  with_server(() => {
    first_line = each(
      "BOOKED pnr 2027-03-02T12:00:00Z",
      "AUTH gateway wrong",
      "AUTH gateway asha-0123456789abcdef",
      "AUTH operator delhi-0123456789abcdef",
    )
    reply = write_bytes("stranger", "{first_line}\nBOOKED pnr 2027-03-02T12:00:00Z\n", 1s)
    expect reply.bytes() == "ERR denied\n"
    expect reply.is_closed()
    expect send("operator", "SHOW pnr") == "ERR missing"
  })
}

// Sends one line on a new connection. A scene's own clients are local, and so are never limited.
fn send_from_internet(request: Str) -> Text {
  fake_net.at("93.184.0.1")
  :ok(socket) = Net.connect("127.0.0.1", 8090) else panic("the server is listening")
  expect Net.write(socket, "{request}\n") is :sent

  var reply = List<u8>()
  expect Net.read(socket, edit reply, 64) is :ok(_)
  reply.utf8_lossy().trim_end()
}

test "an address that keeps guessing is told to wait, and a real token still works from there" {
  with_server(() => {
    for n in 0..30 {
      expect send_from_internet("AUTH operator {n}") == "ERR denied"
    }

    expect send_from_internet("AUTH operator 30") == "ERR busy"
    expect send_from_internet("AUTH operator asha-0123456789abcdef") == "OK"
  })
}

test "no token reaches the log or the disk, even when it's sent in the wrong place" {
  with_server(() => {
    since = scenarios.checkpoint()
    token = "asha-0123456789abcdef"
    sign_in("second", "operator", "asha")
    expect send("gateway", "BOOKED pnr 2027-03-02T12:00:00Z") == "OK"
    expect send("stranger", "AUTH gateway {token}") == "ERR denied"
    expect send("operator", "AUTH operator {token}") == "ERR unknown"
    start([])
    expect since.places_reached("0123456789abcdef") == []
    expect scenarios.count_files_containing("0123456789abcdef") == 0
  })
}

test "a gateway can't read, and an operator can't report" {
  with_server(() => {
    expect send("gateway", "SHOW pnr") == "ERR denied"
    expect send("operator", "BOOKED pnr 2027-03-02T12:00:00Z") == "ERR denied"
  })
}

test "a passenger comes onto the list as departure approaches" {
  with_server(() => {
    expect send("gateway", "BOOKED pnr 2027-03-01T12:00:00Z") == "OK"
    expect send("operator", "DUE now +2h") == "OK 0"
    move_clock(90m)
    expect send("operator", "DUE now +2h")
      == "OK 1\npnr 2027-03-01T17:30:00+05:30 unsent attempts=0 doubts=0"
  })
}

fn cursor_of(request: Str) -> Text {
  reply = send("operator", request)
  ["OK", "100", cursor] = reply.lines()[0].words().list()[..] else panic("there's no cursor")
  cursor
}

test "a cursor still works once the clock has moved on" {
  with_server(() => {
    for n in 100..201 {
      expect send("gateway", "BOOKED pnr{n} 2027-03-01T10:00:00Z") == "OK"
    }

    cursor = cursor_of("DUE now +2h")
    move_clock(5m)
    expect send("operator", "DUE now +2h {cursor}").starts_with("OK 1\npnr200 ")
  })
}

// The confirmation has one part, and its identifier is 7.
fn sent(id: Str) -> Text {
  "SENT {id} 2027-03-01T12:00:00Z 1 1/1 jio 7 2027-03-01T09:00:00Z"
}

const delivery = "RECEIPT jio 7 DELIVRD 2027-03-01T09:00:05Z -"

// Returns a confirmation's outcome and counts, or the error.
fn summary(id: Str) -> Text {
  reply = send("operator", "SHOW {id}")
  line = reply.lines().get(1) else return reply
  line.words().list()[2..].join(" ")
}

test "lines that are sent together are answered in order, and a rejected one spoils no other" {
  with_server(() => {
    lines: List<Text> = [
      delivery,
      sent("a"),
      sent("a").replace("1/1", "1/2"),
      sent("a"),
      "SENT a",
      "SHOW a",
      sent("a"),
    ]
    expect send("gateway", lines.join(each("\n", "\r\n")))
      == "OK\nOK\nERR conflict\nOK\nERR args\nERR denied\nOK"
    expect summary("a") == "failed attempts=1 doubts=0"
    expect send("operator", "SHOW a")
      .contains(" parts=1 disputed\npart 1 jio 7 2027-03-01T14:30:00+05:30 delivered\n")
  })
}

test "a line that's cut off isn't run" {
  with_server(() => {
    expect write_bytes("gateway", "{sent("a")}\n{delivery}", 1s).bytes() == "OK\n"
    close("gateway")
    expect summary("a") == "pending attempts=1 doubts=0"
  })
}

test "when two gateways and a receipt race for one identifier, neither is confirmed" {
  with_server(() => {
    reports: List<(Str, Text)> = [("delhi", sent("a")), ("mumbai", sent("b")), ("delhi", delivery)]
    expect race("gateway", reports) == ["OK", "OK", "OK"]
    for id in ["a", "b"] { expect summary(id) == "pending attempts=1 doubts=1" }
  })
}

test "when two numbers of parts race for one attempt, it's disputed whichever wins" {
  with_server(() => {
    reports: List<(Str, Text)> = [
      ("delhi", sent("a")),
      ("delhi", sent("a").replace("1/1 jio 7", "2/2 jio 8")),
      ("delhi", delivery),
    ]
    replies = race("gateway", reports)
    expect replies == ["OK", "ERR conflict", "OK"] or replies == ["ERR conflict", "OK", "OK"]
    expect summary("a") == "failed attempts=1 doubts=0"
  })
}

// The proofs take it on trust that the index on disk finds these receipts.
test "after a restart, records of sending reach a saved receipt from either end of its times" {
  with_server(() => {
    (submitted_at, too_early, first, last, too_late) = each(
      ("-", "01T08:57:59", "01T08:58:00", "04T09:02:00", "04T09:02:01"),
      ("2027-03-02T09:00:00Z", "02T08:57:59", "02T08:58:00", "02T09:02:00", "02T09:02:01"),
    )
    expect send("gateway", "RECEIPT jio 7 DELIVRD 2027-03-04T09:00:00Z {submitted_at}") == "OK"
    (one, other) = each((first, last), (last, first))
    for (id, sent_at, a_afterward) in [
      ("a", one, "delivered attempts=1 doubts=0"),
      ("b", too_early, "delivered attempts=1 doubts=0"),
      ("c", too_late, "delivered attempts=1 doubts=0"),
      ("d", other, "pending attempts=1 doubts=1"),
    ] {
      restart()
      expect send("gateway", sent(id).replace("01T09:00:00", sent_at)) == "OK"
      expect summary("a") == a_afterward
    }
  })
}

test "when two operators decide one doubt at once, only one confirmation gets the receipt" {
  with_server(() => {
    expect send("gateway", "{sent("a")}\n{sent("b")}\n{delivery}") == "OK\nOK\nOK"
    assign = delivery.replace("RECEIPT", "ASSIGN")
    decisions: List<(Str, Text)> = [
      ("asha", "{assign} a delhi/1 1 2027-03-01T09:00:00Z"),
      ("asha", "{assign} b delhi/1 1 2027-03-01T09:00:00Z"),
    ]
    expect race("operator", decisions) == ["OK", "OK"]
    expect [summary("a"), summary("b")].sorted()
      == ["delivered attempts=1 doubts=0", "pending attempts=1 doubts=0"]
  })
}

test "a report that can't be saved isn't acknowledged" {
  with_server(() => {
    set_disk_fault(:full)
    expect send("gateway", sent("a")) == "ERR down"
    expect summary("a") == "ERR missing"

    set_disk_fault(:ok)
    reconnect()
    expect send("gateway", sent("a")) == "OK"
  })
}

// A write whose connection was lost may still be on its way to the disk, and could land between two
// questions. One that got OK has to be there at once.
fn let_settle(reply: Str) {
  if reply != "OK" { wait(30s) }
}

test "a report whose connection is lost during a slow sync is saved whole" {
  with_server(() => {
    expect send("gateway", "{sent("a")}\n{delivery}") == "OK\nOK"
    set_disk_fault(:slow(2s))
    expect write_bytes("gateway", "{sent("b")}\n", 100ms).bytes().is_empty()
    close("gateway")
    expect summary("a") == "delivered attempts=1 doubts=0" and summary("b") == "ERR missing"

    let_settle("")
    for id in ["a", "b"] { expect summary(id) == "pending attempts=1 doubts=1" }
  })
}

// This runs many times, each with a different fault inside `simulate`: a crash, a power loss, a
// full disk or a failed sync, at each write and sync in turn.
test "whatever fails, a report is saved whole or not at all, and an acknowledged one is kept" {
  with_server(() => {
    expect send("gateway", "{sent("a")}\n{delivery}") == "OK\nOK"
    reply = simulate(() => send("gateway", sent("b")))

    let_settle(reply)
    reconnect()
    doubted = "pending attempts=1 doubts=1"
    was_saved = summary("a") == doubted and summary("b") == doubted
    was_dropped = summary("a") == "delivered attempts=1 doubts=0" and summary("b") == "ERR missing"
    expect was_saved or (was_dropped and reply != "OK")

    // A gateway that isn't sure sends it again.
    expect send("gateway", sent("b")) == "OK"
    lose_power_and_restart()
    expect summary("a") == doubted and summary("b") == doubted
    expect send("operator", "CARRIERS -1h +1h").contains("jio sent=2 delivered=0 ")
  })
}

test "whatever fails, a conflict that was answered keeps its passenger on the list" {
  set_time_limit(120s)
  with_server(() => {
    expect send("gateway", "{sent("a")}\n{delivery}") == "OK\nOK"
    second_part = "SENT a 2027-03-01T13:00:00Z 1 2/2 jio 8 2027-03-01T09:00:00Z"
    reply = simulate(() => send("gateway", second_part))
    if reply != "ERR conflict" {
      reconnect()
      expect send("gateway", second_part) == "ERR conflict"
    }

    lose_power_and_restart()
    expect send("operator", "DUE 2027-03-01T00:00:00Z 2027-03-02T00:00:00Z")
      == "OK 1\na 2027-03-01T17:30:00+05:30 failed attempts=1 doubts=0"
    expect send("operator", "SHOW a").lines()[2..4].join("\n")
      == "attempt delhi/1 parts=1 disputed\npart 1 jio 7 2027-03-01T14:30:00+05:30 delivered"
    expect send("operator", "CARRIERS -1h +1h").contains("jio sent=1 delivered=1 failed=0 ")
  })
}

// The repeat changes nothing, but its OK still has to wait for the first copy to reach the disk.
test "whatever fails, a report that two connections send at once is kept if either is told OK" {
  with_server(() => {
    sign_in("relay", "gateway", "delhi")
    replies = simulate(() => tasks.map(["gateway", "relay"], name => send(name, sent("a"))))

    lose_power_and_restart()
    expect summary("a") == "pending attempts=1 doubts=0"
      or (summary("a") == "ERR missing" and not replies.has("OK"))
  })
}

// The receipt starts out as a's, by an earlier decision, so replacing that changes several rows.
test "whatever fails, a decision is saved whole or not at all, and an acknowledged one is kept" {
  set_time_limit(120s)
  with_server(() => {
    receipt = delivery.trim_prefix("RECEIPT ")
    expect send("gateway", "{sent("a")}\n{sent("b")}\n{delivery}") == "OK\nOK\nOK"
    expect send("operator", "ASSIGN {receipt} a delhi/1 1 2027-03-01T09:00:00Z") == "OK"
    (delivered, pending) = ("delivered attempts=1 doubts=0", "pending attempts=1 doubts=0")
    (decision, b_afterward, shown_as) = each(
      (
        "ASSIGN {receipt} b delhi/1 1 2027-03-01T09:00:00Z",
        delivered,
        "assigned b delhi/1 1 2027-03-01T14:30:00+05:30 by=asha",
      ),
      ("DISMISS {receipt}", pending, "dismissed by=asha"),
    )
    reply = simulate(() => send("operator", decision))

    let_settle(reply)
    reconnect()
    was_saved = summary("a") == pending and summary("b") == b_afterward
    was_dropped = summary("a") == delivered and summary("b") == pending
    expect was_saved or (was_dropped and reply != "OK")

    // After the restart, neither a repeat nor another use of the identifier undoes it.
    expect send("operator", decision) == "OK"
    lose_power_and_restart()
    expect send("gateway", "{delivery}\n{sent("c")}") == "OK\nOK"
    expect summary("a") == pending and summary("b") == b_afterward and summary("c") == pending
    expect send("operator", "SHOW a").ends_with(shown_as)
    expect send("operator", "DOUBTFUL jio") == "OK 0"
  })
}

test "a carrier's identifier that isn't UTF-8 is rejected, and the lines after it are run" {
  with_server(() => {
    lines = concat(["RECEIPT jio 7", [u8(0xe9)], " DELIVRD 2027-03-01T09:00:05Z -\n{sent("a")}\n"])
    expect write_bytes("gateway", lines, 1s).bytes().utf8_lossy() == "ERR bad\nOK\n"
  })
}

// A time in India in March 2027, such as 01T10:00:00.
fn march(time: Str) -> Text { "2027-03-{time}+05:30" }

test "a longer validity pairs one receipt and puts another in doubt, and a restart keeps that" {
  with_server(() => {
    departure = march("09T18:30:00")
    a = "SENT A {departure} 1 1/1 bsnl 7b {march("01T10:00:00")}"
    b = "SENT B {departure} 1 1/1 bsnl 7b {march("02T19:00:00")}"
    expect send("gateway", "{a} 6h\n{b} 6h") == "OK\nOK"
    for done in ["02T19:00:08", "01T16:02:01", "01T16:02:00"] {
      expect send("gateway", "RECEIPT bsnl 7b DELIVRD {march(done)} -") == "OK"
    }

    before = bsnl_answers()
    expect send("gateway", "{a} 30m") == "OK" and bsnl_answers() == before

    expect send("gateway", "{a} 48h") == "OK"
    after = bsnl_answers()
    [unmatched, doubtful, due, shown, figures] = after[..] else panic("there are five")
    expect unmatched == "OK 0"
    expect doubtful == """
      OK 3
      receipt bsnl 7b DELIVRD {march("02T19:00:08")} -
      could_be A delhi/1 1 {march("01T10:00:00")}
      could_be B delhi/1 1 {march("02T19:00:00")}
      """
    expect due == "OK 1\nB {departure} pending attempts=1 doubts=1"
    expect shown.lines()[3].ends_with(" delivered deadline={march("03T10:02:00")}")
    expect figures.contains("bsnl sent=2 delivered=1 ")

    restart()
    expect bsnl_answers() == after
    expect send("gateway", "{a} 6h") == "OK" and bsnl_answers() == after
    expect send("gateway", a) == "OK"
    expect send("operator", "SHOW A").lines()[3].ends_with(" delivered")
  })
}

fn bsnl_answers() -> List<Text> {
  questions: List<Text> = [
    "UNMATCHED bsnl",
    "DOUBTFUL bsnl",
    "DUE {march("09T00:00:00")} {march("10T00:00:00")}",
    "SHOW A",
    "CARRIERS {march("01T00:00:00")} {march("03T00:00:00")}",
  ]
  questions.map(question => send("operator", question))
}

test "when two validities and a receipt race, the longer stands" {
  with_server(() => {
    reports: List<(Str, Text)> = [
      ("delhi", "{sent("a")} 1h"),
      ("delhi", "{sent("a")} 6h"),
      ("delhi", delivery.replace("T09:", "T12:")),
    ]
    expect race("gateway", reports) == ["OK", "OK", "OK"]
    expect send("operator", "SHOW a").contains(" delivered deadline={march("01T20:32:00")}\n")
  })
}

// The reply to DUE for one day of March 2027, in India.
fn due_on(day: Int) -> Text {
  (from, until) = ("{day.zero_pad(2)}T00:00:00", "{(day + 1).zero_pad(2)}T00:00:00")
  send("operator", "DUE {march(from)} {march(until)}")
}

test "a move outlasts a repeat, later reports of the old time and a restart" {
  with_server(() => {
    (was, now) = (march("09T18:30:00"), march("10T06:30:00"))
    sign_in("mumbai", "gateway", "mumbai")
    expect send("gateway", "SENT P1 {was} 1 1/1 jio a {march("01T10:00:00")} 1h") == "OK"
    for name in ["gateway", "mumbai"] { expect send(name, "MOVED P1 {was} {now}") == "OK" }
    expect send("gateway", "BOOKED P1 {was}\nSENT P1 {was} 2 1/1 vi b {march("01T11:05:00")}")
      == "OK\nOK"

    restart()
    line = "P1 {now} pending attempts=2 doubts=0"
    expect due_on(9) == "OK 0" and due_on(10) == "OK 1\n{line}"
    expect send("operator", "SHOW P1").starts_with("OK 6\n{line}\nmoved {was}\nattempt ")
  })
}

test "when two gateways' moves and a booking race, the same times are listed whichever wins" {
  with_server(() => {
    (d, e, f) = (march("09T18:30:00"), march("10T06:30:00"), march("10T09:00:00"))
    is_moved_back = each(false, true)
    reports: List<(Str, Text)> = [
      ("delhi", "MOVED P {d} {e}"),
      ("mumbai", "MOVED P {e} {if is_moved_back { d } else { f }}"),
      ("delhi", "BOOKED P {d}"),
    ]
    expect race("gateway", reports) == ["OK", "OK", "OK"]

    times = if is_moved_back { "{d},{e}" } else { f }
    listed = "OK 1\nP {times} unsent attempts=0 doubts=0"
    expect due_on(10) == listed and due_on(9) == if is_moved_back { listed } else { "OK 0" }
  })
}

test "whatever fails, a move is saved whole or not at all, and an acknowledged one is kept" {
  with_server(() => {
    (was, now) = (march("09T18:30:00"), march("10T06:30:00"))
    expect send("gateway", "BOOKED P {was}") == "OK"
    reply = simulate(() => send("gateway", "MOVED P {was} {now}"))

    lose_power_and_restart()
    days = [due_on(9), due_on(10)]
    was_saved = days == ["OK 0", "OK 1\nP {now} unsent attempts=0 doubts=0"]
    was_dropped = days == ["OK 1\nP {was} unsent attempts=0 doubts=0", "OK 0"]
    expect was_saved or (was_dropped and reply != "OK")
  })
}

fn book_many(prefix: Str, count: Int, departure: Str) {
  lines = List.filled_by(count, n => "BOOKED {prefix}{100 + n} {departure}")
  expect send("gateway", lines.join("\n")) == List.filled(count, "OK").join("\n")
}

test "a cursor continues the request that gave it and no other, through a restart" {
  with_server(() => {
    ninth = "{march("09T00:00:00")} {march("10T00:00:00")}"
    tenth = "{march("10T00:00:00")} {march("11T00:00:00")}"
    at = march("01T10:00:00")
    book_many("d", 6, march("09T18:30:00"))
    book_many("e", 150, march("10T06:30:00"))
    cursor = cursor_of("DUE {tenth}")
    for other in ["DUE {ninth}", "RESEND {tenth} {at}", "DOUBTFUL jio"] {
      expect send("operator", "{other} {cursor}") == "ERR bad"
    }

    expect send("operator", "DUE {tenth} junk") == "ERR bad"
    rest = send("operator", "DUE {tenth} {cursor}")
    expect rest.starts_with("OK 50\ne200 ")
    restart()
    expect send("operator", "DUE {tenth} {cursor}") == rest

    resend_cursor = cursor_of("RESEND {tenth} {at}")
    expect send("operator", "RESEND {ninth} {at} {resend_cursor}") == "ERR bad"
    expect send("operator", "RESEND {tenth} {march("01T10:01:00")} {resend_cursor}")
      .starts_with("OK 50\ne200 ")

    book_many("soon", 150, "2027-03-01T11:00:00Z")
    moving_cursor = cursor_of("DUE now +6h")
    move_clock(1s)
    expect send("operator", "DUE now +6h {moving_cursor}").starts_with("OK 50\nsoon200 ")
  })
}
