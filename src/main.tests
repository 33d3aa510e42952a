// These tests run the real main on a simulated network, disk and clock, which starts on 2027-03-01
// just after 09:00 UTC.
import server/scenarios { close, move_clock, power_loss, start, write_bytes }

with scenarios

// The scenario starts with the connections "gateway" and "operator" signed in.
fn with_server(scenario: fn()) {
  scenarios.run(
    main,
    settings: [
      "--listen",
      "127.0.0.1:8090",
      "GATEWAY_TOKENS=delhi:delhi-0123456789abcdef,mumbai:mumbai-0123456789abcdef",
      "OPERATOR_TOKENS=asha:asha-0123456789abcdef",
    ],
    () => {
      sign_in_both()
      scenario()
    },
  )
}

fn sign_in(connection: Str, role: Str, name: Str) {
  expect send(connection, "AUTH {role} {name}-0123456789abcdef") == "OK"
}

fn sign_in_both() {
  sign_in("gateway", "gateway", "delhi")
  sign_in("operator", "operator", "asha")
}

fn reconnect() {
  for connection in ["gateway", "operator"] { close(connection) }
  sign_in_both()
}

// Sends a request on the named connection, which stays open. Returns the reply, which is empty if
// there wasn't one.
fn send(connection: Str, request: Str) -> Text {
  write_bytes(connection, "{request}\n", 10s).bytes().utf8_lossy().trim_end()
}

test "a booking keeps its earliest departure, through a power failure" {
  with_server(() => {
    for day in ["03", "02", "04"] {
      expect send("gateway", "BOOKED pnr 2027-03-{day}T12:00:00Z") == "OK"
    }

    power_loss()
    start([])
    reconnect()
    expect send("operator", "SHOW pnr")
      == "OK 1\npnr 2027-03-02T17:30:00+05:30 unsent attempts=0 doubts=0"
    expect send("operator", "SHOW other") == "ERR missing"
  })
}

test "a line that isn't a command closes the connection, and the lines after it aren't run" {
  with_server(() => {
    reply = write_bytes("gateway", "HELLO\nBOOKED pnr 2027-03-02T12:00:00Z\n", 1s)
    expect reply.bytes() == "ERR unknown\n"
    expect reply.is_closed()
    expect send("operator", "SHOW pnr") == "ERR missing"
  })
}

test "a line that's too long closes the connection" {
  with_server(() => {
    reply = write_bytes("gateway", "BOOKED {"x".repeat(2000)}\n", 1s)
    expect reply.bytes() == "ERR long\n"
    expect reply.is_closed()
  })
}

test "nothing is run without the right token" {
  with_server(() => {
    first_line = each(
      "BOOKED pnr 2027-03-02T12:00:00Z",
      "AUTH gateway wrong",
      "AUTH gateway asha-0123456789abcdef",
      "AUTH operator delhi-0123456789abcdef",
    )
    reply = write_bytes("stranger", "{first_line}\nBOOKED pnr 2027-03-02T12:00:00Z\n", 1s)
    expect reply.bytes() == "ERR denied\n"
    expect reply.is_closed()
    expect send("operator", "SHOW pnr") == "ERR missing"
  })
}

test "a gateway can't read, and an operator can't report" {
  with_server(() => {
    expect send("gateway", "SHOW pnr") == "ERR denied"
    expect send("operator", "BOOKED pnr 2027-03-02T12:00:00Z") == "ERR denied"
  })
}

test "a passenger comes onto the list as departure approaches" {
  with_server(() => {
    expect send("gateway", "BOOKED pnr 2027-03-01T12:00:00Z") == "OK"
    expect send("operator", "DUE now +2h") == "OK 0"
    move_clock(90m)
    expect send("operator", "DUE now +2h")
      == "OK 1\npnr 2027-03-01T17:30:00+05:30 unsent attempts=0 doubts=0"
  })
}

test "a cursor still works once the clock has moved on" {
  with_server(() => {
    for n in 100..201 {
      expect send("gateway", "BOOKED pnr{n} 2027-03-01T10:00:00Z") == "OK"
    }

    first_page = send("operator", "DUE now +2h")
    ["OK", "100", cursor] = first_page.lines()[0].words().list()[..] else panic("there's no cursor")
    move_clock(5m)
    expect send("operator", "DUE now +2h {cursor}").starts_with("OK 1\npnr200 ")
  })
}
