import ./senders { Sender }

fn datagram(kind: u8 = 2, started: Int = 1000, sent: Int = 5000, lag: Int = 300) -> List<u8> {
  var sender = Sender { id: 7, started, sequence: 9 }
  sender.datagram(kind, sent, lag, [1, 2])
}

test "a header is read field by field" {
  expect parse(datagram()) == Datagram {
    run: RunId { switch: 7, started: 1000 },
    sequence: 9,
    sent: 5000,
    reported_until: 4700,
    kind: :records,
    body: [1, 2],
  }
}

test "a header that's cut short, or of another format or kind, is refused" {
  expect parse(datagram()[..each(0..32)]) is none
  expect parse(datagram().replace("TC1", "TC2")) is none
  expect parse(datagram(kind: 3)) is none
}

test "a heartbeat has no body" {
  expect parse(datagram(kind: 0)) is none
  expect parse(datagram(kind: 0)[..32])?.kind == :heartbeat
}

test "times have to be in order, and in range" {
  expect parse(datagram(lag: 4000))?.reported_until == 1000
  expect parse(datagram(lag: 4001)) is none
  expect parse(datagram(started: 5001, lag: 0)) is none
  expect parse(datagram(sent: Int.max_value())) is none
}
