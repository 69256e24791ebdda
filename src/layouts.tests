import ./senders { Order, Record, Sender, layout_body }

fn datagram(kind: u8, body: [u8]) -> Datagram {
  var sender = Sender { id: 7, started: 1000 }
  datagrams.parse(sender.datagram(kind, 1200, 0, body)) else panic("the header is valid")
}

fn layout_of(fields: [u8], sampling_rate: u32 = 1) -> Layout? {
  parse(datagram(1, layout_body(fields, sampling_rate)))
}

fn decoded(fields: [u8], records: [u8], sampling_rate: u32 = 1) -> List<Flow>? {
  layout = try layout_of(fields, sampling_rate)
  (try layout.decode(datagram(2, concat([[0, 1], records])))).flows
}

const small: [u8; 10] = [1, 4, 2, 4, 3, 1, 4, 1, 5, 1]
const hosts: [u8; 8] = [10, 0, 0, 1, 10, 0, 0, 2]

test "fields come in any order and width, and unknown ones are skipped" {
  (source, destination) = (addr.Addr.v6(0xfd00 << 48, 1), addr.Addr.v4(0x0a000002))
  record = concat([[20], [9, 9], destination.bytes(), [1, 0, 0], source.bytes(), [0, 150]])
  expect decoded([5, 1, 99, 2, 2, 4, 3, 3, 1, 16, 4, 2], record)
    == [Flow { source, destination, volume: Volume { start: 1050, end: 1180, bytes: 65536 } }]
}

test "sampled bytes are scaled up" {
  flows = decoded(small, concat([hosts, [3, 0, 0], hosts, [250, 0, 0]]), sampling_rate: 1000)
  expect flows.map(all => all.map(flow => flow.volume.bytes)) == [3000, 250_000]
}

test "a layout needs each field once, with a width that fits, and a sampling rate" {
  expect layout_of(small) is not none
  expect layout_of(small[..each(0..10)]) is none
  expect layout_of(concat([small, [3, 1]])) is none and layout_of(concat([small, [9]])) is none
  expect layout_of(concat([[1, 5], small[2..]])) is none
  expect layout_of(concat([small[..9], [each(0, 9)]])) is none
  expect layout_of(small, sampling_rate: 0) is none
}

test "one damaged record spoils its datagram" {
  good = concat([hosts, [1, 200, 200]])
  expect decoded(small, good) is not none
  expect decoded(small, concat([good, hosts])) is none               // It's cut short.
  expect decoded(small, concat([good, hosts, [1, 5, 6]])) is none    // It ends before it starts.
  expect decoded(small, concat([good, hosts, [1, 201, 0]])) is none  // It's older than its run.
}

test "a count that's too large once it's scaled is refused" {
  record = concat([hosts, u64(1 << 62).be_bytes(), [0; 8]])
  expect decoded(Order.source_first.fields, record, sampling_rate: 1) is not none
  expect decoded(Order.source_first.fields, record, sampling_rate: 2) is none
}

test "no layout or record can cause a panic" (widths: [u8; 3], rate: u32, records: [u8; 64]) {
  (bytes, start, end) = (widths[0] % 10, widths[1] % 10, widths[2] % 10)
  size = 8 + bytes + start + end
  _ = decoded([1, 4, 2, 4, 3, bytes, 4, start, 5, end], records[..size], rate)
  _ = parse(datagram(1, records[..size]))
}
