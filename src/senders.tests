// The switches' side of FORMAT.md, for tests.

pub data Sender {
  id: u32,
  started: Int,
  sequence: u32 = 0,
  order: Order = :source_first,
  // By default every layout has the same id, so one from another run could be mistaken for it.
  layout_id: u16 = 1,
}

pub fn Sender.datagram(edit self, kind: u8, sent: Int, lag: Int, body: [u8]) -> List<u8> {
  var bytes = copy "TC1".bytes
  bytes.push(kind)
  bytes.put_be32(@id)
  bytes.put_be64(u64(@started))
  bytes.put_be32(@sequence)
  bytes.put_be64(u64(sent))
  bytes.put_be32(u32(lag))
  bytes.extend(body)
  @sequence += 1
  bytes
}

pub fn Sender.heartbeat(edit self, sent: Int, lag: Int = 0) -> List<u8> {
  @datagram(0, sent, lag, [])
}

// Two layouts of the same size, in which the addresses are the other way round.
pub table Order     | fields: [u8; 10] {
  source_first      | [1, 4, 2, 4, 3, 8, 4, 4, 5, 4]
  destination_first | [2, 4, 1, 4, 3, 8, 4, 4, 5, 4]
}

// Bytes from a host in 10.0.`from`.0/24 to one in 10.0.`to`.0/24.
pub data Record { from: u8, to: u8, bytes: u64, start: Int, end: Int }

pub fn layout_body(fields: [u8], sampling_rate: u32 = 1, id: u16 = 1) -> List<u8> {
  concat([id.be_bytes(), sampling_rate.be_bytes(), fields])
}

pub fn Sender.layout(edit self, sent: Int, sampling_rate: u32 = 1, lag: Int = 0) -> List<u8> {
  @datagram(1, sent, lag, layout_body(@order.fields, sampling_rate, @layout_id))
}

pub fn Sender.records(edit self, sent: Int, records: [Record], lag: Int = 0) -> List<u8> {
  var body = copy @layout_id.be_bytes()[..]
  for record in records {
    racks = if @order is :source_first {
      [record.from, record.to]
    } else {
      [record.to, record.from]
    }

    for rack in racks { body.extend([10, 0, rack, 1]) }
    body.put_be64(record.bytes)
    body.put_be32(u32(sent - record.start))
    body.put_be32(u32(sent - record.end))
  }

  @datagram(2, sent, lag, body)
}
