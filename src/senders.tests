// The switches' side of FORMAT.md, for tests.

pub data Sender { id: u32, started: Int, sequence: u32 = 0 }

pub fn Sender.datagram(edit self, kind: u8, sent: Int, lag: Int, body: [u8]) -> List<u8> {
  var bytes = copy "TC1".bytes
  bytes.push(kind)
  bytes.put_be32(@id)
  bytes.put_be64(u64(@started))
  bytes.put_be32(@sequence)
  bytes.put_be64(u64(sent))
  bytes.put_be32(u32(lag))
  bytes.extend(body)
  @sequence += 1
  bytes
}

pub fn Sender.heartbeat(edit self, sent: Int, lag: Int = 0) -> List<u8> {
  @datagram(0, sent, lag, [])
}
