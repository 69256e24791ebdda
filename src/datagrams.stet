// The header that every datagram begins with. FORMAT.md describes it.
import ./minutes { Millis }
import ./wiring { SwitchId }

pub const max_size = 9000
const header_size = 32

// One run of a switch, from a restart to the next.
pub data RunId { switch: SwitchId, started: Millis }

pub type Kind = heartbeat | layout | records

pub data Datagram {
  run: RunId,
  sequence: u32,
  sent: Millis,
  // All of the run's traffic from before this time is in this datagram or in earlier ones.
  reported_until: Millis,
  kind: Kind,
  body: List<u8>,
} where run.started <= reported_until <= sent

// Returns none if the bytes aren't a datagram in this format.
pub fn parse(bytes: [u8]) -> Datagram? {
  claim never panics

  // A datagram is put down to the run that its own header names.
  claim if result is some(datagram) {
    bytes.be32(4) == datagram.run.switch and bytes.be64(8) == u64(datagram.run.started)
  }

  // Its number and times, on which judging a minute rests, are the header's too.
  claim if result is some(datagram) {
    bytes.be32(16) == datagram.sequence
      and bytes.be64(20) == u64(datagram.sent)
      and bytes.be32(28) is some(lag)
      and datagram.reported_until == datagram.sent - lag
      and (datagram.kind is :records) == (bytes[3] == 2)
      and datagram.body == bytes[32..]
  }

  if bytes.size < header_size or not bytes.starts_with("TC1") { return none }
  kind = try Kind.all.get(bytes[3])
  run = RunId { switch: try bytes.be32(4), started: try Millis.of(try bytes.be64(8)) }
  sequence = try bytes.be32(16)
  sent = try Millis.of(try bytes.be64(20))
  reported_until = sent - (try bytes.be32(28))
  if reported_until < run.started { return none }
  if kind is :heartbeat and bytes.size > header_size { return none }

  Datagram { run, sequence, sent, reported_until, kind, body: bytes[header_size..] }
}
