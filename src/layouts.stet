// Layouts, and the decoding of records by them. FORMAT.md describes both.
import addr
import ./datagrams { Datagram, RunId }
import ./minutes { ByteCount, Millis, Volume }

pub type LayoutId = u16
type SamplingRate = u32 where it >= 1

pub type Layout {
  pub readonly run: RunId,  // The run that sent it.
  pub readonly id: LayoutId,
  sampling_rate: SamplingRate,
  record_size: Size,
  source: Field,
  destination: Field,
  bytes: Field,
  start: Field,
  end: Field,
}

// Where a field is in a record.
data Field { offset: Size, width: u8 }

table FieldKind | code: u8 | is_address: Bool {
  source        | 1        | true
  destination   | 2        | true
  bytes         | 3        | false
  start         | 4        | false
  end           | 5        | false
}

// A decoded record. Its bytes have been scaled up by the sampling rate.
pub data Flow { source: addr.Addr, destination: addr.Addr, volume: Volume }

// All the records of one datagram. Only `Layout.decode` can make one.
pub type Report {
  pub readonly run: RunId,
  pub readonly sequence: u32,
  pub readonly sent: Millis,
  pub readonly flows: List<Flow>,
}
  claim every flow in @flows {
    @run.started <= flow.volume.start and flow.volume.end <= @sent
  }

pub spec fn Report.is_of(self, datagram: Datagram) -> Bool {
  @run == datagram.run and @sequence == datagram.sequence and @sent == datagram.sent
}

const id_size = 2
const fields_offset = id_size + 4

// Returns the id of the layout that a datagram defines, or that its records are in.
pub fn id_in(datagram: Datagram) -> LayoutId? { datagram.body.be16(0) }

// Returns none if the datagram's body isn't a usable layout.
pub fn parse(datagram: Datagram) -> Layout? {
  claim if result is some(layout) { layout.run == datagram.run }

  id = try id_in(datagram)
  sampling_rate = try SamplingRate.of(try datagram.body.be32(id_size))
  var fields = List<(u8, Field)>(), record_size = 0
  for pair in datagram.body[fields_offset..].chunks(2) {
    [code, width] = pair else return none
    fields.push((code, Field { offset: record_size, width }))
    record_size += width
  }

  Layout {
    run: datagram.run,
    id,
    sampling_rate,
    record_size,
    source: try find_field(fields, :source),
    destination: try find_field(fields, :destination),
    bytes: try find_field(fields, :bytes),
    start: try find_field(fields, :start),
    end: try find_field(fields, :end),
  }
}

// Returns none unless the field is listed just once, and with a width that it may have.
fn find_field(fields: [(u8, Field)], kind: FieldKind) -> Field? {
  [(_, field)] = fields.filter(((code, _)) => code == kind.code)[..] else return none
  fits = if kind.is_address { field.width is 4 | 16 } else { field.width is 1..=8 }
  if fits { field } else { none }
}

// Returns all of a datagram's records, or none if any of them is damaged.
pub fn Layout.decode(self, datagram: Datagram) -> Report? {
  // A layout from before a switch restarted is never used to decode later records. Other modules
  // have no other way to use a layout, and every call has to prove this.
  proved require @run == datagram.run and id_in(datagram) == @id

  // No record is left out.
  claim if result is some(report) {
    report.is_of(datagram) and id_size + report.flows.size * @record_size == datagram.body.size
  }

  records = datagram.body[id_size..]
  if records.size % @record_size != 0 { return none }

  var flows = List<Flow>()
  for record in records.chunks(@record_size) { flows.push(try @decode_one(record, datagram.sent)) }
  Report { run: @run, sequence: datagram.sequence, sent: datagram.sent, flows }
}

fn Layout.decode_one(self, record: [u8], sent: Millis) -> Flow? {
  start = try Millis.of(sent - @start.number_in(record))
  end = try Millis.of(sent - @end.number_in(record))
  if not (@run.started <= start <= end) { return none }

  bytes = try ByteCount.of(@bytes.number_in(record) * @sampling_rate)
  Flow {
    source: @source.address_in(record),
    destination: @destination.address_in(record),
    volume: Volume { start, end, bytes },
  }
}

fn Field.number_in(self, record: [u8]) -> i128 {
  var number = u64(0)
  for byte in record[@offset..@offset + @width] { number = (number << 8) | byte }
  number
}

fn Field.address_in(self, record: [u8]) -> addr.Addr {
  addr.from_bytes(record[@offset..@offset + @width]) else panic("an address has 4 or 16 bytes")
}
