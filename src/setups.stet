// What a worker is given as it starts. None of it changes while it runs.
import ./collector { Wait }
import ./outputs { Output }
import ./tables { MinBytes }
import ./wiring { Wiring }
import ./witnesses { Witnesses }

pub data Setup {
  map: read Wiring,
  witnesses: read Witnesses,
  wait: Wait,
  min_bytes: MinBytes,
  folder: Path,  // What --out names, which may not be the same folder from one save to the next.
  output: Output,
}
