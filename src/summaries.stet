// All that the collector has to log. It's added up until the next minute closes or is passed over.
import ./problems { Problems }

pub data Summary {
  problems: Problems,
  passed_over_minutes: Int = 0,
  was_clock_set_back: Bool = false,
  late_bytes: i128 = 0,
  stray_records: Int = 0,
}

pub fn Summary.new() -> Summary { Summary { problems: Problems.new() } }

pub fn Summary.lines(self) -> List<Text> {
  var lines = @problems.lines()
  if @passed_over_minutes > 0 {
    lines.push("{@passed_over_minutes} minutes fell due at once with no traffic, and got no tables")
  }

  if @was_clock_set_back {
    lines.push("the clock was set back, so collecting began again")
  }

  if @late_bytes > 0 {
    lines.push("{@late_bytes} bytes reported after their minutes were closed")
  }

  if @stray_records > 0 {
    lines.push("{@stray_records.with_noun("record", "records")} with an address that's in no rack")
  }

  lines
}
