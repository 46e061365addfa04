import bytes
import ../dominant { CallLog, Index }
import ./alphabet { Reason }
import ./candidates { Candidates }
import ./lines { Line }
import ./segments { Peaks, Segment }
import ./shelf { Slot }
import ./volumes { Tally }

// Returns the bytes that a T takes in its owner. An optional that's none has the room for its value
// and holds nothing else. With so many, their tags and the rounding come to under a byte for each.
pub fn measured<T: Owned + Copy>() -> Int {
  held = bytes.memory_size(List<[T; 16]?>.filled(1024, none)) else panic("it can be measured")
  held / (16 * 1024)
}

test "the estimate has the size of each public type" {
  expect call_log == measured<CallLog>()
  expect index == measured<Index>()
  expect slot == measured<Slot>()
  expect tally == measured<Tally>()
  expect tier == measured<Candidates>()
  expect reason == measured<Reason>()
  expect segment == measured<Segment>()
  expect line == measured<Line>()
  expect peaks == measured<Peaks>()
  expect mark == measured<u32>()
  expect list == measured<List<Int>>()
  expect int == measured<Int>()
  expect byte == measured<u8>()
}
