// The bytes that each kind of item takes in its owner, for the estimates of size. That leaves out
// what the item's own lists hold, which its `size_in_bytes` adds.
//
// A record's number changes when it gains a field, or when any record inside it does. A test then
// fails, and shows the new number. It's in bytes_per.tests, or for a private record, in its own
// module's tests. If the new field is a list or a map, add that to a `size_in_bytes` as well.
//
// These are what `bytes.memory_size` counts. Don't take them from `stet doc -v`, whose sizes are
// smaller for some records.

pub const call_log = 128  // A CallLog, with its Index, Shelf and Calendar.
pub const index = 88      // An Index, with its Shelf.

pub const slot = 336       // A shelf.Slot, with its Volume, Sequence and Census.
pub const tally = 16       // A volumes.Tally.
pub const tier = 200       // A candidates.Candidates, with its Ledger, Table and Steps.
pub const level = 88       // A candidates.Level, with its Lists.
pub const list_place = 16  // A lists.Place.
pub const reason = 4       // An alphabet.Reason.
pub const segment = 80     // A segments.Segment.
pub const line = 160       // A lines.Line.
pub const peaks = 514      // One segment's segments.Peaks.

pub const era = 168  // A calendar.Era, with its Timeline and Cells.
pub const mark = 4   // A cell's mark, which is a u32.

// A timeline.Chapter. `bytes.memory_size` counts 8 more for its field that only proofs read, which
// the room that's allowed for a pushed list more than covers.
pub const chapter = 16

pub const list = 24       // Any List that's an item of another.
pub const map_entry = 16  // An entry of a Map from one u32 to another, as Stet keeps it.
pub const int = 8         // An Int, whatever its range.
pub const byte = 1
