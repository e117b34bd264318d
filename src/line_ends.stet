// The ends of some lines, in one list. Line k starts at end 2k, and finishes at end 2k + 1.
import ./grid { Point }

// `inward` is the direction in which the line leaves the end, and has a length of 1.
pub data End { place: Point, inward: Point }

fn start_of(line: [Point]) -> End {
  next = line.first_where(place => place != line[0]) else panic("a line has two different points")
  step = next - line[0]
  End { place: line[0], inward: step / grid.precise_length(step) }
}

// Returns a line's two ends, in the order that they're numbered.
pub fn both_ends(line: [Point]) -> [End; 2] { [start_of(line), start_of(line.reversed())] }

// It's -1 if going from one line into the other is straight on, and 1 if it's straight back.
pub fn End.bend_to(self, other: End) -> F64 { @inward.dot(other.inward) }

pub inline fn line_of(end: Int) -> Int { end / 2 }

pub inline fn other_end(end: Int) -> Int { end ^ 1 }

pub inline fn is_start(end: Int) -> Bool { end % 2 == 0 }
