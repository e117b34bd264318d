// A set of spans, from which those near another can be taken without looking at the rest.
//
// It's a tree of boxes, each of which is drawn around the spans that are left below it.
import sorted
import ./grid { Frame, Span }

// The right column and the bottom row are just outside it.
data Bounds { left: Int, top: Int, right: Int, bottom: Int }

fn bounds_of(span: Span) -> Bounds {
  Bounds { left: span.from, top: span.row, right: span.to, bottom: span.row + 1 }
}

fn around(first: Bounds?, second: Bounds?) -> Bounds? {
  a = first else return second
  b = second else return first
  Bounds {
    left: min(a.left, b.left),
    top: min(a.top, b.top),
    right: max(a.right, b.right),
    bottom: max(a.bottom, b.bottom),
  }
}

fn gap_between(a: Bounds, b: Bounds, frame: Frame) -> Int {
  across = F64(max(max(a.left - b.right, b.left - a.right), 0))
  down = F64(max(max(a.top - b.bottom, b.top - a.bottom), 0))
  frame.millimetres((across * across + down * down).sqrt())
}

const leaf_size = 16

// Box 1 has all of the members, and box k shares its own evenly between boxes 2k and 2k + 1. A
// member is a span and its number.
pub type Thicket {
  frame: Frame,
  members: List<(Span, Int)>,
  is_taken: List<Bool>,
  boxes: List<Bounds?>,
}

pub fn Thicket.new(spans: [Span], frame: Frame) -> Thicket {
  var thicket = Thicket {
    frame,
    members: List.filled_by(spans.size, number => (spans[number], number)),
    is_taken: List.filled(spans.size, false),
    boxes: [],
  }

  thicket.arrange(1, 0, spans.size)
  thicket
}

fn Thicket.draw_around(self, from: Size, to: Size) -> Bounds? {
  var bounds: Bounds? = none
  for (span, number) in @members[from..to] {
    if not @is_taken[number] { bounds = around(bounds, bounds_of(span)) }
  }

  bounds
}

// A box is split across its longer side.
fn Thicket.arrange(edit self, box: Size, from: Size, to: Size) {
  @boxes.grow_to(max(@boxes.size, box + 1), none)
  @boxes[box] = @draw_around(from, to)
  if to - from > leaf_size and @boxes[box] is some(Bounds { left, top, right, bottom }) {
    (middle, is_wide) = ((from + to) / 2, right - left > bottom - top)
    sorted.select_nth(edit @members[from..to], middle - from, ((a, _), (b, _)) => {
      if is_wide { a.from < b.from } else { a.row < b.row }
    })

    @arrange(2 * box, from, middle)
    @arrange(2 * box + 1, middle, to)
  }
}

// Returns false if that span was taken already.
pub fn Thicket.take_one(edit self, number: Size) -> Bool {
  not replace(edit @is_taken[number], true)
}

// Takes the spans that are less than `width` millimetres from one, and adds their numbers to
// `taken`.
pub fn Thicket.take_near(edit self, span: Span, width: Int, edit taken: List<Int>) {
  @take_from(1, 0, @members.size, bounds_of(span), width, edit taken)
}

fn Thicket.take_from(
  edit self,
  box: Size,
  from: Size,
  to: Size,
  near: Bounds,
  width: Int,
  edit taken: List<Int>,
) {
  bounds = @boxes[box] else return
  if gap_between(near, bounds, @frame) >= width { return }
  if to - from > leaf_size {
    middle = (from + to) / 2
    @take_from(2 * box, from, middle, near, width, edit taken)
    @take_from(2 * box + 1, middle, to, near, width, edit taken)
    @boxes[box] = around(@boxes[2 * box], @boxes[2 * box + 1])
    return
  }

  for (span, number) in @members[from..to] {
    if not @is_taken[number] and gap_between(near, bounds_of(span), @frame) < width {
      @is_taken[number] = true
      taken.push(number)
    }
  }

  @boxes[box] = @draw_around(from, to)
}
