// Finds room for names. A name never covers a dot or another name, and crosses as few lines as it
// can. What's taken is kept in a grid, so a crowded chart costs no more for each name.
import ./axes { bottom, left, right, top }
import ./svg { Anchor, Spot }

const cell_size = 2.0
const columns = ((right - left) / cell_size).to_int_clamped()
const rows = ((bottom - top) / cell_size).to_int_clamped()
const half_height = 6.0

pub type Cover = nothing | line | solid
pub type Board { cells: List<Cover> }

// `leader` is where a line from the dot should end, if the name is too far away to do without one.
pub data Label { at: Spot, anchor: Anchor, leader: Spot? }

// The places to try, best first. Those on the right are mirrored for a name that prefers the left.
table Place           | across: F64 | down: F64 | has_leader: Bool {
  beside              | 10.0        | 0.0       | false
  opposite            | -10.0       | 0.0       | false
  above               | 8.0         | -10.0     | false
  below               | 8.0         | 10.0      | false
  opposite_above      | -8.0        | -10.0     | false
  opposite_below      | -8.0        | 10.0      | false
  far_above           | 24.0        | -22.0     | true
  far_below           | 24.0        | 22.0      | true
  opposite_far_above  | -24.0       | -22.0     | true
  opposite_far_below  | -24.0       | 22.0      | true
  farthest_above      | 44.0        | -40.0     | true
  farthest_below      | 44.0        | 40.0      | true
  opposite_farthest   | -44.0       | 40.0      | true
  high_above          | 16.0        | -58.0     | true
  opposite_high_above | -16.0       | -58.0     | true
}

pub fn Board.new() -> Board { Board { cells: List.filled(columns * rows, Cover.nothing) } }

// Marks the box that has these opposite corners, as far as it's inside the frame.
pub fn Board.mark(edit self, a: Spot, b: Spot, cover: Cover) {
  for row in row_of(min(a.y, b.y))..=row_of(max(a.y, b.y)) {
    for column in column_of(min(a.x, b.x))..=column_of(max(a.x, b.x)) {
      edit cell = @cells[row * columns + column]
      if cell is not :solid { cell = cover }
    }
  }
}

// Takes the best free place for a name of this width. Returns none if there isn't one.
pub fn Board.place(edit self, dot: Spot, width: F64, prefers_left: Bool) -> Label? {
  choices = Place.all.filter_map(place => {
    label = label_at(dot, place, prefers_left)
    crossed = try @lines_under(label, width)
    (2 * crossed + Int(place), label)
  })

  (_, best) = try choices.min_by(choice => choice.0)
  (from, to) = best.corners(width)
  @mark(from, to, :solid)
  best
}

// Returns the top left and the bottom right of a name's box.
fn Label.corners(self, width: F64) -> (Spot, Spot) {
  start = if @anchor is :end { @at.moved(-width, 0.0) } else { @at }
  (start.moved(0.0, -half_height), start.moved(width, half_height))
}

fn label_at(dot: Spot, place: Place, mirrored: Bool) -> Label {
  across = if mirrored { -place.across } else { place.across }
  at = dot.moved(across, place.down)
  Label {
    at,
    anchor: if across < 0.0 { :end } else { :start },
    leader: if place.has_leader { at.moved(-2.0 * across.sign(), 0.0) } else { none },
  }
}

// Counts the cells with lines in them. Returns none if the name can't go here at all.
fn Board.lines_under(self, label: Label, width: F64) -> Int? {
  (from, to) = label.corners(width)
  if from.x < left or to.x > right or from.y < top or to.y > bottom { return none }

  var count = 0
  for row in row_of(from.y)..=row_of(to.y) {
    for column in column_of(from.x)..=column_of(to.x) {
      match @cells[row * columns + column] {
        :solid => return none
        :line => count += 1
        :nothing => {}
      }
    }
  }

  count
}

fn column_of(x: F64) -> Int { ((x - left) / cell_size).to_int_clamped(0, columns - 1) }
fn row_of(y: F64) -> Int { ((y - top) / cell_size).to_int_clamped(0, rows - 1) }
