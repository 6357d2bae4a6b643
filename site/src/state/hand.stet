// The tool in hand, and what it's doing on the flat strip.
import ../rules/ink { Pen, Point, Stroke }
import ../rules/paper { Line }
import ../rules/picking { Hit }
import ../rules/place { Frame, Tip }
import ../rules/scissors
import ./cutting
import ./desk
import ./motion
import ./scroll

// A pen that comes within this many pixels of either end pulls more paper in, and faster the nearer
// it gets. The speed is in units of paper a second.
const pulling_zone = 40.0
const pulling_speed = 700.0

pub type Tool = pen | eraser | scissors | move

pub var tool = Tool.pen
pub var pen = Pen {}

// The pointer that's down, and its pixel in the frame. Adding `origin` to `scroll.travelled` gives
// the `x` that the middle of the strip has in the draft. It's only a tap until the pointer strays
// from where it `landed` on the screen, however the paper moves.
data Grip {
  pointer: Int,
  frame: Frame,
  x: F64,
  y: F64,
  origin: F64,
  landed: Tip,
  is_drag: Bool = false,
}

fn Grip.tip(self) -> Tip { Tip { ahead: @frame.ahead(@x), down: @frame.across(@y) } }

var grip: Grip? = none

// The pointer that has the tool, if that's on the paper.
pub live pointer: Int? = @grip?.pointer

// All that the eraser takes before it's lifted is one step for Undo.
var has_erased = false

// The stroke that's being drawn, which isn't part of the work until the pointer is lifted.
var draft: Stroke? = none

pub live wet_ink: Stroke? = if @tool == :pen { @draft } else { none }

// The stroke that's being drawn with the scissors, and the line that it would cut along so far.
pub live sketch: List<Tip> = if @tool == :scissors and @draft is some(draft) {
  on_screen(draft.points)
} else {
  []
}

pub live aimed_line: Line? = if @tool == :scissors and @draft is some(draft) {
  scissors.straighten(draft.points) catch _ { none }
} else {
  none
}

// Where the pen or the scissors are touching the paper.
pub live tip: Tip? = if @draft is not none and @grip is some(held) {
  held.tip()
} else {
  cutting.tip
}

fn on_screen(points: [Point]) -> List<Tip> {
  middle = (@grip?.origin else 0.0) + scroll.travelled
  points.map(point => Tip { ahead: F64(point.x) - middle, down: F64(point.y) })
}

pub fn can_choose(chosen: Tool) -> Bool { chosen != :scissors or not desk.is_waiting }

pub fn choose(chosen: Tool) {
  if not can_choose(chosen) { return }
  let_go()
  @tool = chosen
}

// A puzzle may come by a link, by Undo or from another tab, while the scissors are in hand.
task put_down_the_scissors {
  restart on desk.is_waiting

  if not can_choose(@tool) { choose(:pen) }
}

// Changing the pen picks it up too.
pub fn set_pen(changed: Pen) {
  choose(:pen)
  @pen = changed
}

// Puts the tool on the paper.
pub fn start(event: PointerEvent) {
  cutting.skip()
  frame = Frame { width: event.width, height: event.height }

  // A stroke belongs to the face where it begins, and the tape may be between that and the middle.
  landed = Tip { ahead: frame.ahead(event.x), down: frame.across(event.y) }
  spot = scroll.place.moved(desk.half_twists, landed.ahead)
  origin = spot.along - landed.ahead - scroll.travelled
  held = Grip { pointer: event.id, frame, x: event.x, y: event.y, origin, landed }
  @grip = held
  if @tool == :eraser { rub(landed, landed) }
  if @tool is :pen | :scissors {
    @draft = Stroke { face: spot.face, pen: @pen, points: [point_under(held)] }
  }
}

pub fn move(event: PointerEvent) {
  held = @grip else return
  var moved = Grip { ..held, x: event.x, y: event.y }
  if moved.tip().distance_to(held.landed) > F64(picking.reach) { moved.is_drag = true }
  @grip = moved
  match @tool {
    :pen | :scissors => follow()
    :eraser => if moved.is_drag { rub(held.tip(), moved.tip()) }
    :move => scroll.move(held.tip().ahead - moved.tip().ahead)
  }
}

// Ends the gesture as it was meant to end, which is when the scissors make their cut.
pub fn finish() {
  follow()
  if @tool == :scissors and @draft is some(stroke) and @grip is some(held) {
    use_scissors(stroke, held)
  }

  let_go()
}

// Drops whatever the pointer was in the middle of, including the ink that it has just drawn.
pub fn cancel() {
  @grip = none
  @draft = none
  @has_erased = false
}

// Call this before anything that pulls the paper out from under the pen or the scissors.
pub fn interrupt() {
  let_go()
  cutting.skip()
}

// Takes the tool off the paper, and keeps any ink that it has drawn.
pub fn let_go() {
  if @wet_ink is some(stroke) and stroke.marks_the_paper() { desk.add_stroke(stroke) }
  cancel()
}

// A tap on a line of ink turns that line into the cut. Scissors that are held still on rolling
// paper make a stroke of their own, once it's long enough.
fn use_scissors(stroke: Stroke, held: Grip) {
  drawn = on_screen(stroke.points)
  is_tap = not held.is_drag and @aimed_line is none
  if is_tap and ink_under(drawn[0]) is some(hit) {
    cutting.cut_along_ink(hit, drawn[0])
  } else {
    // The stroke's start may have been scrolled out of sight.
    reach = 0.8 * held.frame.ahead(held.frame.width)
    cutting.cut_along(stroke.face, stroke.points, drawn[0].ahead.clamp(-reach, reach), drawn)
  }
}

fn ink_under(spot: Tip) -> Hit? {
  if not (0.0 <= spot.down <= F64(paper.width)) { return none }
  picking.stroke_at(desk.work, scroll.place.moved(desk.half_twists, spot.ahead), spot.down)
}

// A quick hand jumps a long way between events, so this tries all along the jump.
fn rub(from: Tip, to: Tip) {
  steps = (from.distance_to(to) / F64(picking.reach)).ceil().to_int_clamped(1, 500)
  for step in 1..=steps {
    share = F64(step) / F64(steps)
    spot = Tip {
      ahead: from.ahead + (to.ahead - from.ahead) * share,
      down: from.down + (to.down - from.down) * share,
    }

    if ink_under(spot) is some(hit) {
      desk.erase(hit.index, @has_erased)
      @has_erased = true
    }
  }
}

fn point_under(held: Grip) -> Point {
  x = held.origin + scroll.travelled + held.tip().ahead
  y = held.tip().down
  Point {
    x: x.round().to_int_clamped(-ink.farthest, ink.farthest),
    y: y.round().to_int_clamped(-ink.margin, paper.width + ink.margin),
  }
}

// Takes the draft on to the spot that's now under the pointer.
fn follow() {
  held = @grip else return
  point = point_under(held)
  if edit @draft is some(stroke) { stroke.extend(point) }
  if point.x.abs() > ink.farthest - paper.length and @wet_ink is some(stroke) {
    sequel = stroke.sequel()
    let_go()
    @grip = Grip { ..held, origin: held.origin + F64(sequel.points[0].x - point.x) }
    @draft = sequel
  }
}

// The paper can move under a pointer that's still, so this looks again at each frame.
task keep_up {
  run while @draft is not none

  var last: F64? = none
  loop {
    seconds = await motion.next_frame(edit last)
    if @grip is some(held) and held.is_drag { pull_paper(held, seconds) }
    follow()
  }
}

fn pull_paper(held: Grip, seconds: F64) {
  past_right = max(held.x - (held.frame.width - pulling_zone), 0.0)
  past_left = max(pulling_zone - held.x, 0.0)
  pull = ((past_right - past_left) / pulling_zone).clamp(-1.0, 1.0)
  if pull != 0.0 { scroll.move(pull * pulling_speed * seconds) }
}
