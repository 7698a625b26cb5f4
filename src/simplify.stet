// Makes a face dimmer and plainer. One number, the pressure, says how far: a shape takes one more
// step toward being dropped each time that the pressure grows by the shape's importance.
import ./design { Arc, Color, Face, Form, Hand, Outline, Ring, Shape, Ticks }
import ./promises { has_bright_part, is_legible, is_painted, keeps_hands, stands_out }

// Every shape has taken all of its steps by then.
pub const max_pressure = 400
pub type Pressure = Int where 0 <= it <= max_pressure

// A percentage of the designer's colors.
pub type Brightness = Int where 1 <= it <= 100

const hollow_width = 1.5
const hairline = 1.0

// A color with less luminance than the gray 606060 is dark, and is lost on a dim, black screen.
const min_visible_luminance = 92_160

// This shows against both black and a pale dial.
const gray = Color.hex(0xa0a0a0)

// `index` is the shape's position in the designer's face.
pub data Simplification { index: Int, name: Text, change: Change }

pub table Change | words: Str {
  glow_removed   | "glow removed"
  brightened     | "brightened"
  hollowed       | "hollowed out"
  thinned        | "thinned"
  dropped        | "dropped"
  widened        | "widened"
}

Simplification is Shown {
  fn text(self) -> Text { "{@name}: {@change.words}" }
}

// Returns the face as it looks under a pressure.
pub fn simplified(face: Face, pressure: Pressure, brightness: Brightness) -> Face {
  claim never panics
  claim keeps_hands(face, result)
  claim promises.follows_table(face, result, pressure)
  claim promises.drops_lesser_shapes_first(face, result)
  claim if pressure > 0 { is_legible(face, result, brightness) }
  claim if pressure == max_pressure { result.shapes.all(shape => shape.tells_time()) }

  var shapes = List<Shape>()
  for at, shape in face.shapes {
    invariant every kept in shapes { promises.is_kept(kept, pressure) }
    invariant every done in face.shapes[..at] {
      if promises.is_kept(done, pressure) {
        any kept in shapes { promises.keeps_its_size(done, kept) }
      }
    }

    if simplified_shape(shape, pressure, brightness) is some(kept) { shapes.push(kept) }
  }

  Face { width: face.width, height: face.height, shapes }
}

// Returns none if the shape is dropped.
pub inline fn simplified_shape(shape: Shape, pressure: Pressure, brightness: Brightness) -> Shape? {
  kept = try reduce(shape, pressure)
  dimmed(kept.shape, brightness)
}

// Lists what a pressure changes, in the order of the shapes.
pub fn simplifications(face: Face, pressure: Pressure) -> List<Simplification> {
  var listed = List<Simplification>()
  for index, shape in face.shapes {
    changes: List<Change> = if reduce(shape, pressure) is some(kept) {
      kept.changes
    } else {
      [:dropped]
    }

    for change in changes {
      listed.push(Simplification { index, name: shape.name, change })
    }
  }

  listed
}

// Returns false if the face is sure to look as it did under one less.
pub fn is_turning_point(face: Face, pressure: Pressure) -> Bool {
  pressure <= 1 or face.shapes.any(shape => detail(shape, pressure) != detail(shape, pressure - 1))
}

type Detail = full | flat | hollow | thin | gone

fn detail(shape: Shape, pressure: Pressure) -> Detail {
  // The display changes once a minute, so a second hand would stand still.
  if shape.form is :hand(hand) and hand.unit is :second { return :gone }

  match pressure / shape.importance {
    0 => :full
    1 => :flat
    2 => :hollow
    3 => :thin
    else => if shape.tells_time() { :thin } else { :gone }
  }
}

// What's left of a shape. A step that would make no difference is neither taken nor listed.
data Reduced { shape: Shape, changes: List<Change> = [] }

fn reduce(shape: Shape, pressure: Pressure) -> Reduced? {
  claim (result is not none) == promises.is_kept(shape, pressure)
  claim if result is some(kept) { promises.has_taken_its_steps(shape, kept.shape, pressure) }
  claim if result is some(kept) { promises.keeps_its_size(shape, kept.shape) }
  claim if not is_painted(shape) and result is some(kept) { kept.changes.is_empty() }
  claim if pressure > 0 and result is some(kept) and is_hand_or_ticks(kept.shape) {
    not is_painted(shape)
      or has_bright_part(
        kept.shape,
        is_bright(kept.shape.fill),
        is_bright(kept.shape.outline?.color),
      )
  }

  level = detail(shape, pressure)
  if level is :gone { return none }

  // No step may take its color from paint that's switched off, or be listed for removing it.
  var reduced = Reduced { shape: shape.without_switched_off_paint() }
  if pressure == 0 or not shape.has_paint() { return reduced }

  if level is not :full { reduced.remove_glow() }
  if is_hand_or_ticks(shape) { reduced.make_legible(level) }
  if level is :hollow { reduced.hollow_out() }
  if level is :thin { reduced.thin() }
  reduced
}

// Paint that's switched off changes neither what's left of a shape, nor what's listed for it.
pub proof fn switched_off_paint_counts_for_nothing(shape: Shape, pressure: Pressure) {
  claim identical(reduce(shape, pressure), reduce(promises.as_seen(shape), pressure))
}

fn Reduced.remove_glow(edit self) {
  glow = @shape.glow.take() else return

  // A shape that was nothing but a glow leaves a line where the glow was brightest.
  if @shape.fill is none and @shape.outline is none {
    @shape.outline = Outline { color: glow.color, width: hairline }
  }

  @changes.push(:glow_removed)
  @widen()
}

// A glow may be all that shows of a shape that's thinner than a pixel, and no outline can help
// that, since it lies inside the form.
fn Reduced.widen(edit self) {
  if @shape.form.thickness() >= hairline { return }

  @shape.form = widened_form(@shape.form)
  @changes.push(:widened)
}

fn widened_form(form: Form) -> Form {
  proved require form.thickness() < hairline
  claim result.thickness() >= hairline and promises.is_hairline(result)

  match form {
    :hand(_) | :arc(_) => hairline_form(form)
    :ring(ring) => :ring(Ring { ..ring, width: hairline })
    :ticks(ticks) => :ticks(Ticks { ..lengthened(ticks), width: max(ticks.width, hairline) })
  }
}

// Ticks that are shorter than a pixel fill the whole pixel of radius that they start in.
fn lengthened(ticks: Ticks) -> Ticks {
  claim identical(result, ticks) or result.outer - result.inner == hairline
  claim result.outer - result.inner >= hairline and result.inner <= ticks.inner <= result.outer

  if ticks.outer - ticks.inner >= hairline { return ticks }

  inner = ticks.inner.to_int_clamped(0, 8191)
  Ticks { ..ticks, inner: F64(inner), outer: F64(inner + 1) }
}

// Hands and ticks may show only against a pale dial, and under any pressure that may be gone. So
// they don't rely on a glow, which may be dark, and dark ones get a gray edge.
fn Reduced.make_legible(edit self, level: Detail) {
  claim not needs_gray_edge(@shape, level)

  if @shape.glow is not none { @widen() }
  if not needs_gray_edge(@shape, level) { return }

  @shape.outline = Outline { color: gray, width: hollow_width }
  @changes.push(:brightened)
}

// A dark outline can close over a hand's narrow end, and leave a stump. That doesn't matter if the
// hand is about to be hollowed out or thinned, which leaves it just its bright color.
fn needs_gray_edge(shape: Shape, level: Detail) -> Bool {
  if not shows_on_black(shape, shape.form.thickness()) { return true }

  :hand(hand) = shape.form else return false
  is_left_one_color = (level is :hollow and has_room_for_hole(shape.form))
    or (level is :thin and can_be_thinned(shape.form))
  not is_left_one_color and not shows_on_black(shape, min(hand.width, hand.tip_width))
}

fn Reduced.hollow_out(edit self) {
  color = main_color(@shape) else return
  is_hollow = @shape.fill is none and (@shape.outline?.width else 0.0) <= hollow_width
  if is_hollow or not has_room_for_hole(@shape.form) { return }

  @shape.fill = none
  @shape.outline = Outline { color, width: hollow_width }
  @changes.push(:hollowed)
}

// The hole needs a whole pixel.
fn has_room_for_hole(form: Form) -> Bool { form.thickness() > 2.0 * hollow_width + 1.0 }

fn Reduced.thin(edit self) {
  color = main_color(@shape) else return
  if not can_be_thinned(@shape.form) { return }

  @shape.form = hairline_form(@shape.form)
  @shape.fill = color
  @shape.outline = none
  @changes.push(:thinned)
}

// A disc keeps a line on each side.
fn can_be_thinned(form: Form) -> Bool {
  is_disc = form is :ring(ring) and ring.is_disc()
  form.thickness() > if is_disc { 2.0 * hairline } else { hairline }
}

// A line along the middle of the form. A disc would shrink to a speck, so it keeps its edge.
fn hairline_form(form: Form) -> Form {
  match form {
    :hand(hand) => :hand(Hand { ..hand, width: hairline, tip_width: hairline })
    :ring(ring) if ring.is_disc() =>
      :ring(Ring { radius: (ring.diameter() - hairline) / 2.0, width: hairline })
    :ring(ring) => :ring(Ring { ..ring, width: hairline })
    :arc(arc) => :arc(Arc { ..arc, width: hairline })
    :ticks(ticks) => :ticks(Ticks { ..ticks, width: hairline })
  }
}

// Whichever of a shape's fill and its outline has the highest level, except that hands and ticks
// pass over a dark one.
fn main_color(shape: Shape) -> Color? {
  outline = shape.outline else return shape.fill
  fill = shape.fill else return outline.color
  if is_hand_or_ticks(shape) and is_bright(fill) != is_bright(outline.color) {
    return if is_bright(fill) { fill } else { outline.color }
  }

  if peak_level(fill) > peak_level(outline.color) { fill } else { outline.color }
}

fn is_hand_or_ticks(shape: Shape) -> Bool { shape.form is :hand(_) | :ticks(_) }

// Says whether a bright color makes up a pixel of the shape where it's this thick, or half of it.
fn shows_on_black(shape: Shape, thickness: F64) -> Bool {
  enough = min(hairline, thickness / 2.0)
  outlined = 2.0 * (shape.outline?.width else 0.0)
  (is_bright(shape.outline?.color) and outlined >= enough)
    or (is_bright(shape.fill) and thickness - outlined >= enough)
}

fn is_bright(color: Color?) -> Bool {
  color is some(shown) and luminance(shown) >= min_visible_luminance
}

// Roughly how bright a color looks. The eye sees green best, and blue hardly at all.
pub fn luminance(color: Color) -> Int {
  (red, green, blue) = (Int(color.red), Int(color.green), Int(color.blue))
  3 * red * red + 6 * green * green + blue * blue
}

fn peak_level(color: Color) -> u8 { max(color.red, max(color.green, color.blue)) }

fn dimmed(take shape: Shape, brightness: Brightness) -> Shape {
  var dim = shape
  if edit dim.fill is some(fill) { fill = dimmed_color(fill, brightness) }
  if edit dim.outline is some(outline) { outline.color = dimmed_color(outline.color, brightness) }
  if edit dim.glow is some(glow) { glow.color = dimmed_color(glow.color, brightness) }
  dim
}

fn dimmed_color(color: Color, brightness: Brightness) -> Color {
  claim if is_bright(color) { stands_out(result, brightness) }

  Color {
    red: dimmed_level(color.red, brightness),
    green: dimmed_level(color.green, brightness),
    blue: dimmed_level(color.blue, brightness),
  }
}

// This rounds up, so that dimming never turns a color black.
fn dimmed_level(level: u8, brightness: Brightness) -> u8 {
  claim 100 * 100 * result * result >= level * level * brightness * brightness

  u8((Int(level) * brightness).ceil_div(100))
}
