// Looks for parts of the canvas's edge that weren't traced. A gap in a trace may be a stone, or a
// notch or a tab that goes beyond the walks' reach. And where a whole edge is out of sight, the
// inside of a painted border can be traced instead. Lengths are a Margin's.

import ./color { Color, usual_color }
import ./geometry { Point }
import ./image { Image }
import ./margin { Margin, distances }
import ./outline { Edges, Outline }
import ./refusal { Side }
import ./ruler { Site }
import ./sizing { Canvas }
import ./steps { Paint }
import ./stones { neighbors, paint_leeway, paints_match }

// A notch is floor that reaches in to `limit`, and a tab is something else that reaches out to it.
// What's narrower than `width` could be a dot, or a heap of drips.
table Flaw | is_floor: Bool | limit: F64 | width: F64 {
  notch    | true           | 1.0        | 2.0
  tab      | false          | -1.0       | 3.0
}

// This many points at the end of a trace may already be on what stopped it.
const doubtful = 3

// Lists the places that are about `pitch` apart between two others, in either direction.
fn spread(from: F64, to: F64, pitch: F64 = 0.1) -> List<F64> {
  count = ((to - from).abs() / pitch).round().to_int_clamped(1, 1000)
  List.filled_by(count, at => from + (to - from) * (F64(at) + 0.5) / F64(count))
}

// The extremes leave out a twentieth of the colors each, which may be of a drip or mixed with the
// floor.
fn paint_of(colors: [Color]) -> Paint? {
  sorted = colors.sorted_by(color => color.length())
  Paint {
    first: try sorted.get(sorted.size / 3),
    darkest: try sorted.get(sorted.size / 20),
    lightest: try sorted.get(sorted.size * 19 / 20),
  }
}

fn has_paint_of(colors: [Color], edge: [Color]) -> Bool {
  own = paint_of(colors) else return false
  other = paint_of(edge) else return false

  // Soft dots run through every shade, so something plain has to match their ground itself.
  is_plain = 3.0 * (own.lightest - own.darkest).length() < (other.lightest - other.darkest).length()
  nearest = min((own.darkest - other.darkest).length(), (own.lightest - other.lightest).length())
  paints_match(own, other, paint_leeway) and (nearest <= paint_leeway / 2.0 or not is_plain)
}

// The usual color just outside a traced piece of an edge, and the colors just inside it.
data Banks { floor: Color, paint: List<Color> }

fn colors_beside(margin: Margin, sites: [Site], sign: F64) -> List<Color> {
  sites.flat_map(site => {
    distances.filter_map(distance => margin.color(site.along, site.inset + sign * distance))
  })
}

fn Banks.new(margin: Margin, sites: [Site]) -> Banks? {
  Banks {
    floor: try usual_color(colors_beside(margin, sites, -1.0)),
    paint: colors_beside(margin, sites, 1.0),
  }
}

fn Banks.is_floor(self, color: Color) -> Bool { (color - @floor).length() <= paint_leeway }

// An untraced stretch from `from` to `to`, and the traced edge that ends at `from`. `foot` is how
// far inside the view that edge is, at its outermost. `dots` are those of any dot work.
type Gap { margin: Margin, from: F64, to: F64, banks: Banks, foot: F64, dots: [Site] }

fn Gap.is_floor(self, along: F64, inset: F64) -> Bool? {
  @banks.is_floor(try @margin.color(along, inset))
}

// Whether a flaw fills most of a block that's as wide as it, between two insets.
fn Gap.is_filled(self, flaw: Flaw, start: F64, near: F64, far: F64) -> Bool {
  cells = spread(start, start + flaw.width)
    .flat_map(along => { spread(near, far).map(inset => @is_floor(along, inset)) })

  4 * cells.count(cell => cell == flaw.is_floor) >= 3 * cells.size
}

// Where a block of the floor's color has dot work in it, that color is the painting's ground.
fn Gap.has_dots(self, start: F64, depth: F64) -> Bool {
  @dots.any(dot => 0.0 <= dot.along - start <= Flaw.notch.width and -1.0 <= dot.inset <= depth)
}

// A drip can fill much of a small block. But it leaves most of a deep one, and a way in past it.
fn Gap.is_notch_with_drips(self, start: F64) -> Bool {
  depth = 3.0 * Flaw.notch.limit
  @is_filled(:notch, start, 0.0, depth)
    and not @has_dots(start, depth)
    and spread(start, start + Flaw.notch.width).any(along => {
      spread(0.0, Flaw.notch.limit).all(inset => @is_floor(along, inset) == true)
    })
}

fn Gap.has_shape_of(self, flaw: Flaw) -> Bool {
  (first, last) = (min(@from, @to), max(@from, @to) - flaw.width)
  first < last and spread(first, last, 0.5).any(start => {
    is_filled = @is_filled(flaw, start, flaw.limit, 1.1 * flaw.limit)
      and @is_filled(flaw, start, 0.0, flaw.limit)
    match flaw {
      :notch => (is_filled and not @has_dots(start, flaw.limit)) or @is_notch_with_drips(start)
      :tab => is_filled
    }
  })
}

// Walks along the floor into the gap, and returns the first colors of whatever juts out there.
fn Gap.flank(self) -> List<Color> {
  var colors = List<Color>()
  sign = if @to > @from { 1.0 } else { -1.0 }
  for inset in spread(@foot - 0.3, @foot - 1.1) {
    met = spread(@from - sign, @to).first_where(along => @is_floor(along, inset) == false)
      else continue
    colors.extend(distances.filter_map(distance => @margin.color(met + sign * distance, inset)))
  }

  colors
}

// `beside` is the traced edge that ends at `from`. As in a trail, what juts out in that edge's own
// colors is canvas.
fn has_notch_or_tab(margin: Margin, beside: [Site], from: F64, to: F64, dots: [Site]) -> Bool {
  foot = beside.min_by(site => site.inset)?.inset else return false
  banks = Banks.new(margin, beside.first_items(neighbors)) else return false
  gap = Gap { margin, from, to, banks, foot, dots }
  gap.has_shape_of(:notch)
    or (gap.has_shape_of(:tab) and has_paint_of(gap.flank(), gap.banks.paint))
}

fn strays_in_a_gap(margin: Margin, sites: [Site], dots: [Site]) -> Bool {
  for at in 0..=sites.size {
    before = sites[..at].last_items(neighbors + doubtful)
    after = sites[at..].first_items(neighbors + doubtful).reversed()
    (start, end) = (before.last()?.along else 0.0, after.last()?.along else margin.length())
    if end - start <= Flaw.notch.width { continue }
    if has_notch_or_tab(margin, before, start, end, dots)
        or has_notch_or_tab(margin, after, end, start, dots) {
      return true
    }
  }

  false
}

// The banks of a whole side, and of its two ends.
data Surround { whole: Banks, start: Banks, end: Banks }

fn Surround.new(margin: Margin, sites: [Site]) -> Surround? {
  Surround {
    whole: try Banks.new(margin, sites),
    start: try Banks.new(margin, sites.first_items(2 * neighbors)),
    end: try Banks.new(margin, sites.last_items(2 * neighbors)),
  }
}

// Whether what was taken for floor here is the paint of another piece of edge, and not its floor.
fn Banks.lies_within(self, other: Banks) -> Bool {
  not other.is_floor(@floor) and 2 * other.paint.count(color => @is_floor(color)) > other.paint.size
}

// The floor goes on round a true corner. If the next side's paint does, this side is inside a
// border.
fn is_inside_border(side: Side, surrounds: [Surround?; 4]) -> Bool {
  own = surrounds[Int(side)] else return false
  corners = [
    (own.start, surrounds[Int(side.previous())]?.end),
    (own.end, surrounds[Int(side.next())]?.start),
  ]
  corners.any(
    ((near, beyond)) => beyond is some(other)
      and near.lies_within(other)
      and own.whole.lies_within(other)
  )
}

// Returns a side where the canvas's edge isn't the view's, though the traced points keep to that.
// `dots` are those of any dot work on the floor's color.
pub fn straying_side(
  image: Image,
  outline: Outline,
  canvas: Canvas,
  traced: Edges,
  dots: [Point],
) -> Side? {
  var surrounds: [Surround?; 4] = [none, none, none, none]
  for side in Side.all {
    margin = Margin.new(image, outline, canvas, side)
    sites = margin.sites_between_corners(traced.on(side))
    if strays_in_a_gap(margin, sites, dots.map(dot => margin.locate(dot))) { return side }
    surrounds[Int(side)] = Surround.new(margin, sites)
  }

  Side.all.first_where(side => is_inside_border(side, surrounds))
}
