// Reads the photo's colors near one side of the view. Lengths here are in percent of the canvas's
// longer side, but 1 is never less than 2 pixels of the photo. So 1 is as far as an edge may
// be from the view's.

import ./color { Color }
import ./geometry { Point }
import ./image { Image }
import ./outline { Outline }
import ./refusal { Side }
import ./ruler { Ruler, Site }
import ./sampling { nearest_color }
import ./sizing { Canvas }

// Colors are read this far from an edge, to be clear of its blur and still within a narrow border.
pub const distances = [0.2, 0.35, 0.5, 0.65, 0.8]

pub type Margin { image: Image, ruler: Ruler, side: Side }

pub fn Margin.new(image: Image, outline: Outline, canvas: Canvas, side: Side) -> Margin {
  scale = 100.0 / F64(max(canvas.width, canvas.height))
  in_percent = Ruler.new(image, outline, canvas).converted(length => scale * length)

  // A pixel covers the most at the side's farther end.
  corners = outline.corners.in_order()
  (start, end) = (corners[Int(side)], corners[Int(side.next())])
  unit = max(1.0, 2.0 * max(in_percent.pixel_size(side, start), in_percent.pixel_size(side, end)))
  Margin { image, ruler: in_percent.converted(length => length / unit), side }
}

pub fn Margin.length(self) -> F64 { @ruler.length(@side) }

pub fn Margin.locate(self, point: Point) -> Site { @ruler.locate(@side, point) }

pub fn Margin.sites_between_corners(self, points: [Point]) -> List<Site> {
  points
    .map(point => @locate(point))
    .filter(site => 0.0 <= site.along <= @length() and site.inset.abs() <= 1.0)
}

// Returns none for a place that's outside the photo.
pub fn Margin.color(self, along: F64, inset: F64) -> Color? {
  point = @ruler.source(@side, Site { along, inset })
  if @image.contains(point) { nearest_color(@image, point) } else { none }
}
