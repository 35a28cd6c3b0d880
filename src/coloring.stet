// Decides which of the picture's crayons a region gets.
import ./crayons { Crayon }
import ./geometry { Point, Rect, Region, mm }
import ./outlines
import ./picture { FramedPicture }
import ./votes { Votes }

// Rounding seldom moves an edge this far.
const hair = mm / 20

// The point is in the region, and over a hair away from its outline and from every shape's edge.
spec fn is_safe_sample(point: Point, region: Region, picture: FramedPicture) -> Bool {
  outlines.is_inside(Rect.around(point, 5, 5), region)
    and picture.is_plain(Rect.around(point, 5, 5))
}

// Rounding moves edges by a hair, and may leave a hairline out of the borders, so a point near
// either kind of line could give the wrong color.
pub fn crayon_of(region: Region, picture: FramedPicture) -> Crayon {
  // A hairline never decides the color of a region that has more than hairlines in it.
  claim (every point: Point { not is_safe_sample(point, region, picture) }) or any point: Point {
    is_safe_sample(point, region, picture) and picture.color_at(point) == result
  }

  // The first search is quicker at ruling out a hairline that has many others beside it.
  if outlines.find_place(region, [], hair, hair) is not none {
    nearby = picture.near(outlines.bounds_of(region).grown(hair))
    if outlines.find_place(region, nearby.shape_edges(), hair, hair) is some(point) {
      return nearby.crayon_at(point)
    }
  }

  // The region, or each patch of color in it, is thinner than the line around it. So a color along
  // it will do.
  stretches = region.stretches()
  voters = if stretches.is_empty() { region.edges[..] } else { stretches[..] }
  Votes.among(voters, line => picture.crayon_at(picture.within(line.point_at(1, 2)))).winner()
}
