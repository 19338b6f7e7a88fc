// The hidden inside of one ewe. Images and tags both come from asking it what is at a point.
import ./shape { Shape }
import ./space { Bounds, Point }
import ./tissue { Tissue }

pub const most_lambs = 3

pub type LambCount = Int where 0 <= it <= most_lambs

// Lambs are numbered from 0 within their ewe.
pub type Lamb = Int where 0 <= it < most_lambs

// What is at a point. It belongs to one lamb, or to none if it's the ewe's own.
pub data Matter { tissue: Tissue, lamb: Lamb? = none }

pub data Part { shape: Shape, matter: Matter }

// Where parts overlap, the earliest one in the list is what's there.
pub data Anatomy { lamb_count: LambCount, parts: List<Part> }

// Gut fills all the space that no part does.
const filler = Matter { tissue: :gut }

pub fn Anatomy.matter_at(self, at: Point) -> Matter {
  claim result
    == (@parts.first_where(part => part.shape.contains(at))?.matter else Matter { tissue: :gut })

  for part in @parts {
    if part.shape.contains(at) { return part.matter }
  }

  filler
}

// Leaves out the parts that don't reach into the box, which changes nothing inside it.
pub fn Anatomy.cropped_to(self, box: Bounds) -> Anatomy {
  claim every at: Point {
    if box.contains(at) { result.matter_at(at) == @matter_at(at) }
  }

  Anatomy { lamb_count: @lamb_count, parts: @parts.filter(part => part.shape.bounds.meets(box)) }
}
