// A tag says "here is another lamb". This finds out what each one really was.
import ./anatomy { Anatomy, Lamb, Matter }
import ./probe { Probe, Spot }
import ./slice { cut }
import ./space { Point }
import ./tissue { Tissue }

// A spot on the image that was frozen with the probe in this position.
pub data Tag { probe: Probe, spot: Spot }

pub fn Tag.point(self) -> Point { @probe.point_at(@spot) }

pub fn Tag.matter(self, anatomy: Anatomy) -> Matter { anatomy.matter_at(@point()) }

// A tag is judged by just what the image showed at its spot.
pub proof fn tag_matches_image(anatomy: Anatomy, tag: Tag) {
  claim tag.matter(anatomy) == cut(anatomy, tag.probe)[tag.spot.beam][tag.spot.step]
}

// A repeat has the position, in the list, of the first tag on the same lamb.
pub type Finding = first(lamb: Lamb) | repeat(lamb: Lamb, original: Int) | stray(tissue: Tissue)

pub fn Finding.lamb(self) -> Lamb? {
  match self {
    :first(lamb) | :repeat(lamb, _) => lamb
    :stray(_) => none
  }
}

// Returns a finding for each tag.
pub fn judge(anatomy: Anatomy, tags: [Tag]) -> List<Finding> {
  claim result.size == tags.size
  claim every i, tag in tags { result[i].lamb() == tag.matter(anatomy).lamb }
  claim every i, finding in result {
    if finding is :stray(tissue) { tissue == tags[i].matter(anatomy).tissue }
  }

  claim every i, finding in result {
    (finding is :repeat(_, _))
      == (finding.lamb() is not none and any j in 0..i { result[j].lamb() == finding.lamb() })
  }

  claim every i, finding in result {
    if finding is :repeat(lamb, original) { 0 <= original < i and result[original] == :first(lamb) }
  }

  // No lamb is ever counted twice.
  claim every i, finding in result {
    every j in 0..i {
      if finding is :first(_) { result[j] != finding }
    }
  }

  matters = tags.map(tag => tag.matter(anatomy))
  List.filled_by(tags.size, i => finding_for(matters, i))
}

fn finding_for(matters: [Matter], position: Int) -> Finding {
  require 0 <= position < matters.size

  lamb = matters[position].lamb else return :stray(matters[position].tissue)
  match matters[..position].find_where(earlier => earlier.lamb == lamb) {
    some(original) => :repeat(lamb, original)
    none => :first(lamb)
  }
}

// The positions of all the tags that were on this lamb.
pub fn tags_on(lamb: Lamb, findings: [Finding]) -> List<Int> {
  claim every i, finding in findings { result.has(i) == (finding.lamb() == lamb) }
  claim result == range_list(0, findings.size).filter(i => findings[i].lamb() == lamb)

  var positions = List<Int>()
  for i, finding in findings {
    if finding.lamb() == lamb { positions.push(i) }
  }

  positions
}
