// One ewe's scan, from the first slice to the call.
import ./ewe { Ewe }
import ./gas { is_hidden }
import ./marks { Call, Marks, mark }
import ./probe { Probe, Spot }
import ./region { Cell, cell_at }
import ./sweep { Sweep, shows }
import ./tags { Finding, Tag, judge }

pub const most_tags = 6

// Other files can only change an exam through `apply`, so its claims hold for the whole page.
pub type Exam {
  pub readonly ewe: Ewe,
  pub readonly probe: Probe,
  pub readonly is_frozen: Bool,
  pub readonly sweep: Sweep,
  pub readonly tags: List<Tag>,
  pub readonly call: Call?,
  opening_sweep: Sweep,
}
  // The probe is never on a hill ewe's wool, before the call or after it, and no tag's image is.
  claim @ewe.kind.allows(@probe) and every tag in @tags { @ewe.kind.allows(tag.probe) }
  claim @tags.size <= most_tags
  // No two tags are alike, so removing one never takes another with it.
  claim every i, tag in @tags {
    every j in 0..i { @tags[j] != tag }
  }
  // Until the call, all that's in the current image counts as swept, unless gas hides it.
  claim every cell: Cell {
    if @call is none and shows(@probe, @ewe.pockets, cell) { @sweep.has(cell) }
  }
  // So does all that's in a tag's image. Bringing one back jumps the probe, but sweeps nothing new.
  claim every tag in @tags {
    every cell: Cell {
      if shows(tag.probe, @ewe.pockets, cell) { @sweep.has(cell) }
    }
  }

// The start may have been chosen on another kind of ewe, so it's only taken as far as she allows.
pub fn Exam.new(take ewe: Ewe, start: Probe = Probe {}) -> Exam {
  claim identical(result.ewe, old ewe) and result.tags.is_empty() and result.call is none
  claim result.probe == result.ewe.kind.limit(start) and not result.is_frozen
  claim not result.is_under_way()
  claim every cell: Cell {
    result.sweep.has(cell) == shows(result.probe, result.ewe.pockets, cell)
  }

  // The first slice is on the screen before the student has done anything.
  probe = ewe.kind.limit(start)
  var sweep = Sweep()
  sweep.add(probe, ewe.pockets)
  Exam { ewe, probe, is_frozen: false, sweep, tags: [], call: none, opening_sweep: sweep }
}

// The student has tagged or swept something, and hasn't called her yet.
pub fn Exam.is_under_way(self) -> Bool {
  @call is none and (not @tags.is_empty() or @sweep != @opening_sweep)
}

// All else that's in the image has been swept, so this has no need to look at where her gas is.
pub fn Exam.is_gas_in_the_way(self) -> Bool {
  claim result
    == (@call is none and not @is_frozen and any spot: Spot {
      is_hidden(@ewe.pockets, @probe, spot)
        and cell_at(@probe.point_at(spot)) is some(cell)
        and not @sweep.has(cell)
    })

  @call is none and not @is_frozen and @sweep.lacks_some_of(@probe)
}

pub type Move = place(Probe) | freeze | unfreeze | tag(Spot) | untag(Tag) | call(Call)

// A move that isn't allowed at the moment does nothing.
pub fn Exam.apply(edit self, move: Move) {
  claim identical(@ewe, old @ewe)

  // A cell only becomes swept by being in the image that's now on the screen, and it stays swept.
  claim every cell: Cell {
    if old @sweep.has(cell) {
      @sweep.has(cell)
    } else if @sweep.has(cell) {
      shows(@probe, @ewe.pockets, cell)
    }
  }

  // A new tag is on the image that was frozen.
  claim every tag in @tags {
    (old @tags).has(tag) or (old @is_frozen and tag.probe == old @probe)
  }

  // The probe goes where it's put, as far as this ewe allows, and nowhere else. Only a move of it
  // sweeps anything.
  claim if move is :place(probe) {
    @probe == @ewe.kind.limit(probe)
  } else {
    @probe == old @probe and identical(@sweep, old @sweep)
  }

  claim @is_frozen == match move {
    :freeze => true
    :unfreeze | :place(_) => false
    else => old @is_frozen
  }

  // A tag is made at just the spot that's asked for, and only leaves when it's the one removed.
  claim @tags == match move {
    :tag(spot) if (old self).accepts_tag(spot) => old @tags + [Tag { probe: old @probe, spot }]
    :untag(tag) if old @call is none => (old @tags).filter(other => other != tag)
    else => old @tags
  }

  // A call that's made is taken, and nothing else makes one.
  claim if move is :call(call) and old @call is none { @call == call } else { @call == old @call }

  // The debrief gives the answer away, so nothing that's marked can change after the call.
  claim if old @call is not none {
    @call == old @call and @tags == old @tags and identical(@sweep, old @sweep)
  }

  match move {
    :place(probe) => {
      @probe = @ewe.kind.limit(probe)
      @is_frozen = false
      if @call is none { @sweep.add(@probe, @ewe.pockets) }
    }
    :freeze => @is_frozen = true
    :unfreeze => @is_frozen = false
    :tag(spot) => if @can_tag() and not @is_tagged(spot) { @tags.push(Tag { probe: @probe, spot }) }
    :untag(tag) => if @call is none { @tags.retain(other => other != tag) }
    :call(call) => if @call is none { @call = call }
  }
}

// There's room for six tags, and each has to be more than two spots from any other on its image.
spec fn Exam.accepts_tag(self, spot: Spot) -> Bool {
  @is_frozen and @call is none and @tags.size < 6 and every tag in @tags {
    tag.probe != @probe
      or not (-2 <= tag.spot.beam - spot.beam <= 2 and -2 <= tag.spot.step - spot.step <= 2)
  }
}

pub fn Exam.can_tag(self) -> Bool { @is_frozen and @call is none and @tags.size < most_tags }

// A second click on a tag is a slip of the finger, and not another lamb.
fn Exam.is_tagged(self, spot: Spot) -> Bool {
  @tags.any(tag => {
    tag.probe == @probe
      and (tag.spot.beam - spot.beam).abs() <= 2
      and (tag.spot.step - spot.step).abs() <= 2
  })
}

pub data Debrief { call: Call, findings: List<Finding>, marks: Marks }

// There's no debrief until the ewe has been called.
pub fn Exam.debrief(self) -> Debrief? {
  claim (result is none) == (@call is none)
  claim if result is some(debrief) {
    @call == debrief.call
      and debrief.findings == judge(@ewe.anatomy, @tags)
      and debrief.marks == mark(debrief.call, @ewe.anatomy.lamb_count, debrief.findings, @sweep)
  }

  claim if result is some(debrief) and @call == :empty and debrief.marks.total() == 100 {
    @ewe.anatomy.lamb_count == 0 and every cell: Cell { @sweep.has(cell) }
  }

  // Full marks mean that no cell or lamb was missed, and no lamb was counted twice, whatever the
  // findings say.
  spec lambs = @ewe.anatomy.lamb_count
  spec tagged = @tags.map(tag => tag.matter(@ewe.anatomy).lamb)
  claim if result is some(debrief) and debrief.marks.total() == 100 {
    debrief.call.lambs == lambs
      and every cell: Cell { @sweep.has(cell) }
      and every lamb in 0..lambs { tagged.has(some(lamb)) }
      and every i, lamb in tagged { lamb is not none and not tagged[..i].has(lamb) }
  }

  call = try @call
  findings = judge(@ewe.anatomy, @tags)
  Debrief { call, marks: mark(call, @ewe.anatomy.lamb_count, findings, @sweep), findings }
}
