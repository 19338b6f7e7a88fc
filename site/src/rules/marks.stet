// Marks one ewe out of 100. Half is for the call, and half is for the evidence behind it.
import ./anatomy { LambCount }
import ./sweep { Sweep }
import ./tags { Finding }

pub table Call | lambs: LambCount | label: Str {
  empty        | 0                | "Empty"
  single       | 1                | "Single"
  twins        | 2                | "Twins"
  triplets     | 3                | "Triplets"
}

pub table right_call(lambs: LambCount) -> Call {
  0 => :empty
  1 => :single
  2 => :twins
  3 => :triplets
}

claim every lambs: LambCount { right_call(lambs).lambs == lambs }

pub const full_marks = 100
pub const half_marks = 50
pub const slip_cost = 10
pub const haste_cost = 20

pub type Score = Int where 0 <= it <= full_marks
pub type Half = Int where 0 <= it <= half_marks

// A slip is a tag that repeats a lamb, or that isn't on one. Haste is calling a pregnant ewe before
// she's fully swept. An empty ewe's sweep is her evidence, so it's marked there instead.
pub data Marks { for_call: Half, for_evidence: Half, slips: Size, is_hasty: Bool }

pub fn Marks.total(self) -> Score {
  claim result == max(0, @for_call + @for_evidence - 10 * @slips - if @is_hasty { 20 } else { 0 })

  lost = slip_cost * @slips + if @is_hasty { haste_cost } else { 0 }
  max(0, @for_call + @for_evidence - lost)
}

pub fn mark(call: Call, lambs: LambCount, findings: [Finding], sweep: Sweep) -> Marks {
  spec is_backed_up = sweep.is_complete() and every lamb in 0..lambs { findings.has(:first(lamb)) }
  spec is_clean = every finding in findings { finding is :first(_) }
  claim (result.total() == 100) == (call.lambs == lambs and is_backed_up and is_clean)

  // These are the marks that README.md gives, in its own figures.
  spec tagged = range_list(0, lambs).count(lamb => findings.has(:first(lamb)))
  claim result.for_call == if call.lambs == lambs { 50 } else { 0 }
  claim if lambs > 0 and call != :empty { result.for_evidence == 50 * tagged / lambs }
  claim if lambs == 0 {
    result.for_evidence == if sweep.is_complete() { 50 } else { sweep.percent() / 4 }
  }

  claim result.slips == findings.count(finding => finding is :repeat(_, _) | :stray(_))
  claim result.is_hasty == (lambs > 0 and not sweep.is_complete())

  // Nobody is taught that a glance is enough to send a ewe away as empty, or that she can go with a
  // lamb inside her.
  claim if call == :empty and not sweep.is_complete() { result.total() < 75 }
  claim if call == :empty and lambs > 0 { result.total() == 0 }
  claim if call.lambs != lambs { result.total() <= 50 }

  // Nor is anyone taught to stop at the first lamb, however lucky the call.
  claim if not sweep.is_complete() { result.total() <= 80 }

  Marks {
    for_call: if call.lambs == lambs { half_marks } else { 0 },
    for_evidence: evidence(call, lambs, findings, sweep),
    slips: findings.count(finding => finding is not :first(_)),
    is_hasty: lambs > 0 and not sweep.is_complete(),
  }
}

// Tagging on the off chance never pays, and costs something unless there's nothing left to lose.
pub proof fn slips_never_pay(
  call: Call,
  lambs: LambCount,
  findings: [Finding],
  with_slip: [Finding],
  slip: Finding,
  sweep: Sweep,
) {
  require slip is not :first(_) and with_slip == findings + [slip]

  claim mark(call, lambs, with_slip, sweep).total()
    == max(0, mark(call, lambs, findings, sweep).total() - 10)
}

fn evidence(call: Call, lambs: LambCount, findings: [Finding], sweep: Sweep) -> Half {
  if lambs == 0 {
    return if sweep.is_complete() { half_marks } else { sweep.percent() / 4 }
  }

  if call == :empty { return 0 }
  half_marks * lambs_tagged(lambs, findings) / lambs
}

pub fn lambs_tagged(lambs: LambCount, findings: [Finding]) -> LambCount {
  claim result <= lambs
  claim result == range_list(0, lambs).count(lamb => findings.has(:first(lamb)))
  claim (result == lambs) == every lamb in 0..lambs { findings.has(:first(lamb)) }

  var tagged = 0
  for lamb in 0..lambs {
    if findings.has(:first(lamb)) { tagged += 1 }
  }

  tagged
}
