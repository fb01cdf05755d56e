// The jobs that were asked for, each fitted or refused.
import unicode
import ./design { Design, Job, Yarn }
import ./fitting { Refusal, Warp }
import ./order

pub data Plan {
  title: Text,
  yarns: List<Yarn>,
  warps: List<Warp>,
  refusals: List<Refusal>,
  order: List<order.Line>,
}

// A name that's left out matches every job.
pub fn is_selected(job: Job, piece: Text?, weaver: Text?) -> Bool {
  matches(job.piece.name, piece) and matches(job.weaver.name, weaver)
}

fn matches(name: Str, wanted: Text?) -> Bool {
  typed = wanted else return true
  unicode.name_key(typed) == unicode.name_key(name)
}

pub fn Plan.new(design: Design) -> Plan {
  claim if succeeds { result.warps.size + result.refusals.size == design.jobs.size }

  var warps = List<Warp>(), refusals = List<Refusal>()
  for job in design.jobs {
    match fitting.fit(design.warp, job) {
      :fits(warp) => warps.push(warp)
      :refused(refusal) => refusals.push(refusal)
    }
  }

  Plan {
    title: design.title,
    yarns: design.yarns,
    warps,
    refusals,
    order: order.lines(warps, design.yarns),
  }
}
