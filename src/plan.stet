// The jobs that were asked for, each fitted or refused.
import ./bands
import ./design { Design, Job, Yarn }
import ./fitting { Refusal, Warp, can_make }
import ./order { Order }
import ./tokens

// Every command prints from this, and no other module can build or change one.
pub type Plan {
  pub readonly title: Text,
  pub readonly yarns: List<Yarn>,
  pub readonly is_asymmetric: Bool,
  pub readonly is_partial: Bool,  // whether it leaves out any of the file's jobs
  pub readonly warps: List<Warp>,
  pub readonly refusals: List<Refusal>,
  pub readonly order: Order,
}
  claim order.is_order_for(@order, @warps, @yarns, @is_partial)
  // An order for part of the work is enough even if other orders use up the shelf.
  claim if @is_partial {
    every color, line in @order.lines {
      order.cm_needed(@warps, color) * 10
        <= line.cones * @yarns[color].cone_grams * @yarns[color].meters_per_kg
    }
  }
  // No thread has a color that the order leaves out.
  claim every warp in @warps {
    every color in warp.threads { color < @order.lines.size }
  }

// A name that's left out matches every job.
pub fn is_selected(job: Job, piece: Text?, weaver: Text?) -> Bool {
  matches(job.piece.name, piece) and matches(job.weaver.name, weaver)
}

fn matches(name: Str, wanted: Text?) -> Bool {
  typed = wanted else return true
  tokens.name_key(typed) == tokens.name_key(name)
}

// What these jobs would take if each filled its loom.
spec fn most_cm(jobs: [Job]) -> Int {
  jobs.sum(job => job.weaver.capacity() * job.thread_cm() * job.copies)
}

// Plans some or all of the design's jobs.
pub fn Plan.new(design: Design, jobs: [Job]) -> Plan {
  claim if fails { most_cm(jobs) > 1 << 56 }
  claim if succeeds {
    result.title == design.title
      and result.yarns == design.yarns
      and result.is_asymmetric == design.is_asymmetric
      and result.is_partial == (jobs != design.jobs)
  }

  // Each job that can be made has a warp, and each other has a refusal, once and in order.
  claim if succeeds {
    result.warps.map(warp => warp.job) == jobs.filter(job => can_make(design.warp, job))
  }

  claim if succeeds {
    result.refusals.map(refusal => refusal.job)
      == jobs.filter(job => not can_make(design.warp, job))
  }

  // Each of those is right for its own job.
  claim if succeeds {
    every warp in result.warps { fitting.is_right_warp(warp, design.warp) }
  }

  claim if succeeds {
    every refusal in result.refusals { fitting.has_right_offers(refusal, design.warp) }
  }

  claim if succeeds and bands.is_mirrored(design.warp) {
    every warp in result.warps { warp.threads.reversed() == warp.threads }
  }

  prove every layout: bands.Layout {
    if bands.follows(layout, design.warp) {
      every color in bands.threads_of(layout) { color < design.yarns.size }
    }
  } by {
    bands.threads_have_known_colors(design.warp, layout, design.yarns.size)
  }

  var warps = List<Warp>(), refusals = List<Refusal>()
  for at, job in jobs {
    invariant every color in 0..design.yarns.size {
      order.cm_needed(warps, color) <= most_cm(jobs[..at])
    }

    match fitting.fit(design.warp, job) {
      :fits(warp) => warps.push(warp)
      :refused(refusal) => refusals.push(refusal)
    }
  }

  is_partial = jobs != design.jobs
  Plan {
    title: design.title,
    yarns: design.yarns,
    is_asymmetric: design.is_asymmetric,
    is_partial,
    warps,
    refusals,
    order: Order(warps, design.yarns, is_partial),
  }
}
