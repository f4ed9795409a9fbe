// What a stage's fruit asks of a draft's tables, in exact whole numbers.
import ./belt
import ./crop { Mix }
import ./draft { Draft }
import ./layout
import ./margin { Margin, Share, peak_share }

pub type Demand {
  pub readonly shares: List<Share>,  // each job's share of the fruit, with any margin
  pub readonly top_rate: Int,  // what the belt and the bins allow, which no layout can improve on
}

pub fn Demand.new(draft: Draft, mix: Mix, margin: Margin?) -> Demand {
  proved require draft.is_sound()

  lanes = draft.lanes()
  binned = peak_share(margin, belt.sampled(mix, lanes, :bins), mix.total)
  bin_rate = layout.capacity(draft.line, lanes, :bins)
  Demand {
    shares: draft.kinds.map(kind => peak_share(margin, mix.count(kind), mix.total)),
    top_rate: belt.rate_limit(draft.line.belt_rate, bin_rate, binned.count, binned.total),
  }
}

pub fn Demand.belt_rate(self, draft: Draft) -> Int {
  var rate = @top_rate
  for job, share in @shares {
    rate = belt.rate_limit(rate, draft.capacities[job], share.count, share.total)
  }

  rate
}

// The fruit a minute that a job's tables have to take. Even one with no fruit needs a packer.
pub type Need = Int where it >= 1

pub fn Demand.needs(self, belt_rate: Int) -> List<Need> {
  @shares.map(share => {
    flow = belt_rate.mul_div(share.count, share.total, :ceiling) else panic("a share is at most 1")
    Need(max(flow, 1))
  })
}

// The first job whose tables can't take what they have to, if there is one.
pub fn short_job(capacities: [Int], needs: [Need]) -> Size? {
  claim if result is none {
    every capacity in capacities { capacity > 0 }
  }

  for job, capacity in capacities {
    if capacity < needs[job] { return job }
  }

  none
}
