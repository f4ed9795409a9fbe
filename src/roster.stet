// Each table's job and each packer's table, as positions like a draft's. Unlike a draft, it has no
// totals, and may post packers to a table that has no job or no room for them.
import ./crop { Kind }
import ./line { Line }

pub data Roster { jobs: List<Size?>, posts: List<Size?> }

// Whether it's for this line, and gives each table only a job that it can do.
pub spec fn Roster.suits(self, line: Line, kinds: [Kind]) -> Bool {
  @jobs.size == line.tables.size
    and @posts.size == line.packers.size
    and every table, given in @jobs { may_have(line, kinds, table, given) }
}

pub spec fn may_have(line: Line, kinds: [Kind], table: Int, given: Size?) -> Bool {
  if given is some(job) {
    0 <= table < line.tables.size and job < kinds.size and line.tables[table].can_pack(kinds[job])
  } else {
    true
  }
}

// Whether each job also has a table that someone is posted to.
pub spec fn Roster.is_usable(self, line: Line, kinds: [Kind]) -> Bool {
  @suits(line, kinds) and every job in 0..kinds.size {
    any table, given in @jobs {
      given is some(own) and own == job and has_packer(@posts, table)
    }
  }
}

pub spec fn has_packer(posts: [Size?], table: Int) -> Bool {
  any post in posts { post is some(at) and at == table }
}
