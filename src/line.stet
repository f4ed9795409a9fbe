// The grading line and the people on it. Its outlets are packing tables and bulk bins.
import json { Json }
import ./bands { Bands }
import ./crop { Kind }

pub type Rate = Int where 1 <= it <= 1_000_000  // in fruit a minute
pub type Places = Int where it >= 1

pub data Table {
  name: Text,
  rate: Rate,                  // the most that it can take, however many packers it has
  places: Places,              // the most packers that it has room for
  sizes: List<Text>? = none,   // none if it can pack every size
  grades: List<Text>? = none,  // none if it can pack every grade
}

// A bin takes any mix of fruit, and needs no packer.
pub data Bin { name: Text, rate: Rate }

pub data Packer { name: Text, rate: Rate }

Table is Json
Bin is Json

pub data Line {
  belt_rate: Rate,  // its top rate
  bands: Bands,
  grades: List<Text>,
  tables: List<Table>,
  bins: List<Bin>,
  packers: List<Packer>,
}
  where bins.size > 0,  // Even a kind that no sample had needs somewhere to go.
    every j in 0..tables.size {
      every i in 0..j { tables[i].name != tables[j].name }
    },
    every j in 0..packers.size {
      every i in 0..j { packers[i].name != packers[j].name }
    }

pub fn Table.can_pack(self, kind: Kind) -> Bool {
  claim result
    == ((@sizes is none or @sizes is some(sizes) and sizes.has(kind.size))
      and (@grades is none or @grades is some(grades) and grades.has(kind.grade)))

  allows(@sizes, kind.size) and allows(@grades, kind.grade)
}

fn allows(names: List<Text>?, name: Str) -> Bool {
  if names is some(listed) { listed.has(name) } else { true }
}
