// What the people need, once the churning is over.
import ./things { Thing }

pub type Craft = cooking | courting | travel

// The people meet their needs in this order. `usual` is what we would use.
pub table Need | craft: Craft | usual: Thing {
  heat         | :cooking     | :fire
  food         | :cooking     | :barley
  gift         | :courting    | :flowers
  song         | :courting    | :birds
  mount        | :travel      | :horses
  guide        | :travel      | :stars
}

// A craft's two needs, in order.
pub fn Craft.needs(self) -> (Need, Need) {
  claim Int(result.0) < Int(result.1)
  claim every need: Need {
    (need.craft == self) == (need == result.0 or need == result.1)
  }

  (Need.all[2 * Int(self)], Need.all[2 * Int(self) + 1])
}
