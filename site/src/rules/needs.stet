// What the people need, once the churning is over.
import ./things { Thing }

pub type Craft = cooking | courting | travel

// The people meet their needs in this order. `usual` is what we would use.
pub table Need | craft: Craft | usual: Thing {
  heat         | :cooking     | :fire
  food         | :cooking     | :barley
  gift         | :courting    | :flowers
  song         | :courting    | :birds
  mount        | :travel      | :horses
  guide        | :travel      | :stars
}
