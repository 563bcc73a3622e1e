// The sketch for each thing.
import ../rules/things { Thing }
import ./animals
import ./beginnings
import ./ground
import ./heavens
import ./marks { Sketch }

pub table sketch_of(thing: Thing) -> Sketch {
  :sun       => heavens.sun()
  :moon      => heavens.moon()
  :stars     => heavens.stars()
  :clouds    => heavens.clouds()
  :rain      => heavens.rain()
  :lightning => heavens.lightning()
  :wind      => heavens.wind()
  :rainbow   => heavens.rainbow()
  :snow      => heavens.snow()
  :fire      => heavens.fire()
  :mountains => ground.mountains()
  :rivers    => ground.rivers()
  :salt      => ground.salt()
  :pearls    => ground.pearls()
  :trees     => ground.trees()
  :grass     => ground.grass()
  :flowers   => ground.flowers()
  :barley    => ground.barley()
  :peaches   => ground.peaches()
  :mushrooms => ground.mushrooms()
  :honey     => ground.honey()
  :drums     => ground.drums()
  :bells     => ground.bells()
  :boats     => ground.boats()
  :birds     => animals.birds()
  :fish      => animals.fish()
  :whales    => animals.whales()
  :serpents  => animals.serpents()
  :bees      => animals.bees()
  :moths     => animals.moths()
  :horses    => animals.horses()
  :cattle    => animals.cattle()
  :tigers    => animals.tigers()
  :tortoises => animals.tortoises()
  :frogs     => animals.frogs()
  :wolves    => animals.wolves()
  :sea       => beginnings.sea()
  :sky       => beginnings.sky()
  :foam      => beginnings.foam()
  :rope      => beginnings.rope()
  :curd      => beginnings.curd()
  :churn     => beginnings.churn()
  :gods      => beginnings.gods()
}
