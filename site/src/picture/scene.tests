import ../rules/myth { myth_of }
import ../samples { needs_met }

test "as an offering arrives, the last custom stays where it is" {
  scene = Scene { ..Scene(myth_of("{needs_met}6"), :settling([])), age: 0.0 }
  expect scene.arrival(:tigers) == 0.0 and scene.arrival(:frogs) == 1.0
}
