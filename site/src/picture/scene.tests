import ../rules/myth { myth_of }

test "as an offering arrives, the last custom stays where it is" {
  scene = Scene { ..Scene(myth_of("4242-5bc6hgy8v1325231v86"), :settling([])), age: 0.0 }
  expect scene.arrival(:tigers) == 0.0 and scene.arrival(:frogs) == 1.0
}
