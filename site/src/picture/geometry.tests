expect frame_for(600.0, 400.0)
  == Frame { scale: 0.5, left: 0.0, top: 0.0, right: 1200.0, bottom: 800.0 }

expect frame_for(800.0, 400.0).locate(400.0, 200.0) == (600.0, 400.0)
expect frame_for(600.0, 600.0).locate(0.0, 150.0) == (0.0, 0.0)
expect frame_for(600.0, 400.0).wrap(1310.0, 100.0) == -90.0
