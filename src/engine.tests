const tea = Key { owner: "ann", id: "tea" }

// These say which commands are refused when memory is short.
expect adds_timer(:set(tea, 5, "", 10))
expect adds_timer(:repeat(tea, 5, Repeat { interval: 1, times: :forever }, "", 10))

expect not adds_timer(:cancel(tea))
  and not adds_timer(:move(tea, 5))
  and not adds_timer(:acknowledge("ann", 1))
  and not adds_timer(:tick(5))
