const pool_colors: List<Color> = [0x000000, 0x202020, 0x404040, 0x606060, 0x808080, 0xffffff]

fn seat_of(pool: Pool, ramp: Size, colors: [Color]) -> Seat {
  Seat { look: colors.map(shade => pool.id_of(shade)), ramp }
}

fn seated_in_turn(pool: Pool, capacity: ColorCount, follower: [Color]) -> Ramps? {
  leader = seat_of(pool, 0, [0x202020, 0x606060])
  ramps = try Ramps(capacity).seated(seat_of(pool, 0, [0x000000, 0x202020, 0x404040]), none)
  (try ramps.seated(leader, none)).seated(seat_of(pool, 1, follower), leader)
}

test "fillers give a ramp's colors the indices of its leader's" {
  pool = Pool(Set.of(pool_colors))
  ramps = seated_in_turn(pool, 4, [0x404040, 0xffffff]) else panic("there's room")
  expect ramps.palette_of(0, pool) == [0x000000, 0x202020, 0x404040, 0x606060]
  colors = ramps.palette_of(1, pool)
  expect (colors.size, colors[1], colors[3]) == (4, 0x404040, 0xffffff)
}

test "ramps can't be lined up in too few entries, or with a filler that's darker than black" {
  pool = Pool(Set.of(pool_colors))
  expect seated_in_turn(pool, 3, [0x404040, 0xffffff]) is none
  expect seated_in_turn(pool, 256, [0x000000, 0xffffff]) is none
}
