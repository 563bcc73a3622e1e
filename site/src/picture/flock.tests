import ../rules/sea { sea_with }

expect flock_members(sea_with([])) == (Thing.foam, none)
expect flock_members(sea_with([:fish])) == (Thing.fish, none)
expect flock_members(sea_with([:fish, :bees])) == (Thing.fish, some(Thing.bees))
expect flock_members(sea_with([:fish, :birds])) == (Thing.birds, none)
