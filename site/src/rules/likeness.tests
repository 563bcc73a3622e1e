import ./sea { sea_with }

expect likeness(sea_with([]), :birds) == Likeness { nearest: :sky, next: :foam }
expect likeness(sea_with([:fish]), :birds) == Likeness { nearest: :fish, next: :sky }

// Horses share three features with birds, as the sky does, but the fish have all of those already.
expect likeness(sea_with([:fish, :horses]), :birds) == Likeness { nearest: :fish, next: :sky }

// Whales share four, which is more than the sky.
expect likeness(sea_with([:fish, :whales]), :birds) == Likeness { nearest: :fish, next: :whales }

// Whales and bees both share four, and the newer comes first.
expect likeness(sea_with([:whales, :bees]), :birds) == Likeness { nearest: :bees, next: :whales }
expect likeness(sea_with([:bees, :whales]), :birds) == Likeness { nearest: :whales, next: :bees }
