// Compares the server with the model, on drawn catalogs and citations.
import random
import ./catalog_file
import ./draw
import ./model { Serial, Vendor, World }

// The file is on both sides so that a failure shows it.
fn expect_accepted(world: World, is_sound: Bool) {
  file = world.file()
  expect (catalog_file.parse(file) succeeds, file) == (is_sound, file)
}

test "a run is accepted just if it's in order, and leaves no reader without an answer" (seed: u64) {
  var rng = random.new(seed)
  for size in 0..=6 {
    run = draw.any_run(edit rng, size)
    world = World { serials: [Serial { titles: ["A"], issn: "1234-5679", run }] }
    expect_accepted(world, model.is_sound_run(run))
  }
}

test "a holding is accepted just if each end is one place, and each gap has an issue" (seed: u64) {
  var rng = random.new(seed)
  run = draw.sound_run(edit rng)
  for _ in 0..4 {
    deal = draw.any_deal(edit rng, 0, "A", run)
    world = World {
      serials: [Serial { titles: ["A"], issn: "1234-5679", run }],
      vendors: [Vendor { name: "S", deals: [deal] }],
    }

    expect_accepted(world, deal.is_sound(run))
  }
}
