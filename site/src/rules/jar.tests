import ./dough { Exposure }
import ./kitchen
import ./night { Night }
import ./support/play { draw_to, rest }
import ./vector { xy }

fn blend(white: Size, wholemeal: Size, rye: Size, seeds: Size) -> List<Grain> {
  List.filled(rye, Grain.rye)
    + List.filled(white, Grain.white)
    + List.filled(seeds, Grain.seeds)
    + List.filled(wholemeal, Grain.wholemeal)
}

// The player has a piece of three seeds, and every other blob is a crumb that lies by itself.
fn with_lumps(grains: [Grain]) -> Dough {
  var dough = Dough([xy(0.0, 0.0); 3], 0, grains: [Grain.seeds; 3])
  for i, grain in grains { dough.feed(xy(F64(i + 1) * 50.0, 0.0), grain) }
  dough
}

// The jar's white, wholemeal, rye and seeds, and then the blobs scraped up, fed and left to dry.
fn scraped_from(white: Size, wholemeal: Size, rye: Size, seeds: Size) -> List<Int> {
  it = scrape(with_lumps(blend(white, wholemeal, rye, seeds)))
  Grain.all.map(grain => Int(it.jar.blobs_of(grain))) + [it.scraped, it.fed, it.left_to_dry]
}

test scraped_from {
  26, 7, 7, 0   => [26, 7, 7, 0, 40, 0, 0]
  0, 0, 0, 0    => [24, 0, 0, 0, 0, 24, 0]
  4, 0, 6, 0    => [18, 0, 6, 0, 10, 14, 0]
  30, 12, 13, 5 => [18, 12, 13, 5, 60, 0, 12]
  0, 0, 23, 0   => [1, 0, 23, 0, 23, 1, 0]
  0, 24, 0, 0   => [0, 24, 0, 0, 24, 0, 0]
  1, 47, 0, 0   => [1, 47, 0, 0, 48, 0, 0]
  1, 48, 0, 0   => [0, 48, 0, 0, 49, 0, 1]
  5, 20, 30, 10 => [0, 8, 30, 10, 65, 0, 17]
  5, 5, 30, 30  => [0, 0, 18, 30, 70, 0, 22]
  1, 1, 1, 50   => [0, 0, 0, 48, 53, 0, 5]
}

type Few = Int where 0 <= it <= 30

test "the jar is what a baker gets by picking out the best blobs one at a time" (
  white: Few,
  wholemeal: Few,
  rye: Few,
  seeds: Few,
) {
  lumps = blend(white, wholemeal, rye, seeds)
  var picked = List<Grain>()
  for wanted in [Grain.seeds, :rye, :wholemeal, :white] {
    for grain in lumps {
      if grain == wanted and picked.size < 48 { picked.push(grain) }
    }
  }

  while picked.size < 24 { picked.push(:white) }
  expect scrape(with_lumps(lumps)).jar.grains() == picked.reversed()
}

test "a crust isn't scraped up, and a lump that's nearly dry is" {
  var dough = with_lumps([:rye, :wholemeal])
  dough.expose([0, 0, 0, 9000, 1700].map(thirst => Exposure { thirst }))
  _ = dough.shed_crust()
  expect scrape(dough).jar == Jar { white: 23, wholemeal: 1, rye: 0, seeds: 0 }
}

// Checks how a night begins, and that its starter can leave the jar.
fn rests_and_pours(jar: Jar) {
  var night = Night(:tuesday, jar)
  expect night.dough.blobs.map(blob => blob.grain) == jar.grains()
  expect night.dough.blobs.all(blob => blob.gas == 350 and blob.thirst == 0)
  for _ in 0..180 {
    expect night.dough.lead().size == jar.size() and night.dough.lead().rise_percent() == 35
    expect night.dough.shape.bodies.all(body => kitchen.jar_inside.has(body.at))
    rest(edit night, 1)
  }

  draw_to(edit night, 520.0, 450.0, 360)
  expect night.dough.lead().center.distance_to(xy(520.0, 700.0)) < 30.0
  expect night.dough.shape.lumps().is_empty()
}

test "a jar of any size rests inside the glass as one piece, and can pour out" {
  set_time_limit(120s)
  rests_and_pours(all_white(each(24..=48)))
}

test "so does a jar of several flours, which each blob keeps" {
  lumps = each(blend(4, 0, 6, 0), blend(30, 12, 13, 5))
  rests_and_pours(scrape(with_lumps(lumps)).jar)
}
