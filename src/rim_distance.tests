import random
import ./outline { Outline }
import ./ruler { lines_around }

test "the distance to any rim is near what a ruler finds" (outline: Outline, seed: Int) {
  rim = Rim.new(outline, 100, 1, seed).moved(point(3, -7))
  distance = RimDistance.new(rim)
  Bounds { low, high } = Bounds.around(rim.corners)
  edges = lines_around(rim.corners)
  var rng = random.new(seed)
  places = List.filled_by(50, _ => point(rng.float() - 0.5, rng.float() - 0.5) * 150)
  for place in places + [low, high] {
    exact = edges.map(edge => edge.distance_to(place)).min() else panic("a rim has edges")

    // From beyond the bounds, the way bends by at most a right angle.
    detour = if place.max(low).min(high) == place { 1.0 } else { 2.0.sqrt() }
    expect exact - 1.2 <= distance.at(place) <= exact * detour + 1.2
  }
}
