// The separate streams of random numbers that one seed gives a cap.
import random

// `growth` is for the gills or the pores, and each spore has a stream of its own.
pub type Stream = rim | growth | ripeness | air | spore(Size)

// These numbers can never change, or saved pictures would.
fn Stream.number(self) -> Int {
  match self {
    :rim => 0
    :growth => 1
    :ripeness => 2
    :air => 3
    :spore(index) => index + 100
  }
}

// No two parts of a cap share a stream.
claim every a: Stream, b: Stream { (a.number() == b.number()) == (a == b) }

pub fn Stream.start(self, seed: Int) -> random.Rng { random.stream(seed, @number()) }

expect [Stream.rim, :growth, :ripeness, :air, :spore(0), :spore(7)].map(stream => stream.number())
  == [0, 1, 2, 3, 100, 107]
