// Gives each item a number that anyone who has the seed can reproduce, and nobody else can predict.
import sha256
import ./ladder { Percent }

pub type Seed = Text where not it.is_blank(), "can't be blank"
pub type Draw = Percent where 0 <= it < 100

// Changing this formula would change which items every existing log selects.
pub fn draw(seed: Seed, item: Str) -> Draw {
  digest = sha256.sha256("{seed}:{item}")
  number = digest.be64(0) else panic("a digest has 32 bytes")
  Percent.units(Int(number % 10_000))
}
