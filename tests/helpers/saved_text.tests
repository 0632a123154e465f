// Writes the parts of a saved sample by hand.

pub fn saved_step(name: Str, size: Int = 1, chance: Str = "1/2", stratum: Str = "") -> Text {
  "\{\"name\":\"{name}\",\"stratum\":\"{stratum}\",\"size\":{size},\"chance\":\"{chance}\"}"
}
