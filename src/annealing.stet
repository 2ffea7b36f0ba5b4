// Decides which changes a search keeps: early on even some bad ones, and at the end only good ones.
import random

// The temperature is the size of a loss that has a fair chance of being accepted.
pub data Schedule { steps: Int, hot: F64, cold: F64 }

pub fn Schedule.accepts(self, step: Int, loss: F64, edit rng: random.Rng) -> Bool {
  if loss <= 0.0 { return true }
  temperature = @hot * (@cold / @hot).pow(F64(step) / F64(@steps))
  rng.chance((-loss / temperature).exp())
}
