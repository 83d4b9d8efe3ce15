// The page's state, and the only functions that change it.
import ./rules/design { Design }
import ./rules/wall { grow }

pub var chosen = Design("Make no small plans.", patches: [0, 3, 2, 1])
pub live grown = grow(@chosen)

pub fn write(text: Str) { @chosen.write(text) }
