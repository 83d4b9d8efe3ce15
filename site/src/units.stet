// Writes amounts as the page shows them.
import ./rules/tempo

pub fn microlitres(ink: Int) -> Text { "{ink.with_commas()} µL" }

pub fn seconds(ticks: Int) -> Text { (tempo.to_ms(ticks) / 1000.0).to_fixed(1) }
