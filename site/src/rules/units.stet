// The rules count in whole tenths and steps. These write them as people read them.
import ./controls { tenths_per_step }

pub fn tenths(amount: Int) -> Text {
  sign = if amount < 0 { "−" } else { "" }
  "{sign}{amount.abs() / 10}.{amount.abs() % 10}"
}

pub fn db(loss: Int) -> Text { "{tenths(loss)} dB" }
pub fn dbm(signal: Int) -> Text { "{tenths(signal)} dBm" }
pub fn kilometres(metres: Int) -> Text { "{tenths((metres + 50) / 100)} km" }

pub fn star_row(count: Int) -> Text { "★".repeat(count) + "☆".repeat(3 - count) }

pub fn degrees(steps: Int) -> Text {
  sign = if steps > 0 { "+" } else { "" }
  "{sign}{tenths(steps * tenths_per_step)}°"
}

expect dbm(-432) == "−43.2 dBm" and db(7) == "0.7 dB"
expect kilometres(4270) == "4.3 km"
expect degrees(-1) == "−0.5°" and degrees(0) == "0.0°" and degrees(5) == "+2.5°"
