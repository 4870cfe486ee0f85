// The ranges of what people enter. Each is far beyond any real haul, and keeps a trip's totals well
// inside an Int.

pub type Kobo = Int where 0 <= it <= 100_000_000_000  // a billion naira
pub type Km = Int where 1 <= it <= 10_000
pub type DetourKm = Int where 0 <= it <= 10_000
pub type Kg = Int where 1 <= it <= 200_000
pub type KoboPerHour = Int where 0 <= it <= 50_000_000
pub type Minutes = Int where 1 <= it <= 86_400  // 60 days
