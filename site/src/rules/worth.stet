// What makes a change worth suggesting, in the search for pools and in the search for plans.
import ./tariff { Usd }

// Changing a line's pool or plan is a nuisance, so it has to save more than this for each line.
pub const worth_per_line: Usd = 25.00
