// Kestrel Wind Services, an invented firm that maintains wind farms. Its pools follow its
// departments, though the departments are busy at different times of year.
import ../rules/lines { Line }
import ./invent { Team, invent_lines }

const repair_season = [72, 76, 88, 100, 118, 142, 156, 150, 126, 104, 80, 66]
const delivery_season = [78, 74, 128, 84, 88, 94, 96, 92, 98, 118, 148, 162]
const office_season = [100, 104, 110, 100, 100, 92, 76, 72, 104, 112, 106, 82]

fn teams() -> List<Team> {
  crew = Team {
    size: 20,
    department: :field_service,
    plan: :standard,
    pool: :field,
    typical: 5200,
    season: repair_season,
  }

  desk = Team {
    size: 18,
    department: :sales,
    plan: :standard,
    pool: :office,
    typical: 4400,
    season: office_season,
    staffing: :turnover,
  }

  fleet = Team {
    size: 12,
    department: :logistics,
    plan: :basic,
    pool: :devices,
    typical: 3400,
    season: delivery_season,
  }

  [
    crew,
    Team { ..crew, size: 6, plan: :plus, typical: 15_500 },
    Team { ..crew, size: 7, plan: :basic, typical: 3600, staffing: :summer_only },
    desk,
    Team { ..desk, size: 4, plan: :plus, typical: 7600, trips: [2, 5, 9], staffing: :steady },
    Team { ..desk, size: 24, department: :engineering, typical: 2300 },
    Team { ..desk, size: 4, department: :engineering, plan: :basic, pool: :global, typical: 3300 },
    Team { ..desk, size: 12, department: :finance, typical: 1200 },
    Team { ..fleet, device: "Van tablet" },
    Team { ..fleet, size: 10, plan: :sensor, typical: 550, device: "Trailer tracker" },
    Team {
      size: 7,
      department: :leadership,
      plan: :plus,
      pool: :global,
      typical: 10_400,
      season: office_season,
      trips: [1, 2, 9, 10],
    },
  ]
}

pub fn lines() -> List<Line> { invent_lines(teams(), 2026) }
