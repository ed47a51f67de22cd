// Invents phone lines and a year of their daily use. The same seed always gives the same lines.
import random { Rng }
import ../rules/calendar { Month, days_before, days_in, month_count }
import ../rules/lines { Department, Line, Service, Usage, Use }
import ../rules/tariff { Megabytes, Plan, Pool }

// `turnover` means that some of a team's people join or leave during the year.
pub type Staffing = steady | turnover | summer_only

// A group of similar lines. `typical` is what one uses in an ordinary month, and `season` scales
// that for each month, in percent. Its people may spend a week abroad in each month of `trips`.
pub data Team {
  size: Size,
  department: Department,
  plan: Plan,
  pool: Pool,
  typical: Megabytes,
  season: [Int; 12] = [100; 12],
  trips: List<Month> = [],
  staffing: Staffing = :steady,
  device: Text? = none,
}

const first_names: List<Text> = """
  Amara Bruno Carmen Darius Elena Farid Greta Hiro Imani Jonas Keiko Luis Mira Noor Oskar Priya Quinn
  Rosa Samir Tessa Umar Vera Wes Ximena Yusuf Zoe Anders Bea Callum
  """.words()
  .list()
  .map(word => "{word}")

const last_names: List<Text> = """
  Lindqvist Adeyemi Novak Castillo Whitlock Haddad Brennan Sato Delacroix Mbeki Kowalski Ferreira
  Thorne Iyer Gallagher Ortega Vance Eriksen Rahman Petrov Jansen Quigley Ueda Zielinski Marsh Okafor
  Bianchi Yilmaz Holt Nakamura Sandoval
  """.words()
  .list()
  .map(word => "{word}")

pub fn invent_lines(teams: [Team], seed: Int) -> List<Line> {
  var rng = random.new(seed), lines = List<Line>()
  for team in teams {
    for position in 0..team.size {
      id = lines.size + 1
      name = team.device.map(kind => "{kind} {(position + 1).zero_pad(2)}") else person_name(id)
      service = invent_service(team.staffing, edit rng)
      usage = invent_usage(team, service, edit rng)
      lines.push(Line {
        id,
        name,
        department: team.department,
        plan: team.plan,
        pool: team.pool,
        service,
        usage,
      })
    }
  }

  lines
}

// The two lists' sizes are different primes, so no name comes twice among the first 899.
fn person_name(id: Int) -> Text {
  "{first_names[id * 11 % first_names.size]} {last_names[id % last_names.size]}"
}

fn invent_service(staffing: Staffing, edit rng: Rng) -> Service {
  match staffing {
    :steady => Service {}
    :summer_only => Service { first: rng.between(125, 160), last: rng.between(250, 290) }
    :turnover => match rng.below(8) {
      0 => Service { first: rng.between(20, 280) }
      1 => Service { last: rng.between(100, 340) }
      else => Service {}
    }
  }
}

fn invent_usage(team: Team, service: Service, edit rng: Rng) -> List<Usage> {
  appetite = team.typical * rng.between(55, 145) / 100
  var usage = List<Usage>()
  for month in 0..month_count {
    daily = appetite * team.season[month] / 100 / days_in(month)
    is_traveling = team.trips.has(month) and rng.chance(0.8)
    departure = rng.between(3, 20)
    var days = List<Use>()
    for day in 0..days_in(month) {
      day_of_year = days_before(month) + day
      if not (service.first <= day_of_year <= service.last) {
        days.push(Use {})
      } else if is_traveling and departure <= day < departure + 7 {
        days.push(Use { roaming: rng.between(500, 1500) })
      } else {
        days.push(Use {
          home: daily * weekday_percent(day_of_year) * rng.between(50, 150) / 10_000,
        })
      }
    }

    usage.push(Usage(days))
  }

  usage
}

// The year begins on a Thursday, so its third and fourth days are a weekend.
fn weekday_percent(day_of_year: Int) -> Int {
  if day_of_year % 7 is 2 | 3 { 40 } else { 124 }
}
