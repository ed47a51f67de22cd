// In the lines' search, a whole number followed by "GB" names a plan.
import text_search
import ./line_rows { LineRow }
import ./rules/tariff { mb_per_gb }

// `gigabytes` is none for a number that's too large to read, which is no plan's either. `words` are
// the ones that named it, run together.
pub data NamedPlan { gigabytes: Int?, words: Text }

const digits = ascii_set("0123456789")
const punctuation = ascii_set(".,;:)")

// "GB" may be in the number's own word, or the next. So the table's `search_words` won't do, since
// it drops repeats.
pub fn named_plans(search: Str) -> List<NamedPlan> {
  folded = text_search.fold(search)
  words = folded.words().list()
  var named = List<NamedPlan>()
  for at, word in words {
    size = word.bytes.skip(0, digits)
    unit = if size < word.size { word[size..] } else { words.get(at + 1) else continue }
    if size > 0 and unit.trim_end_chars(punctuation) == "gb" {
      number = word[..size]
      named.push(NamedPlan { gigabytes: number.to_int(), words: "{number}{unit}" })
    }
  }

  named
}

// The rows that are on the plan that a search names, or all of them if it names none.
pub fn on_named_plan(rows: [LineRow], search: Str) -> List<LineRow> {
  spec wanted = rows.filter(row => every it in named_plans(search) {
    it.gigabytes is some(count) and row.plan.allowance == count * 1000
  })

  claim identical(result, wanted)

  named = named_plans(search)
  rows.filter(row => named.all(it => it.gigabytes == row.plan.allowance / mb_per_gb))
}
