// What the command line asks to have listed.
import ./civil
import ./range_set { Range }
import ./schedule { Schedule }

pub data Request { dates: Range, region: Text? }

pub data Refusal { message: Text }

// Takes the values of --list, --through and --region. Returns none if there's nothing to list.
pub fn read(list: Text?, through: Text?, region: Text?) -> Request? {
  first = list else return match (through, region) {
    (none, none) => none
    (some(_), none) => fail Refusal { message: "--through needs --list" }
    (none, some(_)) => fail Refusal { message: "--region needs --list" }
    (some(_), some(_)) => fail Refusal { message: "--through and --region need --list" }
  }

  last = through else first
  (first_date, last_date) = (read_date("--list", first), read_date("--through", last))
  if last_date < first_date {
    fail Refusal { message: "--through {last} is before --list {first}" }
  }

  Request { dates: Range { first: first_date, last: last_date }, region }
}

fn read_date(option: Str, word: Str) -> Int {
  civil.parse_date(word)
    else fail Refusal { message: "{option}: `{word}` isn't a date such as 2027-03-31" }
}

// The regions to list, in the report's order. Fails if the schedule lacks what's asked for.
pub fn Request.regions_in(self, schedule: Schedule) -> List<Text> {
  period = schedule.period
  for date in [@dates.first, @dates.last] {
    if date < period.first or date > period.last {
      range = "{civil.date_text(period.first)} to {civil.date_text(period.last)}"
      fail Refusal { message: "{civil.date_text(date)} is outside the period, {range}" }
    }
  }

  name = @region else return schedule.regions.keys()
  if not schedule.regions.has(name) { fail Refusal { message: "`{name}` isn't a region" } }
  [name]
}
