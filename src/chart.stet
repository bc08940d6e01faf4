// The size chart, and where a measurement falls in it.
import ./statements { Statement }
import ./units { Measurement }

pub type Girth = bust | waist | hips

// One girth's measurement in each size, from the smallest size up.
pub type Steps = List<Measurement> where it.size > 0 and is_rising(it)

fn is_rising(steps: [Measurement]) -> Bool {
  every i in 0..steps.size {
    every j in 0..i { steps[j] < steps[i] }
  }
}

pub data Chart { sizes: List<Text>, base: Size, girths: List<Steps> }

pub fn Chart.steps(self, girth: Girth) -> read Steps { @girths[Int(girth)] }

pub fn Chart.read(heading: [Statement]) -> Chart {
  listed = statements.exactly_one(heading, "sizes")
  if listed.words.is_empty() { fail listed.expected("sizes NAME...") }
  if Set.of(listed.words).size < listed.words.size { fail listed.mistake("a size is listed twice") }

  chosen = statements.exactly_one(heading, "base")
  [base_name] = chosen.words else fail chosen.expected("base SIZE")
  Chart {
    sizes: listed.words.map(word => Text(word)),
    base: listed.words.find(base_name) else fail chosen.mistake("there's no size {base_name}"),
    girths: Girth.all.map(girth => {
      read_steps(statements.exactly_one(heading, girth.name), listed.words.size)
    }),
  }
}

fn read_steps(row: Statement, size_count: Size) -> Steps {
  if row.words.size != size_count {
    fail row.mistake("expected {size_count.with_noun("measurement", "measurements")}, one a size")
  }

  Steps.of(row.words.map(word => row.measurement(word)))
    else fail row.mistake("each size has to be larger than the one before")
}

// A place in the chart: one of its sizes, or `past / gap` of the way from one size to the next.
pub type Position = at(size: Size) | between(lower: Size, past: Measurement, gap: Measurement)

// Returns none if the measurement is off the chart.
pub fn locate(steps: Steps, measured: Measurement) -> Position? {
  claim (result is none) == (measured < steps[0] or measured > steps[steps.size - 1])
  claim every size, step in steps { (step == measured) == (result == :at(size)) }
  claim if result is some(:between(lower, past, gap)) {
    lower + 1 < steps.size
      and steps[lower] + past == measured
      and steps[lower] + gap == steps[lower + 1]
      and past < gap
  }

  upper = try steps.find_where(step => step >= measured)
  if steps[upper] == measured { return :at(upper) }
  if upper == 0 { return none }
  lower = upper - 1
  :between(lower, measured - steps[lower], steps[upper] - steps[lower])
}

test locate {
  [840, 880, 930], 839.999 => none
  [840, 880, 930], 840     => :at(0)
  [840, 880, 930], 880     => :at(1)
  [840, 880, 930], 890     => :between(1, 10, 50)
  [840, 880, 930], 930     => :at(2)
  [840, 880, 930], 930.001 => none
  [880], 880               => :at(0)
}
