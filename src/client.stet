// The client file, which has one person's measurements.
import ./chart { Girth, Position }
import ./rules { Rules }
import ./statements { Statement }
import ./units { Measurement }

pub data Sizing { measured: Measurement, position: Position }

pub data Client {
  girths: List<Sizing>,
  lengths: List<Measurement?>,  // There's one for each of the rules' lengths, if she gave it.
}

pub fn Client.sizing(self, girth: Girth) -> Sizing { @girths[Int(girth)] }

// Whether she's of the base size, and every length that she gave is the base size's.
pub spec fn Client.is_base(self, rules: Rules) -> Bool {
  @has_size(rules.chart.base) and every i, measured in @lengths {
    measured is none
      or (rules.length_lines.get(i)?.words.get(1) is some(word) and units.read_mm(word) == measured)
  }
}

pub fn Client.measures_as_base(self, rules: Rules) -> Bool {
  claim result == @is_base(rules)

  for index, measured in @lengths {
    if measured is none { continue }
    base = rules.length_lines[index].words[1]
    if units.read_mm(base) != measured { return false }
  }

  @girths.all(sizing => sizing.position == :at(rules.chart.base))
}

pub spec fn Client.has_size(self, size: Size) -> Bool {
  every sizing in @girths { sizing.position == :at(size) }
}

pub fn Client.read(text: [u8], rules: Rules) -> Client {
  // If her girths are those of a size, she has that size.
  claim every size: Size {
    if succeeds and every i, sizing in result.girths {
      rules.chart.girths.get(i)?.get(size) == sizing.measured
    } {
      result.has_size(size)
    }
  }

  lines = statements.read_all(text)
  statements.allow_only(lines, Girth.all.map(girth => girth.name) + rules.length_names)
  Client {
    girths: Girth.all.map(girth => {
      read_sizing(statements.exactly_one(lines, girth.name), rules.chart.steps(girth))
    }),
    lengths: rules.length_names.map(name => {
      statements.at_most_one(lines, name).map(statement => read_measurement(statement))
    }),
  }
}

fn read_measurement(statement: Statement) -> Measurement {
  [word] = statement.words else fail statement.expected("{statement.keyword} MILLIMETRES")
  statement.measurement(word)
}

fn read_sizing(statement: Statement, steps: chart.Steps) -> Sizing {
  claim if succeeds {
    every size, step in steps { (step == result.measured) == (result.position == :at(size)) }
  }

  measured = read_measurement(statement)
  position = chart.locate(steps, measured) else {
    range = "{units.brief(steps[0])} to {units.brief(steps[steps.size - 1])} mm"
    fail statement.mistake("{units.brief(measured)} mm is off the chart, which goes from {range}")
  }

  Sizing { measured, position }
}
