// The client file, which has one person's measurements.
import ./chart { Girth, Position }
import ./rules { Rules }
import ./statements { Statement }
import ./units { Measurement }

pub data Sizing { measured: Measurement, position: Position }

pub data Client {
  girths: List<Sizing>,
  lengths: List<Measurement?>,  // There's one for each of the rules' lengths, if she gave it.
}

pub fn Client.sizing(self, girth: Girth) -> Sizing { @girths[Int(girth)] }

pub fn Client.read(text: [u8], rules: Rules) -> Client {
  lines = statements.read_all(text)
  statements.allow_only(lines, Girth.all.map(girth => girth.name) + rules.length_names)
  Client {
    girths: Girth.all.map(girth => {
      read_sizing(statements.exactly_one(lines, girth.name), rules.chart.steps(girth))
    }),
    lengths: rules.length_names.map(name => {
      statements.at_most_one(lines, name).map(statement => read_measurement(statement))
    }),
  }
}

fn read_measurement(statement: Statement) -> Measurement {
  [word] = statement.words else fail statement.expected("{statement.keyword} MILLIMETRES")
  statement.measurement(word)
}

fn read_sizing(statement: Statement, steps: chart.Steps) -> Sizing {
  measured = read_measurement(statement)
  position = chart.locate(steps, measured) else {
    range = "{units.brief(steps[0])} to {units.brief(steps[steps.size - 1])} mm"
    fail statement.mistake("{units.brief(measured)} mm is off the chart, which goes from {range}")
  }

  Sizing { measured, position }
}
