// The rules file, which says how the pattern changes between sizes.
import ./chart { Chart }
import ./statements

pub data Rules { chart: Chart }

pub fn Rules.read(text: [u8]) -> Rules {
  heading = statements.read_all(text)
  statements.allow_only(heading, ["sizes", "base", "bust", "waist", "hips"])
  Rules { chart: Chart.read(heading) }
}
