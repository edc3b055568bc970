// Glasses, and the catalog that the user lists them in.
import csv

// Light is traced at the F, d and C lines, where glass makers publish their indexes.
pub table Color | nanometers: F64 {
  blue          | 486.1
  green         | 587.6
  red           | 656.3
}

// A glass's refractive index in each color. Air counts as one too.
pub data Glass { name: Text, blue: F64, green: F64, red: F64 }

Glass is csv.Csv { blue as "nF", green as "nd", red as "nC" }

pub const air = Glass { name: "air", blue: 1.0, green: 1.0, red: 1.0 }

pub fn Glass.is_air(self) -> Bool { @name == "air" }

pub fn Glass.index(self, color: Color) -> F64 {
  match color {
    :blue => @blue
    :green => @green
    :red => @red
  }
}

pub data BadCatalog { message: Text }

// Reads a CSV with the columns name, nF, nd and nC. Other columns are ignored.
pub fn read_catalog(text: Str) -> List<Glass> {
  catalog = csv.decode<Glass>(text, ',', csv.RecordOptions { trim_cells: true }) catch e {
    fail BadCatalog { message: "{e}" }
  }

  var names = Set<Text>()
  for glass in catalog {
    problem = if not is_usable_name(glass.name) {
      "a name has to be one word with no * or #, and can't be air"
    } else if names.has(glass.name) {
      "it's listed twice"
    } else if not (glass.blue.is_finite() and glass.blue >= glass.green >= glass.red > 1.0) {
      "expected nF >= nd >= nC > 1"
    } else {
      names.add(glass.name)
      continue
    }

    fail BadCatalog { message: "glass \"{glass.name}\": {problem}" }
  }

  catalog
}

// Any glass may be swapped in, so its name has to read back from a prescription.
fn is_usable_name(name: Str) -> Bool {
  name != ""
    and name != air.name
    and name.chars.all(c => not (c is '*' | '#' or c.is_space() or c.is_unsafe_to_print()))
}
