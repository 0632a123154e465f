// Estimates how many books a county's pupils have read, by visiting only a few of its schools.
import json
import multistage { Sample, Stage, Unit }
import random

// A made-up county. A real one would come from a register of its schools.
fn county() -> List<Unit> {
  [
    district("Kingsport", "town", [420, 380, 510, 290, 450, 350]),
    district("Millbrook", "town", [210, 260, 180]),
    district("Eastgate", "town", [300, 150, 220]),
    district("Harbor", "town", [190, 240]),
    district("Highmoor", "country", [90, 120, 60, 140]),
    district("Fenwick", "country", [160, 110, 200]),
    district("Oakvale", "country", [180, 220, 130]),
    district("Thornby", "country", [70, 150, 170]),
  ]
}

fn district(name: Str, stratum: Str, school_sizes: [Size]) -> Unit {
  schools = List.filled_by(school_sizes.size, i => Unit {
    name: "school {i + 1}",
    size: school_sizes[i],
    parts: List.filled_by(school_sizes[i], pupil => Unit { name: "pupil {pupil + 1}" }),
  })

  Unit { name, stratum, size: schools.sum(school => school.size), parts: schools }
}

// Makes up every pupil's answer, so that the estimate can be compared with the truth.
fn books_read(districts: [Unit]) -> Map<List<Text>, F64> {
  var rng = random.new(1), books = Map<List<Text>, F64>()
  for district in districts {
    for school in district.parts {
      most = rng.between(8, 16)
      for pupil in school.parts {
        books[[district.name, school.name, pupil.name]] = F64(rng.between(0, most))
      }
    }
  }

  books
}

fn main() {
  // Five districts, two schools in each, and three pupils in each school.
  districts = county()
  sample = multistage.draw(districts, [Stage(5), Stage(2), Stage(3)], 2027)
  for record in sample.records {
    factors = record.steps.map(step => "{step.chance}").join(" * ")
    weight = record.weight().to_float().to_fixed(1)
    Console.print("{record.path().join(", ")}: chance {factors} = {record.chance}, weight {weight}")
  }

  // A real survey would keep this in a file until the answers came in.
  saved = json.encode(sample)

  books = books_read(districts)
  estimate = json.decode<Sample>(saved).estimate_total(record => books.get(record.path()))
  error = estimate.standard_error else panic("five districts are enough to compare")
  Console.print(
    "Estimated total: {estimate.total.round()} books, with a standard error of {error.round()}"
  )
  Console.print("True total: {books.values().sum()} books")
}
