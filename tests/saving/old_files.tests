// What an earlier version saved has to open.

import bytes { Bytes }
import codec
import json
import multistage { Sample, Unit, draw }
import ../helpers/generated { TinySurvey }
import ../helpers/samples { equal_sample, group }
import ../helpers/saved_text { saved_step }

test "a sample that an earlier version saved still opens" {
  saved = `[[{"name":"0","stratum":"","size":1,"chance":"1/2"}],`
    + `[{"name":"2","stratum":"","size":1,"chance":"1/2"}]]`
  expect json.decode<Sample>(saved) == equal_sample(2, 4)
}

test "any sample opens from the earlier form" (survey: TinySurvey, seed: Int) {
  sample = draw(survey.units(), survey.stages(), seed)
  records = sample.records.map(record => {
    steps = record.steps.map(own => saved_step(own.name, own.size, "{own.chance}", own.stratum))
    "[{steps.join(",")}]"
  })

  expect json.decode<Sample>("[{records.join(",")}]") == sample
}

data Study is Bytes { sample: Sample }

test "a sample that an earlier version saved inside a caller's bytes still opens" {
  hex = "81441462a104df305334fcfaeafd413043312f320140a104df305334fcfaeafd413243312f320140"
  saved = codec.from_hex(hex) else panic("that's hex")
  expect bytes.try_decode<Study>(saved) == Study { sample: equal_sample(2, 4) }
}

data Frame is Bytes { units: List<Unit> }

test "a hierarchy that was saved as JSON or inside a caller's bytes still opens" {
  units = [group("Ash", 9, 1, "town")]
  text = `[{"name":"Ash","size":9,"stratum":"town","parts":[`
    + `{"name":"0","size":1,"stratum":"","parts":[]}]}]`
  expect json.decode_strict<List<Unit>>(text) == units

  hex = "81846da104df30fcfa18fceafd4341736809a104df30fcfa18fceafd413001604044746f776e"
  saved = codec.from_hex(hex) else panic("that's hex")
  expect bytes.try_decode<Frame>(saved) == Frame { units }
}
