// Reads the crops from JSON.
part of parsing

import json { Json }
import ../crops { Crop, Name, Stages, repeated_name }

pub data RepeatedStage { crop: Name, stage: Name }

RepeatedStage is Shown {
  fn text(self) -> Text { "{@crop} has two stages named \"{@stage}\"" }
}

// A crop as it's written, before its stages' names have been compared.
data CropEntry { name: Name, stages: Stages }

CropEntry is Json

// An unknown field is refused, since a misspelled limit would otherwise go untested.
pub fn parse_crops(text: Str) -> List<Crop> {
  json.decode_strict<List<CropEntry>>(text).map(entry => entry.to_crop())
}

fn CropEntry.to_crop(self) -> Crop {
  if repeated_name(@stages) is some(stage) { fail RepeatedStage { crop: @name, stage } }
  Crop { name: @name, stages: @stages }
}
