// The names that a crop's stages are printed under.
import printf
import unicode
import ./greenhouse/crops { Crop }

// Two names that differ only in characters that can't be shown would be printed alike. If a crop
// has such names, each of its stages is given its number, and otherwise `numbered` is empty.
pub type StageNames { numbered: Map<Text, Text> }

pub fn StageNames.new(crop: Crop) -> StageNames {
  var numbered = Map<Text, Text>()
  if has_lookalikes(crop, as_heading) or has_lookalikes(crop, as_table_cell) {
    for at, stage in crop.stages { numbered[stage.name] = "{stage.name} (stage {at + 1})" }
  }

  StageNames { numbered }
}

// Takes the name that a stage has in its crop.
pub fn StageNames.printed(self, name: Str) -> Str { @numbered.get(name) else name }

fn has_lookalikes(crop: Crop, shown: fn(Str) -> Text) -> Bool {
  Set.of(crop.stages.map(stage => shown(stage.name))).size < crop.stages.size
}

fn as_heading(name: Str) -> Text { printf.replace_control_chars(name) }

// A table leaves out some marks that a heading replaces. unicode has no call that only cleans a
// cell, and a copy of its rules could drift, so this formats a table of one cell.
fn as_table_cell(name: Str) -> Text { unicode.format_table([[name]], []) }
