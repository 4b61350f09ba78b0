// Reads the gardener's two files, by `parse_climate` and `parse_crops`. Each format has a part of
// its own, and README.md describes both.
part parsing/climate_csv, parsing/crops_json
