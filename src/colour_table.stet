// Writes the swatches as text.
import ./swatches { Swatch }

// A heading, and then a line for each swatch.
pub fn table_text(swatches: [Swatch]) -> Text {
  claim result == "thickness_nm  colour\n" + swatches.flat_map(swatch => line(swatch))

  var text = "thickness_nm  colour\n"
  for swatch in swatches {
    text.add("{swatch.thickness.text().pad_start(12)}  {swatch.colour.code()}\n")
  }

  text
}

spec fn line(swatch: Swatch) -> [u8] {
  swatch.thickness.text().pad_start(12) + "  " + swatch.colour.code() + "\n"
}
