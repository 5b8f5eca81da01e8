// How distances and assets are printed.
import ./assets { Asset }
import ./geometry { Coordinate }
import ./quoting { value_text }
import ./syntax { Meters }

pub fn meters(centimeters: Int) -> Text { Meters.units(centimeters).text() }

fn coordinate_text(coordinate: Coordinate) -> Text { meters(coordinate).without_trailing_zeros() }

// This is the same as what follows `add` in an edit.
pub fn asset_text(asset: Asset) -> Text {
  var text = "{asset.id} {asset.kind.name}"
  for point in asset.points {
    text.add(" {coordinate_text(point.x)},{coordinate_text(point.y)}")
  }

  for key in asset.details.keys().sorted() { text.add(" {key}={value_text(asset.details[key])}") }

  text
}
