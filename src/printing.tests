import ./batches { parse_line }

test "an asset's text adds the same asset" (asset: Asset) {
  expect parse_line("add {asset_text(asset)}") == :add(asset)
}
