fn strips(pairs: [(Length, Length)]) -> List<Strip> {
  pairs.map(((length, reach)) => Strip { length, reach })
}

test "slack in one section doesn't make up for another" {
  woven_then_mesh = strips([(100, 100), (100, 200)])
  expect reach_together([woven_then_mesh, woven_then_mesh], 200) == 300
  expect reach_together([woven_then_mesh, woven_then_mesh.reversed()], 200) == 200
  expect reach_together([strips([(200, 300)]), woven_then_mesh], 200) == 250
}

test "a layer that's tightest all along loses nothing to rounding" {
  loose = strips([(33.33, 99), (33.33, 99), (33.34, 99)])
  expect reach_together([loose, strips([(90, 110.01)])], 100) == 110.01
}

// The model's seam is made of 10 mm cells, and each layer gives each cell a reach of its own.
data Cell { starts_strip: Bool, reach: u8 }
type Scale = Int where 1 <= it <= 3

test "layers match a model that's pulled one cell at a time" (
  cells_by_layer: [[Cell; 6]; 3],
  scales: [Scale; 3],
) {
  var layers = List<List<Strip>>(), tightest = List.filled(6, 255)
  for index, cells in cells_by_layer {
    var layer = List<Strip>(), reach = 0
    for at, cell in cells {
      if at == 0 or cell.starts_strip {
        layer.push(Strip { length: 0, reach: 0 })
        reach = cell.reach
      }

      // A scale above 1 is a layer that's gathered.
      edit strip = layer[layer.size - 1]
      strip.length += Length(10 * scales[index])
      strip.reach += Length(reach)
      tightest[at] = min(tightest[at], reach)
    }

    layers.push(layer)
    expect reach_together(layers, 60) == Length(tightest.sum())
  }
}
