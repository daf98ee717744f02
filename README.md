# weld

A TCP server that welds a city model's loose triangles into building meshes.
