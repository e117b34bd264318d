{"type": "FeatureCollection", "features": [
{"type": "Feature", "properties": {"name": "Bakery"}, "geometry": {"type": "Polygon", "coordinates": [[[5, 6], [8, 6], [8, 9], [5, 9], [5, 6]]]}},
{"type": "Feature", "properties": {"name": "School"}, "geometry": {"type": "Polygon", "coordinates": [[[0, 6], [4, 6], [4, 9], [0, 9], [0, 6]]]}},
{"type": "Feature", "properties": {"name": "Clinic"}, "geometry": {"type": "Polygon", "coordinates": [[[9, 6], [12, 6], [12, 9], [9, 9], [9, 6]]]}},
{"type": "Feature", "properties": {"name": "Mill"}, "geometry": {"type": "Polygon", "coordinates": [[[13, 6], [15, 6], [15, 9], [13, 9], [13, 6]]]}},
{"type": "Feature", "properties": {"name": "Chapel"}, "geometry": {"type": "Polygon", "coordinates": [[[5, 0], [8, 0], [8, 2], [5, 2], [5, 0]]]}}
]}
