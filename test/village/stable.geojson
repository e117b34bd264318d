{"type": "FeatureCollection", "features": [
{"type": "Feature", "properties": {"name": "Green"}, "geometry": {"type": "Polygon", "coordinates": [[[0, 0], [2, 0], [2, 2], [0, 2], [0, 0]]]}},
{"type": "Feature", "properties": {"name": "Bank"}, "geometry": {"type": "Polygon", "coordinates": [[[11, 0], [13, 0], [13, 2], [11, 2], [11, 0]]]}},
{"type": "Feature", "properties": {"name": "Yard"}, "geometry": {"type": "Polygon", "coordinates": [[[14, 0], [16, 0], [16, 2], [14, 2], [14, 0]]]}}
]}
