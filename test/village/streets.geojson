{"type": "FeatureCollection", "features": [
{"type": "Feature", "properties": {"name": "West Street", "width": 4}, "geometry": {"type": "LineString", "coordinates": [[0, 4], [5, 4]]}},
{"type": "Feature", "properties": {"name": "High Street", "width": 4}, "geometry": {"type": "LineString", "coordinates": [[5, 4], [9, 4]]}},
{"type": "Feature", "properties": {"name": "East Street", "width": 4}, "geometry": {"type": "LineString", "coordinates": [[9, 4], [16, 4]]}}
]}
