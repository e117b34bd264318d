// Everything that a comparison of the two surveys finds.
import parallel
import ./blind_spots { BlindSpot }
import ./buildings { Building, Percent }
import ./cells { Calibration, Tolerance }
import ./class_map { ClassMap }
import ./outline { Outline }
import ./streets { Passage, Street }
import ./surveys { Patch, Surveys }

// What the planners drew.
pub data Town { stable_ground: List<Outline>, buildings: List<Outline>, streets: List<Street> }

// The patches, buildings and passages are in the same order as the town's.
pub data Findings {
  map: ClassMap,
  calibration: Calibration,
  patches: List<Patch>,
  buildings: List<Building>,
  passages: List<Passage>,
  blind_spots: List<BlindSpot>,
}

pub fn compare(maps: Surveys, town: Town, tolerance: Tolerance, min_coverage: Percent) -> Findings {
  patches = maps.measure_patches(town.stable_ground)
  calibration = Calibration { offset: surveys.common_offset(patches, tolerance), tolerance }
  (map, footprints) = maps.classify(calibration, town.buildings)
  passages = parallel.map(town.streets, street => street.assess(map))
  spots = blind_spots.find(map)
  Findings {
    map,
    calibration,
    patches,
    passages,
    blind_spots: spots,
    buildings: parallel.filled_by(
      footprints.size,
      i => buildings.assess(town.buildings[i], footprints[i], min_coverage),
    ),
  }
}
