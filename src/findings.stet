// Everything that a comparison of the two surveys finds.
import parallel
import ./blind_spots { BlindSpot }
import ./buildings { Building, Percent }
import ./cells { Calibration, Tolerance }
import ./class_map { ClassMap }
import ./outline { Outline }
import ./streets { Passage, Street }
import ./surveys { Patch, Surveys }

// What the planners drew.
pub data Town { stable_ground: List<Outline>, buildings: List<Outline>, streets: List<Street> }

// The patches, buildings and passages are in the same order as the town's, and the ranking has
// positions in that order.
pub data Findings {
  map: ClassMap,
  calibration: Calibration,
  patches: List<Patch>,
  buildings: List<Building>,
  ranking: List<Int>,
  passages: List<Passage>,
  blind_spots: List<BlindSpot>,
}

pub fn compare(maps: Surveys, town: Town, tolerance: Tolerance, min_coverage: Percent) -> Findings {
  patches = maps.measure_patches(town.stable_ground)
  calibration = Calibration { offset: surveys.common_offset(patches, tolerance), tolerance }
  (map, footprints) = maps.classify(calibration, town.buildings)
  (passages, (judged, ranking, spots)) = parallel.both_complete(
    () => parallel.map(town.streets, street => street.assess(map)),
    () => {
      judged = footprints.map(footprint => buildings.assess(footprint, min_coverage))
      ranking = buildings.rank(judged)
      (judged, ranking, blind_spots.find(map))
    },
  )

  Findings { map, calibration, patches, buildings: judged, ranking, passages, blind_spots: spots }
}
