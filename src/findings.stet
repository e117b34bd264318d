// Everything that a comparison of the two surveys finds.
import parallel
import ./blind_spots { BlindSpot }
import ./buildings { Building }
import ./cells { Calibration, Percent, Reach, Tolerance }
import ./class_map { ClassMap }
import ./joins { Join }
import ./outline { Outline }
import ./streets { Passage, Street, Vehicle }
import ./surveys { Census, Patch, Surveys }

// What the planners drew.
pub data Town { stable_ground: List<Outline>, buildings: List<Outline>, streets: List<Street> }

// The patches, buildings and passages are in the same order as the town's, and the ranking has
// positions in that order. The joins are just those to check.
pub data Findings {
  map: ClassMap,
  calibration: Calibration,
  patches: List<Patch>,
  buildings: List<Building>,
  ranking: List<Int>,
  passages: List<Passage>,
  joins: List<Join>,
  blind_spots: List<BlindSpot>,
  doubtful_cells: Int,
}

pub fn compare(
  maps: Surveys,
  town: Town,
  vehicles: [Vehicle],
  tolerance: Tolerance,
  reach: Reach,
  min_coverage: Percent,
) -> Findings {
  // Each building is judged by its own cells, which were classified with the reported calibration.
  claim if succeeds {
    any Surveys.classify(_, used, _) returned census {
      used == result.calibration
        and census.footprints.size == result.buildings.size
        and every i, footprint in census.footprints {
          result.buildings[i].is_verdict_on(footprint, min_coverage)
        }
    }
  }

  claim if succeeds { buildings.is_ranking(result.ranking, result.buildings) }
  claim if succeeds {
    every i in result.ranking { result.buildings[i].status is not :intact }
  }

  claim if succeeds {
    result.calibration.tolerance == tolerance and result.calibration.reach == reach
  }

  claim if succeeds {
    surveys.common_offset(result.patches, tolerance) == result.calibration.offset
  }

  claim before Surveys.classify(_, _, outlines) { identical(outlines, town.buildings[..]) }
  claim before Surveys.measure_patches(_, outlines) { identical(outlines, town.stable_ground[..]) }

  patches = maps.measure_patches(town.stable_ground)
  calibration = Calibration { offset: surveys.common_offset(patches, tolerance), tolerance, reach }
  Census { map, footprints, .. } = maps.classify(calibration, town.buildings)
  (passages, (judged, ranking, spots)) = parallel.both_complete(
    () => parallel.map(town.streets, street => street.assess(map)),
    () => {
      judged = footprints.map(footprint => buildings.assess(footprint, min_coverage))
      ranking = buildings.rank(judged)
      (judged, ranking, blind_spots.find(map))
    },
  )

  doubtful_cells = if reach > 0 { map.count(:doubtful) } else { 0 }
  listed = joins.to_check(joins.measure(town.streets, vehicles, map), passages, vehicles)
  Findings {
    map,
    calibration,
    patches,
    buildings: judged,
    ranking,
    passages,
    joins: listed,
    blind_spots: spots,
    doubtful_cells,
  }
}
