// Everything that a comparison of the two surveys finds.
import parallel
import ./blind_spots { BlindSpot }
import ./building_parts { Roster }
import ./buildings { Building }
import ./cells { Calibration, Percent, Reach, Tolerance }
import ./class_map { ClassMap }
import ./grid { Point }
import ./joins { Join }
import ./outline { Outline }
import ./streets { Passage, Street, Vehicle }
import ./surveys { Census, Patch, Surveys }

// What the planners drew.
pub data Town { stable_ground: List<Outline>, buildings: List<Outline>, streets: List<Street> }

// The patches, buildings, places and passages are in the same order as the town's, and the ranking
// has positions in that order. The joins are just those to check.
pub data Findings {
  map: ClassMap,
  calibration: Calibration,
  patches: List<Patch>,
  buildings: List<Building>,
  places: List<Point>,
  ranking: List<Int>,
  passages: List<Passage>,
  joins: List<Join>,
  blind_spots: List<BlindSpot>,
  doubtful_cells: Int,
}

pub fn compare(
  maps: Surveys,
  town: Town,
  vehicles: [Vehicle],
  tolerance: Tolerance,
  reach: Reach,
  min_coverage: Percent,
) -> Findings {
  // Each building is judged by its own cells, which were classified with the reported calibration.
  claim if succeeds {
    any Surveys.classify(_, used, _) returned census {
      used == result.calibration
        and town.buildings.size == result.buildings.size <= census.footprints.size
        and every i, building in result.buildings {
          building.is_verdict_on(census.footprints[i], min_coverage)
        }
    }
  }

  claim if succeeds { buildings.is_ranking(result.ranking, result.buildings) }
  claim if succeeds {
    every i in result.ranking { result.buildings[i].status is not :intact }
  }

  claim if succeeds {
    result.calibration.tolerance == tolerance and result.calibration.reach == reach
  }

  claim if succeeds {
    surveys.common_offset(result.patches, tolerance) == result.calibration.offset
  }

  claim before Surveys.classify(_, _, outlines) {
    outlines.size >= town.buildings.size
      and every i, building in town.buildings { identical(outlines[i], building) }
  }

  claim before Surveys.measure_patches(_, outlines) { identical(outlines, town.stable_ground[..]) }

  patches = maps.measure_patches(town.stable_ground)
  calibration = Calibration { offset: surveys.common_offset(patches, tolerance), tolerance, reach }
  roster = Roster(town.buildings)
  Census { map, footprints, .. } = maps.classify(calibration, roster.outlines())
  (passages, (judged, places, ranking, spots)) = parallel.both_complete(
    () => parallel.map(town.streets, street => street.assess(map)),
    () => {
      judged =
        roster.of_buildings(footprints).map(footprint => buildings.assess(footprint, min_coverage))
      ranking = buildings.rank(judged)
      (judged, roster.places(footprints), ranking, blind_spots.find(map))
    },
  )

  doubtful_cells = if reach > 0 { map.count(:doubtful) } else { 0 }
  listed = joins.to_check(joins.measure(town.streets, vehicles, map), passages, vehicles)
  Findings {
    map,
    calibration,
    patches,
    buildings: judged,
    places,
    ranking,
    passages,
    joins: listed,
    blind_spots: spots,
    doubtful_cells,
  }
}
