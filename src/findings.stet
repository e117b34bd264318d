// Everything that a comparison of the two surveys finds.
import parallel
import ./buildings { Building, Percent }
import ./cells { Calibration, Tolerance }
import ./grid { Frame }
import ./outline { Outline }
import ./surveys { Patch, Surveys }

// What the planners drew.
pub data Town { stable_ground: List<Outline>, buildings: List<Outline> }

// Its lists are in the same order as the town's.
pub data Findings {
  frame: Frame,
  calibration: Calibration,
  patches: List<Patch>,
  buildings: List<Building>,
}

pub fn compare(maps: Surveys, town: Town, tolerance: Tolerance, min_coverage: Percent) -> Findings {
  patches = parallel.map(town.stable_ground, outline => maps.measure_patch(outline))
  calibration = Calibration { offset: surveys.common_offset(patches, tolerance), tolerance }
  Findings {
    frame: maps.frame,
    calibration,
    patches,
    buildings: parallel.map(
      town.buildings,
      outline => buildings.assess(outline, maps, calibration, min_coverage),
    ),
  }
}
