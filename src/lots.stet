// Makes all that's known about a lot of wafers.
import ./maps { Process, WaferMap, WaferNumber }

pub data Lot { process: Process, maps: List<WaferMap> }

pub fn forge(process: Process, wafer_count: WaferNumber) -> Lot {
  claim result.maps.size == wafer_count
  claim every i, map in result.maps { map.number == i + 1 and process.is_covered_by(map.dies) }

  Lot { process, maps: List.filled_by(wafer_count, i => process.probe(i + 1)) }
}
