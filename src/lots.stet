// Makes all that's known about a lot of wafers.
import ./counts { Count }
import ./maps { Process, WaferMap, WaferNumber }

pub data Lot { process: Process, maps: List<WaferMap>, summary: List<Count> }

pub fn forge(process: Process, wafer_count: WaferNumber) -> Lot {
  claim result.maps.size == wafer_count
  claim every i, map in result.maps { map.number == i + 1 and process.is_covered_by(map.dies) }
  claim every count in result.summary { counts.is_on_maps(result.maps, count.place, count.dies) }

  wafers = List.filled_by(wafer_count, i => process.probe(i + 1))
  Lot { process, maps: wafers, summary: counts.count_all(wafers) }
}
