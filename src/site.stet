// The operator's files: the coverage map and the schedule of power cuts.
import error
import io
import json { Json }
import ./coverage { PowerCuts, Substation }

pub data Collector { check: CheckCommand, check_seconds: Seconds = 60 }

type CheckCommand = List<Text> where it.size > 0, "has to name a program"
type Seconds = Int where it > 0

pub data CoverageMap { collectors: Map<Text, Collector>, substations: Map<Text, Substation> }

pub CoverageMap is Json

// A collector's name is also used for its lock files, so it's kept plain.
fn is_name(text: Str) -> Bool {
  not text.is_empty()
    and text.bytes.all(byte => byte.is_letter() or byte.is_digit() or byte is '-' | '_' | '.')
}

fn map_path(folder: Path) -> Path { "{folder}/coverage.json" }
fn schedule_path(folder: Path) -> Path { "{folder}/power-cuts.json" }

// This file was read, and all of it is JSON that means this value.
spec fn was_read<T: Json>(file: Path, value: T) -> Bool {
  any io.read(path, _) returned contents {
    path == file and json.means_strictly(json.unmarked(contents), value)
  }
}

pub fn read_map(folder: Path) -> CoverageMap {
  claim if succeeds { was_read(map_path(folder), result) }
  claim if succeeds {
    every _, substation in result.substations {
      every name in substation.collectors { result.collectors.has(name) }
    }
  }

  map = read_json<CoverageMap>(map_path(folder))
  for name, _ in map.collectors {
    if not is_name(name) {
      fail error.other("coverage.json: {name} may only have letters, digits, '-', '_' and '.'")
    }
  }

  for _, substation in map.substations {
    for name in substation.collectors { map.expect_collector(name, "coverage.json") }
  }

  map
}

pub fn read_power_cuts(folder: Path, map: CoverageMap) -> PowerCuts {
  claim if succeeds { was_read(schedule_path(folder), result) }
  claim if succeeds {
    every name, _ in result { map.collectors.has(name) }
  }

  cuts = read_json<PowerCuts>(schedule_path(folder))
  for name, _ in cuts { map.expect_collector(name, "power-cuts.json") }
  cuts
}

// A misspelled name is an error, or a collector that has no power would count as available.
pub fn CoverageMap.expect_collector(self, name: Str, source: Literal) {
  if not @collectors.has(name) {
    fail error.other("{source} names {name}, which isn't a collector in the coverage map")
  }
}

fn read_json<T: Json + Owned>(path: Path) -> T {
  contents = io.read(path)
  json.decode_strict<T>(contents) catch e { fail error.other("{path}: {e}") }
}
