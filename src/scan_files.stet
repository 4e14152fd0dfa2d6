// Reads scan files, which list the addresses that answered below each `run: NAME`, into one scan.
import unicode
import ./devices { Device }
import ./readings { Reading }
import ./scans { Answer, Scan }
import ./sheets { Mistake, TextFile, key_of }

pub fn load(files: [TextFile], devices: [Device]) -> Scan {
  spellings = Map.of(devices, device => (key_of(device.run), device.run))
  scans = files.map(file => read_file(file, spellings))
  Scan {
    runs: Set.of(scans.flat_map(scan => scan.runs)).keys(),
    answers: Set.of(scans.flat_map(scan => scan.answers)).keys(),
  }
}

fn read_file(file: TextFile, spellings: Map<Text, Text>) -> Scan {
  var scan = Scan { runs: [], answers: [] }
  for index, line in file.text.lines() {
    text = unicode.trim(line)
    if text.strip_prefix("run:") is some(name) {
      run = spellings.get(key_of(name))
        else fail mistake(file, index, "the run \"{unicode.trim(name)}\" isn't on any sheet")
      scan.runs.push(run)
    } else if not text.is_empty() {
      :plain(address) =
        Reading.of(text) else fail mistake(file, index, "\"{text}\" isn't a plain address")
      run = scan.runs.last() else fail mistake(file, index, "no run is named above this address")
      scan.answers.push(Answer { run, address })
    }
  }

  scan
}

fn mistake(file: TextFile, index: Size, problem: Str) -> Mistake {
  Mistake { file: file.name, line: index + 1, problem }
}
