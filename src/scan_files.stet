// Reads scan files, which list the addresses that answered below each `run: NAME`, into one scan.
import unicode
import ./devices { Device }
import ./glibc { Glibc }
import ./matching { key_of }
import ./readings { Reading }
import ./scans { Answer, Scan }
import ./text_files { Mistake, TextFile }

pub fn load(files: [TextFile], devices: [Device]) -> Scan {
  // Every file is read, and pooling them loses nothing.
  claim if succeeds {
    every file in files { read_file(file, _) returned _ }
  }

  claim if succeeds {
    every read_file(_, _) returned scan { includes(result, scan) }
  }

  spellings = Map.of(devices, device => (key_of(device.run), device.run))
  var pooled = Scan { runs: [], answers: [] }
  for file in files {
    invariant every read_file(_, _) returned earlier { includes(pooled, earlier) }

    scan = read_file(file, spellings)
    pooled.runs.append(scan.runs)
    pooled.answers.append(scan.answers)
  }

  Scan { runs: Set.of(pooled.runs).keys(), answers: Set.of(pooled.answers).keys() }
}

spec fn includes(whole: Scan, scan: Scan) -> Bool {
  every run in scan.runs { whole.runs.has(run) }
    and every answer in scan.answers { whole.answers.has(answer) }
}

// The key of the run that's named last in the lines before `end`.
spec fn last_run_in(lines: [Str], end: Int) -> Text? {
  if end <= 0 or end > lines.size { return none }
  name = unicode.trim(lines[end - 1]).strip_prefix("run:") else return last_run_in(lines, end - 1)
  key_of(name)
}

spec fn is_address_line(line: Str) -> Bool {
  not unicode.trim(line).is_empty() and not unicode.trim(line).starts_with("run:")
}

fn read_file(file: TextFile, spellings: Map<Text, Text>) -> Scan {
  proved require every key, run in spellings { key_of(run) == key }
  spec lines = file.text.lines()

  // Every run that's named is scanned.
  claim if succeeds {
    every at, _ in lines {
      if last_run_in(lines, at + 1) is some(key) {
        any run in result.runs { key_of(run) == key }
      }
    }
  }

  // Every address is kept, as inet_pton reads it, on the run last named above it.
  claim if succeeds {
    every at, line in lines {
      not is_address_line(line) or any answer in result.answers {
        last_run_in(lines, at) == key_of(answer.run)
          and Glibc.inet_pton(unicode.trim(line)) returned some(answer.address)
      }
    }
  }

  var scan = Scan { runs: [], answers: [] }
  for index, line in file.text.lines() {
    invariant last_run_in(lines, index) == scan.runs.last().map(key_of)
    invariant every at in 0..index {
      if last_run_in(lines, at + 1) is some(key) {
        any run in scan.runs { key_of(run) == key }
      }
    }

    invariant every at in 0..index {
      not is_address_line(lines[at]) or any answer in scan.answers {
        last_run_in(lines, at) == key_of(answer.run)
          and Glibc.inet_pton(unicode.trim(lines[at])) returned some(answer.address)
      }
    }

    text = unicode.trim(line)
    if text.strip_prefix("run:") is some(name) {
      run = spellings.get(key_of(name))
        else fail mistake(file, index, "the run \"{unicode.trim(name)}\" isn't on any sheet")
      scan.runs.push(run)
    } else if not text.is_empty() {
      :plain(address) =
        Reading.of(text) else fail mistake(file, index, "\"{text}\" isn't a plain address")
      run = scan.runs.last() else fail mistake(file, index, "no run is named above this address")
      scan.answers.push(Answer { run, address })
    }
  }

  scan
}

fn mistake(file: TextFile, index: Size, problem: Str) -> Mistake {
  Mistake { file: file.name, line: index + 1, problem }
}
