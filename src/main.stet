// loadin [--no-ladder] [--scan FILE]... SHEET...
import cli
import io
import system
import ./report { Report }
import ./rig { Rig }
import ./scan_files
import ./search
import ./settling { is_settling_of, settle }
import ./sheets
import ./text_files { TextFile }
import ./wellness { is_all_well, is_well_on_paper }

// Predicts which lighting devices can talk to each other. Each SHEET is a CSV file with the columns
// name, address, mask, run, ladder, locked and needs. Exits with 0 if all is well, 1 if something
// needs attention, and 2 if a sheet or a scan can't be used.
data Options {
  sheets: Files,
  scans: List<cli.File>,  // the addresses that answered, a line each, below "run: NAME"
  no_ladder: Bool,        // leave out changes that take a ladder, and look for others on the floor
}

type Files = List<cli.File> where it.size > 0

Options is cli.Cli { sheets as "SHEET", scans as "--scan FILE" }

fn read_files(files: [cli.File]) -> List<TextFile> {
  claim if succeeds { result.size == files.size }
  claim if succeeds {
    every index, file in result { io.read_text(files[index].path()) returned file.text }
  }

  files.map(file => TextFile { name: file.text(), text: io.read_text(file.path()) })
}

fn with_scans(rig: Rig, files: [TextFile]) -> Rig {
  claim if succeeds { is_settling_of(rig, result) }
  claim if files.is_empty() { succeeds and result == rig }
  claim if succeeds and not files.is_empty() {
    any scan_files.load(given, devices) returned scan {
      given == files and devices == rig.devices and result == settle(rig, scan)
    }
  }

  if files.is_empty() { return rig }
  settle(rig, scan_files.load(files, rig.devices))
}

fn report_error(exit_code: u8, message: Str) -> u8 {
  io.report(exit_code, "loadin: {system.unquoted_line(message)}")
}

// Prints the report, and returns the exit code.
fn check_rig(rig: Rig, is_floor_only: Bool) -> u8 {
  claim if result == 0 { is_all_well(rig) }
  claim if result == 1 { not is_all_well(rig) }

  // With 0 or 1, the crew has seen the whole report on this rig, and nothing else.
  claim if result <= 1 {
    any Report.of(plan) returned report { plan.rig == rig and io.printed() == report.text().bytes }
  }

  claim before Report.of(plan) { plan.is_floor_only == is_floor_only }

  report = Report.of(search.suggest(rig, is_floor_only))
  io.with_stdout(add => add(report.text())) catch e {
    return report_error(3, "the report is incomplete: {e.text()}")
  }

  if report.is_clear { 0 } else { 1 }
}

fn main() -> u8 {
  // Apart from --help, 0 means that the sheets were read and there's nothing to query or mend.
  claim if result == 0 {
    cli.read<Options>(_, _, _, _, _) failed _
      or (any sheets.load(_) returned rig { is_well_on_paper(rig) }
        and any with_scans(_, _) returned scanned { is_all_well(scanned) })
  }

  // No sheet on the command line is left out.
  claim before sheets.load(loaded) {
    any cli.read<Options>(_, _, _, _, _) returned given { read_files(given.sheets) returned loaded }
  }

  // The rig that's checked is the one that was loaded, with every scan on the command line.
  claim before check_rig(checked, _) { with_scans(_, _) returned checked }
  claim before with_scans(loaded, files) {
    sheets.load(_) returned loaded and any cli.read<Options>(_, _, _, _, _) returned given {
      read_files(given.scans) returned files
    }
  }

  // --no-ladder reaches the check just when it's given.
  claim before check_rig(_, is_floor_only) {
    any cli.read<Options>(_, _, _, _, _) returned given { given.no_ladder == is_floor_only }
  }

  options = cli.read<Options>("loadin") catch e { return cli.report(e) }
  texts = read_files(options.sheets) catch e { return report_error(2, "{e.unquoted()}") }
  scans = read_files(options.scans) catch e { return report_error(2, "{e.unquoted()}") }
  rig = sheets.load(texts) catch mistake { return report_error(2, mistake.text()) }
  scanned = with_scans(rig, scans) catch mistake { return report_error(2, mistake.text()) }
  check_rig(scanned, options.no_ladder)
}
