// Runs the command on random rigs, and holds its report and its exit code against the models.
import random
import server/scenarios
import ../main { run_loadin, sheet }
import ../model { Mix, random_model, written_out }
import ../report_model
import ../settling_model { random_pings, settled }

test "the report and the exit code are what the model gives" with scenarios {
  mix = each(Mix.all)
  for seed in 0..300 {
    model = random_model(seed, 9, mix)
    rows = report_model.rows_of(model)
    touring = sheet("tour.csv", rows[..rows.size / 2].join(""))
    house = sheet("house.csv", rows[rows.size / 2..].join(""))
    result = run_loadin("tour.csv house.csv", [touring, house])
    expect result.stderr == ""
    expect result.exit_code == if report_model.is_all_well(model) { 0 } else { 1 }
    report_model.expect_true_of(model, result.stdout)
  }
}

test "with scans, the report and the exit code are what the model gives" with scenarios {
  mix = each(Mix.all)
  var rng = random.new(3)
  for seed in 0..300 {
    model = random_model(seed, 9, mix)
    heard = random_pings(edit rng, model)
    var scans: List<Text> = [heard.runs.map(run => "run: {run}\n").join(""), ""]
    for (run, address) in heard.replies + heard.replies.first_items(2) {
      scans[rng.below(2)].add("run: {run.upper_ascii()}\n{written_out(address)}\n")
    }

    rig = sheet("rig.csv", report_model.rows_of(model).join(""))
    result = run_loadin("--scan 0.txt rig.csv --scan 1.txt", [
      rig,
      ("0.txt", scans[0]),
      ("1.txt", scans[1]),
    ])
    is_clear = report_model.is_all_well(model) and report_model.agrees_with_scan(model, heard)
    expect result.stderr == "" and result.exit_code == if is_clear { 0 } else { 1 }
    report_model.expect_true_of_scan(model, heard, result.stdout)
  }
}

test "with --no-ladder, the report and the exit code are what the model gives" with scenarios {
  set_time_limit(120s)
  mix = each(Mix.all)
  is_scanned = each(false, true)
  options = if is_scanned { "--scan scan.txt " } else { "" }
  var rng = random.new(4), held_back = 0
  for seed in 0..500 {
    drawn = random_model(seed, 9, mix)
    written = if seed < 250 { drawn } else { drawn.on_tour(edit rng) }
    heard = random_pings(edit rng, written)
    lines = heard.runs.map(run => "run: {run}\n")
      + heard.replies.map(((run, address)) => "run: {run}\n{written_out(address)}\n")
    files: List<(Text, Text)> = [
      sheet("rig.csv", report_model.rows_of(written).join("")),
      sheet("locked.csv", report_model.rows_of(written.with_ladders_locked()).join("")),
      ("scan.txt", lines.join("")),
    ]

    usual = run_loadin("{options}rig.csv", files)
    when_locked = run_loadin("{options}locked.csv", files)
    result = run_loadin("--no-ladder {options}rig.csv", files)
    expect result.stderr == "" and result.exit_code == usual.exit_code
    model = if is_scanned { settled(written, heard) } else { written }
    report_model.expect_true_from_floor(model, usual.stdout, when_locked.stdout, result.stdout)
    held_back += report_model.changes_in(usual.stdout)
      .count(line => line.contains("(floor)") and not result.stdout.contains(line))
  }

  expect held_back > 40
}
