// truecross READINGS SAMPLES
//
// Reads the lab's two sheets, has the library check them, and prints its report.
import cli
import io
import system
import truecross { Batch, Minimum, Percent, Thresholds, TraySize }

const defaults = Thresholds {}

// Judges from genetic markers whether seedlings came from their stated parents.
data Options {
  readings: cli.File,  // a CSV file with a row for each sample and a column for each marker
  samples: cli.File,  // a CSV file with the columns sample, mother, father, tray and well
  csv: Bool,  // print only the samples, as CSV
  tray_size: TraySize = TraySize {},  // rows and columns of each tray
  min_markers: Minimum = defaults.min_markers,  // markers to compare for any verdict
  min_distinguishing: Minimum = defaults.min_distinguishing,  // markers that rule an origin out
  error_allowance: Percent = defaults.error_allowance,  // percent of markers put down to misreading
  min_samples: Minimum = defaults.min_samples,  // samples that cast doubt on what they share
  // percent of samples that a marker may fail in
  max_marker_failures: Percent = defaults.max_marker_failures,
  // percent of seedlings that a marker may mismatch in
  max_marker_mismatches: Percent = defaults.max_marker_mismatches,
  // percent of a tray's troubled seedlings that a rotation has to mend
  min_explained_by_turn: Percent = defaults.min_explained_by_turn,
}

Options is cli.Cli {
  readings as "READINGS", samples as "SAMPLES", tray_size as "--tray-size ROWSxCOLUMNS"
}

fn Options.thresholds(self) -> Thresholds {
  Thresholds {
    min_markers: @min_markers,
    min_distinguishing: @min_distinguishing,
    error_allowance: @error_allowance,
    min_samples: @min_samples,
    max_marker_failures: @max_marker_failures,
    max_marker_mismatches: @max_marker_mismatches,
    min_explained_by_turn: @min_explained_by_turn,
  }
}

data BadInput { message: Text }

fn read_sheet(file: cli.File) -> Text {
  io.read_text(file.path()) catch e { fail BadInput { message: e.unquoted() } }
}

fn load(options: Options) -> Batch {
  (readings, samples) = (read_sheet(options.readings), read_sheet(options.samples))
  var batch = truecross.load_readings(readings, options.tray_size) catch e {
    fail BadInput { message: "{options.readings.text()}: {e}" }
  }

  truecross.load_sample_sheet(edit batch, samples) catch e {
    fail BadInput { message: "{options.samples.text()}: {e}" }
  }

  batch
}

fn main() -> u8 {
  options = cli.read<Options>("truecross") catch e { return cli.report(e) }
  batch = load(options) catch e {
    return io.report(2, "truecross: {system.unquoted_line(e.message)}")
  }

  report = truecross.check(batch, options.thresholds())
  output = if options.csv {
    truecross.render_csv(report)
  } else {
    truecross.render_text(batch, report)
  }

  io.write_stdout(output) catch e {
    return io.report(3, "truecross: the report is incomplete: {e}")
  }

  0
}
