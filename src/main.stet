// The command: it reads a plan, writes a picture or a cutting list, and reports on standard error.
import cli
import io
import system
import ./cutting
import ./diagram
import ./guide
import ./pairing { pair }
import ./parquet
import ./plan { Plan }
import ./sculpting { sculpt }
import ./shortage { is_impossible }
import ./site { Site }
import ./summary
import ./survey { Survey }

// Fills a plan's outline with a tumbling block floor, and draws it as SVG.
data Options {
  plan: cli.FileOrDash,
  out: cli.File?,  // save the picture or the list here, and don't print it
  guide: Bool,     // number the columns and rows, and mark the hints and fixed pieces
  flips: Size?,    // stop after N flips, to see the hills part grown
  cuts: Bool,      // list the cuts along the walls, in place of the picture
}

Options is cli.Cli { plan as "PLAN", out as "-o --out FILE", flips as "--flips N" }

fn Options.product(self) -> Str {
  if @cuts { "the cutting list" } else { "the picture" }
}

const exit_impossible: u8 = 1
const exit_bad_input: u8 = 2
const exit_not_written: u8 = 3

data Failure { exit_code: u8, message: Text }

fn bad_input(take message: Text) -> Failure { Failure { exit_code: exit_bad_input, message } }

fn not_written(options: Options, e: io.Error) -> Failure {
  Failure { exit_code: exit_not_written, message: "{options.product()} wasn't written: {e}" }
}

fn read_plan(options: Options) -> Plan {
  bytes = io.reader_or_stdin(options.plan.path()).read_all() catch e { fail bad_input("{e}") }
  parsed = plan.parse(bytes.utf8_lossy()) catch e { fail bad_input("{e}") }

  // The plan's file is known by its text, since a pipe doesn't say where that came from. A script
  // may have read the first lines itself.
  out = options.out else return parsed
  holds_plan = file_ends_with(out.path(), bytes) catch e { fail not_written(options, e) }
  if holds_plan {
    fail bad_input("{options.product()} would overwrite the plan")
  }

  parsed
}

// This is false of anything but a regular file that may be read.
fn file_ends_with(path: Path, bytes: [u8]) -> Bool {
  stat = io.stat(path) else return false
  if stat.kind != :file or stat.size < bytes.size { return false }

  file = io.open(path) catch io.Error { reason: :denied, .. } { return false }
  file.read_exact(stat.size - bytes.size, bytes.size) == bytes
}

fn survey_of(site: Site) -> Survey {
  :walls(survey, _) = site.border else fail bad_input("--cuts needs a plan with `walls`")
  survey
}

fn write_product(options: Options, text: Str) {
  claim if succeeds { io.save_or_print returned _ }

  io.save_or_print(options.out?.path(), add => add(text)) catch e { fail not_written(options, e) }
}

fn run(options: Options) {
  // There's only one plan, so the claims below are all about the same one.
  claim read_plan.calls.size <= 1

  // A floor is shaped by all the plan's hints and its margin, for as many flips as were allowed.
  claim before sculpt(_, wanted, limit, steps) {
    last read_plan returned given
      and wanted == given.hints
      and steps == given.margin_steps
      and limit == options.flips
  }

  // That's the floor that's drawn, and it has the plan's outline and fixed pieces.
  claim before parquet.draw(drawn, _) {
    last sculpt returned shaped
      and identical(drawn, shaped.floor)
      and last read_plan returned given
      and identical(drawn.site, given.site)
  }

  // The summary is of that floor too, even if a list takes the picture's place.
  claim before summary.lines_for(summarized, _, _) {
    last sculpt returned shaped
      and identical(summarized, shaped)
      and (options.cuts
        or (last parquet.draw(drawn, _) returned _ and identical(drawn, summarized.floor)))
  }

  // It's measured against the whole plan.
  claim before summary.lines_for(summarized, checked, steps) {
    last read_plan returned given
      and identical(summarized.floor.site, given.site)
      and checked == given.hints
      and steps == given.margin_steps
  }

  // The list is made from the plan's own measurements, and only if a floor fits.
  claim before cutting.list(listed) {
    last read_plan returned given
      and given.site.border is :walls(measured, _)
      and listed == measured
      and sculpt returned _
  }

  // A plan is only called impossible if it is.
  claim before diagram.draw(drawn, shortage) {
    last read_plan returned given
      and identical(drawn, given.site)
      and shortage.explains(drawn)
      and is_impossible(drawn)
  }

  // Those are what the user is given.
  claim if succeeds { write_product returned _ and io.print_error called }
  claim before io.print_error(text) {
    last summary.lines_for returned lines and text == lines.join("\n")
  }

  claim before write_product(_, text) {
    if options.cuts {
      last cutting.list returned list and text == list
    } else {
      (last parquet.draw returned picture and text == picture)
        or (last diagram.draw returned picture and text == picture)
    }
  }

  Plan { site, hints, margin_steps } = read_plan(options)
  to_list: Survey? = if options.cuts { survey_of(site) } else { none }
  match pair(site) {
    :filled(paired) => {
      sculpture = sculpt(paired, hints, options.flips, margin_steps)
      if to_list is some(survey) {
        write_product(options, cutting.list(survey))
      } else {
        overlays = if options.guide { guide.overlays(site, hints) } else { [] }
        write_product(options, parquet.draw(sculpture.floor, overlays))
      }

      io.print_error(summary.lines_for(sculpture, hints, margin_steps).join("\n"))
    }
    :impossible(shortage) => {
      if not options.cuts { write_product(options, diagram.draw(site, shortage)) }
      fail Failure {
        exit_code: exit_impossible,
        message: "no floor fits: {diagram.describe(shortage)}",
      }
    }
  }
}

fn main() -> u8 {
  options = cli.read<Options>("tumble") catch e { return cli.report(e) }
  run(options) catch failure {
    return io.report(failure.exit_code, "tumble: {system.unquoted_line(failure.message)}")
  }

  0
}
